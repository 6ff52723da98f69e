// Every list is sent a page at a time.
import json { Json }
import server/http
import server/store

pub type PageSize = Int where 1 <= it <= 1000
pub const usual_size = 100

// `from` is the `next` of the page before.
pub data Wanted is http.Query { from: Text = "", limit: PageSize = usual_size }

pub data Page<T: Owned> { items: List<T>, next: Text? }
pub Page<T: Json> is Json { writes_null = true }

pub fn Page.of(take page: store.Page<T>) -> Page<T> { Page { items: page.items, next: page.next } }
