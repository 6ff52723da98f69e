// The names that callers choose. Each has only one spelling once it's been read.

const label_bytes = ascii_set("abcdefghijklmnopqrstuvwxyz0123456789-")

fn is_label(text: Str) -> Bool {
  1 <= text.size <= 63
    and text.bytes.all(byte => label_bytes.has(byte))
    and not text.starts_with("-")
    and not text.ends_with("-")
}

pub type RegistrarId = Text
  where is_label(it), "must be 1 to 63 lower-case letters, digits and inner hyphens"

test "a registrar's id is one lower-case label" {
  expect RegistrarId.of(each("a", "acme-2", "a".repeat(63))) is not none
  expect RegistrarId.of(each("", "Acme", "-a", "a-", "a.b", "key:a", "é", "a".repeat(64))) is none
  expect RegistrarId.of("OPERATOR_TOKEN") is none
}
