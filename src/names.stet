// The names that callers choose. Each has only one spelling once it's been read.

const label_bytes = ascii_set("abcdefghijklmnopqrstuvwxyz0123456789-")

fn is_label(text: Str) -> Bool {
  1 <= text.size <= 63
    and text.bytes.all(byte => label_bytes.has(byte))
    and not text.starts_with("-")
    and not text.ends_with("-")
}

pub type RegistrarId = Text
  where is_label(it), "must be 1 to 63 lower-case letters, digits and inner hyphens"

fn is_domain_name(text: Str) -> Bool {
  text.size <= 253 and text.has('.') and text.split('.').all(is_label)
}

pub type DomainName = distinct Text where is_domain_name(it)

// Capitals and a final dot don't make another name, in DNS or here.
pub DomainName is Shown, FromText {
  misfit = "must be a domain name in ASCII, such as example.com"
  fn text(self) -> Text { Text(self) }
  fn read(text: Str) -> DomainName? { DomainName.of(text.trim_suffix(".").lower_ascii()) }
}

test "a domain name has one spelling" {
  expect DomainName.read(each("a.example", "A.Example", "a.example.")) == "a.example"
  expect DomainName.read("xn--caf-dma.co.uk") is not none
  expect DomainName.read(each("", ".", "com", "com.", ".com", "a..com", "a.com..")) is none
  expect DomainName.read(each("-a.com", "a_b.com", "café.com", " a.com", "a/b.com")) is none
}

test "a domain name has up to 253 bytes, and 63 in a label" {
  start = "{"a".repeat(63)}.".repeat(3)
  expect DomainName.read(start + "a".repeat(61)) is not none
  expect DomainName.read(start + "a".repeat(62)) is none
  expect DomainName.read("{"a".repeat(64)}.com") is none
}

test "a registrar's id is one lower-case label" {
  expect RegistrarId.of(each("a", "acme-2", "a".repeat(63))) is not none
  expect RegistrarId.of(each("", "Acme", "-a", "a-", "a.b", "key:a", "é", "a".repeat(64))) is none
  expect RegistrarId.of("registry:operator") is none
}
