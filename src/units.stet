// The names and quantities that the service accepts.

// Names a tank, an ingredient or a solution. It has one spelling, and can go in a URL as it is.
pub type Name = Text where is_name(it), "must be 1 to 40 lower-case letters, digits, - or _"

const name_bytes = ascii_set("abcdefghijklmnopqrstuvwxyz0123456789-_")

pub fn is_name(text: Str) -> Bool {
  1 <= text.size <= 40 and text.bytes.all(byte => name_bytes.has(byte))
}

expect is_name("cu-1") and not is_name("") and not is_name("Cu") and not is_name("a/b")
