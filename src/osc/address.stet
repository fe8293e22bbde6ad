// An OSC address, such as /violin/page, which a display registers.

pub const max_size = 120

// The characters that OSC 1.0 allows between the slashes.
const name_characters = ascii_set_where(c => c is '!'..='~' and not "#*,/?[]\{}".has(c))

pub type Address { pub readonly text: Text }

// Returns none unless `bytes` is one or more names, each with a slash before it.
pub fn read(bytes: [u8]) -> Address? {
  if bytes.size > max_size { return none }
  names = try bytes.strip_prefix("/")
  if not names.split('/').all(name => is_name(name)) { return none }
  Address { text: try bytes.utf8() }
}

fn is_name(name: [u8]) -> Bool {
  not name.is_empty() and name.all(c => name_characters.has(c))
}
