// An OSC address, such as /violin/page, which a display registers.

pub const max_size = 120

// The characters that OSC 1.0 allows between the slashes.
pub const name_characters = ascii_set_where(c => c is '!'..='~' and not "#*,/?[]\{}".has(c))

// A set of offsets into an address, with a bit for each. That's why addresses have a limit.
pub type Offsets = i128 where 0 <= it < 1 << max_size

// `below[c]` has the offsets of the characters that are less than c.
pub type Address { pub readonly text: Text, below: [Offsets; 257] } where text.size <= max_size

// Returns none unless `bytes` is one or more names, each with a slash before it.
pub fn read(bytes: [u8]) -> Address? {
  text = try bytes.utf8()
  if text.size > max_size { return none }
  names = try bytes.strip_prefix("/")
  if not names.split('/').all(name => is_name(name)) { return none }

  var below = [Offsets(0); 257]
  for offset, c in text.bytes { below[Int(c) + 1] |= Offsets(1) << offset }
  for c in 1..below.size { below[c] |= below[c - 1] }
  Address { text, below }
}

fn is_name(name: [u8]) -> Bool {
  not name.is_empty() and name.all(c => name_characters.has(c))
}

// Returns the offsets of the characters from `a` to `b`, which may be given in either order.
pub fn Address.offsets_between(self, a: u8, b: u8) -> Offsets {
  @below[Int(max(a, b)) + 1] & ~@below[min(a, b)]
}

pub fn Address.offsets_of(self, c: u8) -> Offsets { @offsets_between(c, c) }

// Returns the offsets of all the characters but the slashes.
pub fn Address.offsets_in_names(self) -> Offsets { @below[256] & ~@offsets_of('/') }
