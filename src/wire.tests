// Builds OSC packets for the tests, from the protocol's words and with none of the server's code.

pub fn padded(text: Str) -> Text { text + "\0".repeat(4 - text.size % 4) }

// A message whose arguments are strings, and then integers.
pub fn message(address: Str, strings: [Str] = [], integers: [Int] = []) -> List<u8> {
  type_tags = ",{"s".repeat(strings.size)}{"i".repeat(integers.size)}"
  arguments = strings.map(string => padded(string)).join("")
  numbers = integers.flat_map(integer => concat([u32.wrap(i32(integer)).be_bytes()]))
  concat([padded(address), padded(type_tags), arguments, numbers])
}

pub fn bundle(time: u64, elements: [List<u8>]) -> List<u8> {
  sized = elements.flat_map(element => concat([u32(element.size).be_bytes(), element]))
  concat(["#bundle\0", time.be_bytes(), sized])
}

// The time tag for a moment, rounded down.
pub fn tag_at(moment: Moment) -> u64 {
  micros = i128(moment.micros() + 2_208_988_800_000_000)
  u64(micros * 4_294_967_296 / 1_000_000)
}
