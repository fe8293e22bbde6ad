// An OSC packet is a message or a bundle. A bundle is "#bundle", a time tag, and any number of
// packets, each with its size before it.
import cursor
import ./message { Malformed, Message }
import ./time_tag { TimeTag }

const bundle_mark = "#bundle\0"
const header_size = 16

pub type Packet = message(Message) | bundle(time: TimeTag, elements: List<Packet>)

pub fn read(bytes: [u8]) -> Packet fails Malformed {
  read_nested(bytes) catch TooDeep(_) { fail Malformed.too_deep }
}

fn read_nested(bytes: [u8]) -> Packet {
  max_depth 64

  if not bytes.starts_with(bundle_mark) { return :message(message.read(bytes)) }
  time = bytes.be64(bundle_mark.size) else fail Malformed.truncated
  var input = cursor.new(bytes[header_size..]), elements = List<Packet>()
  while not input.is_at_end() { elements.push(read_nested(message.read_sized(edit input))) }
  :bundle(TimeTag(time), elements)
}

// Returns how many bytes a bundle of these messages takes.
pub fn bundle_size(messages: [Message]) -> i128 {
  claim 0 <= result <= header_size + messages.size * (4 + message.max_size)

  header_size + messages.sum(each => 4 + i128(each.bytes.size))
}

// Writes a bundle of the messages that `is_wanted` accepts, or returns none if there are none.
pub fn write_bundle(
  time: TimeTag,
  messages: [Message],
  is_wanted: pure fn(Message) -> Bool,
) -> List<u8>? {
  spec wanted = messages.filter(is_wanted)
  claim (result is none) == wanted.is_empty()
  claim if result is some(bytes) { bytes == bundle_bytes(time, wanted) }

  var out = concat([bundle_mark, u64(time).be_bytes()])
  for done, each in messages {
    invariant out == bundle_bytes(time, messages[..done].filter(is_wanted))

    if is_wanted(each) {
      out.put_be32(u32(each.bytes.size))
      out.extend(each.bytes)
    }
  }

  if out.size > header_size { out } else { none }
}

// The bytes of a bundle that holds just these messages, in this order.
pub spec fn bundle_bytes(time: TimeTag, messages: [Message]) -> [u8] {
  "#bundle\0".bytes
    + big_endian_bytes(Int(u64(time)), 8)
    + messages.flat_map(each => big_endian_bytes(each.bytes.size, 4) + each.bytes)
}
