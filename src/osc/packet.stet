// An OSC packet is a message or a bundle. A bundle is "#bundle", a time tag, and any number of
// packets, each with its size before it.
part proofs/packet

import cursor
import ./message { Malformed, Message }
import ./time_tag { TimeTag }

const bundle_mark = "#bundle\0"
const header_size = 16

pub type Packet = message(Message) | bundle(time: TimeTag, elements: List<Packet>)

pub fn read(bytes: [u8]) -> Packet fails Malformed {
  // The packet has just the tags, the messages and the order of the bytes.
  claim if succeeds { encodes(bytes, result) }

  // So it's the very packet that was sent.
  claim every sent: Packet {
    if succeeds and encodes(bytes, sent) { result == sent }
  } by {
    if succeeds and encodes(bytes, sent) { has_one_reading(result, sent) }
  }

  // A well-formed packet is only ever refused for its depth.
  claim every sent: Packet {
    if encodes(bytes, sent) { succeeds or fails :too_deep }
  }

  read_nested(bytes) catch TooDeep(_) { fail Malformed.too_deep }
}

fn read_nested(bytes: [u8]) -> Packet {
  max_depth 64
  claim if succeeds { encodes(bytes, result) }
  claim every sent: Packet {
    if encodes(bytes, sent) { succeeds or fails TooDeep }
  }

  if not bytes.starts_with(bundle_mark) { return :message(message.read(bytes)) }
  time = bytes.be64(bundle_mark.size) else fail Malformed.truncated
  var input = cursor.new(bytes[header_size..]), elements = List<Packet>()
  while not input.is_at_end() {
    invariant bytes[header_size..] == elements_bytes(elements) + input.rest
    invariant are_well_formed(elements)
    invariant every sent: Packet {
      if encodes(bytes, sent) { are_elements_from(input.rest, sent, elements.size) }
    }

    proof next_element(bytes, input.rest, elements.size)
    elements.push(read_nested(message.read_sized(edit input)))
  }

  :bundle(TimeTag(time), elements)
}

// Returns how many bytes a bundle of these messages takes.
pub fn bundle_size(messages: [Message]) -> i128 {
  claim 0 <= result <= header_size + messages.size * (4 + message.max_size)
  claim every time: TimeTag { result == bundle_bytes(time, messages).size }

  header_size + messages.sum(each => 4 + i128(each.bytes.size))
}

// Writes a bundle of the messages that `is_wanted` accepts, or returns none if there are none.
pub fn write_bundle(
  time: TimeTag,
  messages: [Message],
  is_wanted: pure fn(Message) -> Bool,
) -> List<u8>? {
  spec wanted = messages.filter(is_wanted)
  claim (result is none) == wanted.is_empty()
  claim if result is some(bytes) { bytes == bundle_bytes(time, wanted) }

  var out = concat([bundle_mark, u64(time).be_bytes()])
  for done, each in messages {
    invariant out == bundle_bytes(time, messages[..done].filter(is_wanted))

    if is_wanted(each) {
      out.put_be32(u32(each.bytes.size))
      out.extend(each.bytes)
    }
  }

  if out.size > header_size { out } else { none }
}

// ## What the claims mean

pub spec fn encodes(bytes: [u8], packet: Packet) -> Bool {
  is_well_formed(packet) and bytes == packet_bytes(packet)
}

// A packet's bytes, as OSC 1.0 gives them.
spec fn packet_bytes(packet: Packet) -> [u8] {
  match packet {
    :message(each) => each.bytes
    :bundle(time, elements) => "#bundle\0".bytes
      + big_endian_bytes(Int(u64(time)), 8)
      + elements.flat_map(element => sized(packet_bytes(element)))
  }
}

spec fn elements_bytes(elements: [Packet]) -> [u8] {
  elements.flat_map(element => sized(packet_bytes(element)))
}

spec fn sized(bytes: [u8]) -> [u8] { big_endian_bytes(bytes.size, 4) + bytes }

spec fn are_well_formed(elements: [Packet]) -> Bool {
  every element in elements {
    is_well_formed(element) and packet_bytes(element).size < 1 << 32
  }
}

// Each message is valid by itself, and each element's size fits in its four bytes.
spec fn is_well_formed(packet: Packet) -> Bool {
  match packet {
    :message(each) => message.read(each.bytes) returns each
    :bundle(_, elements) => every element in elements {
      is_well_formed(element) and packet_bytes(element).size < 1 << 32
    }
  }
}

// The bytes of a bundle that holds just these messages, in this order.
pub spec fn bundle_bytes(time: TimeTag, messages: [Message]) -> [u8] {
  "#bundle\0".bytes
    + big_endian_bytes(Int(u64(time)), 8)
    + messages.flat_map(each => big_endian_bytes(each.bytes.size, 4) + each.bytes)
}
