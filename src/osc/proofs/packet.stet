// The lemmas behind the claims on reading a packet.
part of packet

// No bytes can be read as two different packets.
proof fn has_one_reading(a: Packet, b: Packet) {
  require is_well_formed(a), is_well_formed(b), packet_bytes(a) == packet_bytes(b)
  decreases (packet_bytes(a).size, 0)
  claim a == b

  // The first byte tells a message from a bundle.
  prove (a is :message(_)) == (packet_bytes(a)[0] == '/')

  if a is :bundle(a_time, a_elements) and b is :bundle(b_time, b_elements) {
    elements_have_one_reading(a_elements, b_elements)
  }
}

proof fn elements_have_one_reading(a: [Packet], b: [Packet]) {
  require are_well_formed(a), are_well_formed(b), elements_bytes(a) == elements_bytes(b)
  decreases (elements_bytes(a).size, 1)
  claim a == b

  if a.size > 0 { first_element(a) }
  if b.size > 0 { first_element(b) }
  if a.size > 0 and b.size > 0 {
    has_one_reading(a[0], b[0])
    elements_have_one_reading(a[1..], b[1..])
  }
}

// The first element's size says where it ends, and where the others begin.
spec fn begins_with_element(bytes: [u8], first: Packet, others: [Packet]) -> Bool {
  end = 4 + packet_bytes(first).size
  end <= bytes.size
    and big_endian(bytes[..4]) == end - 4
    and bytes[4..end] == packet_bytes(first)
    and bytes[end..] == elements_bytes(others)
}

proof fn first_element(elements: [Packet]) {
  require elements.size > 0, are_well_formed(elements)
  claim begins_with_element(elements_bytes(elements), elements[0], elements[1..])
}

// Whether `rest` is the bytes of a bundle's elements, from this position on.
spec fn are_elements_from(rest: [u8], bundle: Packet, position: Int) -> Bool {
  bundle is :bundle(_, all)
    and 0 <= position <= all.size
    and rest == elements_bytes(all[position..])
}

// If any of a bundle's bytes are left, they begin with its next element.
proof fn next_element(bytes: [u8], rest: [u8], position: Int) {
  require rest.size > 0
  claim every sent: Packet {
    if encodes(bytes, sent)
        and are_elements_from(rest, sent, position)
        and sent is :bundle(_, all) {
      position < all.size
        and is_well_formed(all[position])
        and begins_with_element(rest, all[position], all[position + 1..])
    }
  }
}
