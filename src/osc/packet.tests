import ../wire

fn plain(address: Str) -> Packet { :message(message.read(wire.message(address))) }

test "a bundle, worked by hand" {
  bytes = concat(["#bundle\0", [0, 0, 0, 1, 0, 0, 0, 2], [0, 0, 0, 8], "/a\0\0,\0\0\0"])
  expect read(bytes) == :bundle(TimeTag(0x1_0000_0002), [plain("/a")])
  expect wire.bundle(0x1_0000_0002, [wire.message("/a")]) == bytes
}

test "bundles nest, and may be empty" {
  inner = wire.bundle(6, [wire.message("/b"), wire.bundle(7, [])])
  expect read(wire.bundle(5, [wire.message("/a"), inner, wire.message("/c")]))
    == :bundle(TimeTag(5), [
      plain("/a"),
      :bundle(TimeTag(6), [plain("/b"), :bundle(TimeTag(7), [])]),
      plain("/c"),
    ])
}

test "a bundle that's cut short is refused, unless the cut is between its elements" {
  bytes = wire.bundle(1, [wire.bundle(1, [wire.message("/a")])])
  for size in 0..bytes.size {
    if size != header_size { expect read(bytes[..size]) fails :truncated }
  }
}

test "one bad element spoils the packet" {
  good = wire.message("/a")
  expect read(wire.bundle(1, [good, []])) fails :truncated
  expect read(wire.bundle(1, [good, good + [0]])) fails :extra_bytes
  expect read(wire.bundle(1, [good, wire.bundle(1, [wire.message("b")])])) fails :bad_address
}

test "a packet may have 64 levels" {
  var bytes = wire.message("/a")
  for _ in 1..64 { bytes = wire.bundle(1, [bytes]) }
  expect read(bytes) is :bundle(_, _)
  expect read(wire.bundle(1, [bytes])) fails :too_deep
}

test "a bundle is written with just the messages that are wanted" {
  (a, b, c) = (wire.message("/a", ["x"]), wire.message("/b"), wire.message("/c"))
  messages = [message.read(a), message.read(b), message.read(c)]
  expect write_bundle(TimeTag(7), messages, each => each.address.text != "/b")
    == wire.bundle(7, [a, c])
  expect write_bundle(TimeTag(7), messages, _ => false) is none
  expect bundle_size(messages) == wire.bundle(7, [a, b, c]).size
}
