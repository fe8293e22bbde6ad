import ./refusals
import ./wire

// Reads a heading whose type tags and arguments are `rest`.
fn heading_with(rest: [u8]) -> Heading? {
  var parsed = packet.read(wire.bundle(1, [concat(["/dispatcher/passage\0", rest])]))
  remove_heading(edit parsed)
}

test "a heading's only argument is a string of type s" {
  rest =
    each("", ",\0\0\0", ",s\0\0\0\0\0\0", ",S\0\0A\0\0\0", ",sT\0A\0\0\0", ",ss\0A\0\0\0A\0\0\0")
  expect heading_with(rest) fails BadName {}
}

test "a name's limit is in bytes, and not in characters" {
  longest = "é".repeat(32)
  expect heading_with(",s\0\0{longest}\0\0\0\0") is not none
  expect heading_with(",s\0\0{longest}x\0\0\0") fails BadName {}
}

test "a reply has the very bytes of a name that isn't UTF-8" {
  name: [u8; 4] = [0xff, 0xc3, 0, 0]
  refusal = refusals.of_cues(heading_with(concat([",s\0\0", name])), :schedule_full, "full")
  reply = refusal.reply else panic("no heading")
  expect reply.bytes() == concat(["/dispatcher/refused\0,ss\0schedule_full\0\0\0", name])
}
