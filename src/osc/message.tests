test "the two messages that OSC 1.0 gives as examples" {
  frequency = concat(["/oscillator/4/frequency\0,f\0\0", [0x43, 0xdc, 0, 0]])
  expect read(frequency).address.text == "/oscillator/4/frequency"
  expect read(frequency).bytes == frequency

  foo = concat([
    "/foo\0\0\0\0,iisff\0\0",
    [0, 0, 0x03, 0xe8, 0xff, 0xff, 0xff, 0xff],
    "hello\0\0\0",
    [0x3f, 0x9d, 0xf3, 0xb6, 0x40, 0xb5, 0xb2, 0x2d],
  ])
  expect read(foo).address.text == "/foo"
}

test "every type of argument has its size, so no shorter message passes" {
  bytes = concat([
    "/a\0\0,ifcrm[hd[t]]sSbTFNI\0\0\0\0",
    "x".repeat(5 * 4 + 3 * 8),
    "four\0\0\0\0é\0\0",
    [0, 0, 0, 5, 1, 2, 3, 4, 5, 0, 0, 0],
  ])
  expect read(bytes).bytes == bytes
  for size in 5..bytes.size { expect read(bytes[..size]) fails :truncated }
}

test "each type of fixed size is accepted at that size alone" {
  (tags, size) = each(("TFNI", 0), ("ifcrm", 4), ("hdt", 8))
  for tag in tags.chars {
    for given in 0..=12 {
      bytes = "/a\0\0,{tag}\0\0{"x".repeat(given)}"
      if given < size {
        expect read(bytes) fails :truncated
      } else if given > size {
        expect read(bytes) fails :extra_bytes
      } else {
        expect read(bytes) succeeds
      }
    }
  }
}

test "a message with no arguments may leave out its type tags" {
  expect read(each("/go\0", "/go\0,\0\0\0")).arguments() == some([])
}

test "a malformed message is refused with its reason" {
  expect read("") fails :truncated
  expect read(write("/a", [:string("x".repeat(max_size))])) fails :too_large
  expect read("go\0\0,\0\0\0") fails :bad_address
  expect read("/a\0x,\0\0\0") fails :bad_padding
  expect read("/a\0\0,b\0\0\0\0\0\0xxxx") fails :extra_bytes
  expect read(concat(["/a\0\0,b\0\0", [0, 0, 0, 1, 7, 0, 0, 7]])) fails :bad_padding
  expect read(concat(["/a\0\0,b\0\0", [0xff, 0xff, 0xff, 0xfc]])) fails :truncated
  expect read("/a\0\0xxxx") fails :no_type_tags
  expect read("/a\0\0,x\0\0") fails :unknown_type
  expect read(each("/a\0\0,[\0\0", "/a\0\0,][\0")) fails :unbalanced_array
}

test "strings are written and read back" {
  expect write("/a", [:string("four")]) == "/a\0\0,s\0\0four\0\0\0\0".bytes
  expect read("/a\0\0,ss\0one\0\0\0\0\0").arguments() == some([:string("one"), :string("")])
  expect read("/a\0\0,sT\0one\0").arguments() is none
}

test "integers are written beside strings, as in OSC 1.0's example" {
  expect write("/foo", [:int(1000), :int(-1), :string("hello")]) == concat([
    "/foo\0\0\0\0,iis\0\0\0\0",
    [0, 0, 0x03, 0xe8, 0xff, 0xff, 0xff, 0xff],
    "hello\0\0\0",
  ])
}

test "strings and integers are read back in their order, with their signs" (number: i32) {
  arguments: List<Argument> = [:int(number), :string("four"), :int(-500), :string("")]
  expect read(write("/a", arguments)).arguments() == some(arguments)
}

test "no other type is read as a string or an integer" {
  expect read("/a\0\0,{each("f", "c", "r", "m", "S", "b")}\0\0\0\0\0\0").arguments() is none
}
