// An OSC message: an address pattern, a string of type tags, and an argument for each tag. The
// server checks that a message is well formed, and then keeps its bytes, to send them on unchanged.
import cursor { Cursor }
import ./pattern { Pattern }

pub const max_size = 65_535  // No datagram is larger.

pub table Malformed | reason: LogLine {
  truncated         | "it ends in the middle of a field"
  bad_padding       | "a string or a blob isn't padded with zeros"
  bad_address       | "a message's address isn't valid"
  no_type_tags      | "a message has arguments but no type tags"
  unknown_type      | "a message has an argument of an unknown type"
  unbalanced_array  | "the brackets in a message's type tags don't balance"
  extra_bytes       | "a message goes on after its last argument"
  too_large         | "a message is larger than a datagram"
  too_deep          | "its bundles are nested too deeply"
}

pub type Message { pub readonly address: Pattern, pub readonly bytes: List<u8> }
  where bytes.size <= max_size

pub fn read(bytes: [u8]) -> Message fails Malformed {
  // The message is kept unchanged, and its address is the string that it begins with.
  claim if succeeds { result.bytes == bytes and bytes.starts_with("/") }
  claim if succeeds { result.address.text.bytes == bytes[..bytes.find_or_end(0)] }

  if bytes.size > max_size { fail :too_large }
  var input = cursor.new(bytes)
  address = pattern.read(read_string(edit input)) else fail :bad_address
  skip_arguments(edit input, read_type_tags(edit input))
  if not input.is_at_end() { fail :extra_bytes }
  Message { address, bytes }
}

// Returns the arguments, or none unless they are all strings and integers.
pub fn Message.arguments(self) -> List<Argument>? fails Malformed {
  var input = cursor.new(@bytes), arguments = List<Argument>()
  _ = read_string(edit input)
  for tag in read_type_tags(edit input) {
    match tag {
      's' => arguments.push(:string(read_string(edit input)))
      'i' => arguments.push(:int(i32.wrap(input.be32() catch _ { fail :truncated })))
      else => return none
    }
  }

  arguments
}

// Older senders leave the type tags out, which is harmless if there are no arguments.
fn read_type_tags(edit input: Cursor) -> [u8] fails Malformed {
  if input.is_at_end() { return [] }
  if not input.rest.starts_with(",") { fail :no_type_tags }
  read_string(edit input).strip_prefix(",") else fail :no_type_tags
}

fn skip_arguments(edit input: Cursor, type_tags: [u8]) fails Malformed {
  var open_arrays = 0
  for tag in type_tags {
    match tag {
      'i' | 'f' | 'c' | 'r' | 'm' => _ = read_bytes(edit input, 4)
      'h' | 'd' | 't' => _ = read_bytes(edit input, 8)
      's' | 'S' => _ = read_string(edit input)
      'b' => skip_padding(edit input, read_sized(edit input).size)
      'T' | 'F' | 'N' | 'I' => {}
      '[' => open_arrays += 1
      ']' if open_arrays > 0 => open_arrays -= 1
      ']' => fail :unbalanced_array
      else => fail :unknown_type
    }
  }

  if open_arrays > 0 { fail :unbalanced_array }
}

fn read_bytes(edit input: Cursor, size: Int) -> [u8] fails Malformed {
  input.bytes(size) catch _ { fail :truncated }
}

// Reads a 32-bit size, and then that many bytes.
internal fn read_sized(edit input: Cursor) -> [u8] fails Malformed {
  claim if succeeds {
    old input.rest == big_endian_bytes(result.size, 4) + result + input.rest
  }

  size = input.be32() catch _ { fail :truncated }
  read_bytes(edit input, size)
}

fn read_string(edit input: Cursor) -> [u8] fails Malformed {
  string = input.bytes_until(0) catch _ { fail :truncated }
  skip_padding(edit input, string.size + 1)
  string
}

fn skip_padding(edit input: Cursor, field_size: Int) fails Malformed {
  if read_bytes(edit input, padding_after(field_size)).any(byte => byte != 0) { fail :bad_padding }
}

// Every field takes a multiple of four bytes.
fn padding_after(field_size: Int) -> Int { (4 - field_size.floor_mod(4)) % 4 }

// The types of argument that the server's own requests and replies have.
pub type Argument = string([u8]) | int(i32)

pub fn write(address: Str, arguments: [Argument]) -> List<u8> {
  var type_tags = ",", values = List<u8>()
  for argument in arguments {
    match argument {
      :string(string) => {
        type_tags.push('s')
        put_string(edit values, string)
      }
      :int(number) => {
        type_tags.push('i')
        values.put_be32(u32.wrap(number))  // two's complement
      }
    }
  }

  var out = List<u8>()
  put_string(edit out, address)
  put_string(edit out, type_tags)
  out + values
}

fn put_string(edit out: List<u8>, string: [u8]) {
  out.extend(string)
  out.grow_by(1 + padding_after(string.size + 1), 0)
}
