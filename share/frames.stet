// Framing. A frame is a two-byte big-endian size, and then a body of that many bytes.

pub const header_size = 2
pub const max_body_size = 512

pub data TooLarge {}

// Whether the bytes are exactly one frame.
pub spec fn is_frame(bytes: [u8]) -> Bool {
  2 <= bytes.size <= 2 + 512 and 256 * Int(bytes[0]) + Int(bytes[1]) == bytes.size - 2
}

pub fn wrap(body: [u8]) -> List<u8> {
  require body.size <= max_body_size
  claim is_frame(result) and result[2..] == body

  var frame = List<u8>()
  frame.put_be16(u16(body.size))
  frame.extend(body)
  frame
}

// Returns the body of the frame that `input` begins with, or none if it hasn't all arrived.
pub fn first_body(input: [u8]) -> [u8]? fails TooLarge {
  claim if succeeds and result is some(body) {
    2 + body.size <= input.size
      and is_frame(input[..2 + body.size])
      and input[2..2 + body.size] == body
  }

  size = Int(try input.be16(0))
  if size > max_body_size { fail TooLarge {} }
  input.slice(header_size, header_size + size)
}

// A frame reads back as it was written, whatever follows it.
pub fn reads_back(body: [u8], following: [u8]) -> Bool {
  require body.size <= max_body_size
  claim succeeds and result

  input = wrap(body) + following
  first_body(input) == body
}

expect wrap("hi") == "\0\x02hi"
expect first_body([2, 1]) fails TooLarge {}

test "part of a frame isn't a frame" {
  frame = wrap("hello")
  expect first_body(frame[..each(0..frame.size)]) is none
}
