// Splits a file into messages, and joins messages into a file.
import codec
import ./packing

// In a `counted` stream, each message follows its size, as two bytes with the high one first. A
// `hex` stream has a message on each line, and may have spaces, blank lines and # comments.
pub table Framing | extension: Str {
  counted         | "bin"
  hex             | "hex"
}

// The most that two bytes can count. Hex has the same limit, so that it rehearses the same
// refusals.
pub const max_message_bytes = 65_535

pub type Frame = whole(List<u8>) | cut_off | not_hex

// The bytes that a frame takes in a counted stream, including the two for its size.
pub data Span { offset: Size, size: Size }

// Passes on each frame with its position: its line in hex, and otherwise its place, from 1. Only a
// counted frame has a span.
pub fn each_frame(framing: Framing, input: [u8], visit: fn(Size, Frame, Span?)) {
  match framing {
    :counted => each_counted_frame(input, visit)
    :hex => each_hex_frame(input, (line_number, frame) => visit(line_number, frame, none))
  }
}

fn each_counted_frame(input: [u8], visit: fn(Size, Frame, Span?)) {
  var rest = input, position: Size = 0
  while not rest.is_empty() {
    position += 1
    offset = input.size - rest.size
    bytes = first_message(rest) else {
      visit(position, :cut_off, Span { offset, size: rest.size })
      return
    }

    size = 2 + bytes.size
    visit(position, :whole(bytes), Span { offset, size })
    rest = rest[size..]
  }
}

fn first_message(input: [u8]) -> [u8]? { input.slice(2, 2 + Int(try input.be16(0))) }

const line_ends = ascii_set("\r\n")

// A line ends with LF, CR LF or CR.
fn each_hex_frame(input: [u8], visit: fn(Size, Frame)) {
  var rest = input.strip_prefix("\u{feff}") else input, line_number: Size = 0
  while not rest.is_empty() {
    line_number += 1
    (line, after) = rest.cut_in(line_ends)
    rest = rest[line.size..].strip_prefix("\r\n") else after else []
    digits = line.cut('#').0.filter(c => not c.is_space())
    if digits.is_empty() { continue }
    visit(line_number, if codec.from_hex(digits) is some(bytes) { :whole(bytes) } else { :not_hex })
  }
}

pub fn append(framing: Framing, edit output: List<u8>, message: [u8]) {
  require message.size <= max_message_bytes

  match framing {
    :counted => {
      output.put_be16(u16(message.size))
      output.extend(message)
    }
    :hex => {
      output.extend(packing.pack(:hex, message))
      output.push('\n')
    }
  }
}
