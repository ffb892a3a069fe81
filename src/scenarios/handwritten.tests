// Builds the messages that the scenarios send and expect, as hex. It uses none of the program's
// code, so a slip in the program's writer can't reach the bytes that a test expects.
import codec

// A field of a message, with any prefix.
pub data Part { number: Int, hex: Text }

pub fn plain(number: Int, text: Str) -> Part { Part { number, hex: in_hex(text) } }

// A field that follows its length, as two ASCII digits.
pub fn prefixed(number: Int, text: Str) -> Part { plain(number, text.size.zero_pad(2) + text) }

// A field that's given as its bytes in hex, so that packed digits read as they are.
pub fn packed(number: Int, hex: Str) -> Part { Part { number, hex: hex.replace(" ", "") } }

// These fields have the same number and layout in most of the scenarios' tables.
pub const first_card = prefixed(2, "4000001234567899")
pub const second_card = prefixed(2, "5100009876543219")
pub fn amount(centimes: Int, length: Int = 12) -> Part { plain(4, centimes.zero_pad(length)) }
pub fn trace(count: Int) -> Part { plain(11, count.zero_pad(6)) }
pub const first_track = prefixed(35, "4000001234567899=2712")
pub const second_track = prefixed(35, "5100009876543219=2712")
pub fn response(code: Str) -> Part { plain(39, code) }
pub fn terminal(name: Str) -> Part { plain(41, name.pad_end(8)) }
pub fn currency(code: Str) -> Part { plain(49, code) }
pub fn merchant(name: Str) -> Part { prefixed(43, name) }
pub fn mac(bytes: Str) -> Part { plain(64, bytes) }

// A table may pack the type, or write the bitmap in hex digits.
pub type Header = plain | packed_type | hex_bitmap

// The parts are written in the order of their numbers, after the bitmap that announces them.
pub fn message(message_type: Str, parts: [Part], header: Header = :plain) -> Text {
  bitmap = bitmap_of(parts)
  start = match header {
    :plain => in_hex(message_type) + bitmap
    :packed_type => message_type + bitmap
    :hex_bitmap => in_hex(message_type + bitmap)
  }

  start + parts.sorted_by(part => part.number).map(part => part.hex).join("")
}

// Puts a message after its size, as a counted stream has it, and may get that size wrong.
pub fn counted(message: Str, size_error: Int = 0) -> Text {
  (message.size / 2 + size_error).hex(4) + message
}

// Bit 1 announces a second bitmap.
fn bitmap_of(parts: [Part]) -> Text {
  is_long = parts.any(part => part.number > 64)
  var bits = if is_long { "1" } else { "0" }
  for number in 2..=(if is_long { 128 } else { 64 }) {
    bits.add(if parts.any(part => part.number == number) { "1" } else { "0" })
  }

  bits.bytes.chunks(4).map(four => (four.parse_digits(2) else never).hex(1)).join("").upper_ascii()
}

fn in_hex(text: Str) -> Text { codec.hex(text).upper_ascii() }

test "a message is its type, its bitmap and its fields" {
  expect message("0210", [response("00"), trace(7)])
    == "30323130 0020000002000000 303030303037 3030".replace(" ", "")
  expect message("0200", [prefixed(102, "A")])
    == "30323030 8000000000000000 0000000004000000 303141".replace(" ", "")
  expect message("0200", [packed(49, "0504")], :packed_type) == "020000000000000080000504"
  expect message("0200", [first_card], :hex_bitmap)
    == in_hex("0200 4000000000000000 164000001234567899".replace(" ", ""))
}
