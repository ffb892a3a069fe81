// Converts between a field's content and the bytes that stand for it in a message.
import codec
import ./field { Packing }

// The character for each half of a packed byte. D is a track's separator, and F pads like a space.
const characters: [u8] = "0123456789:;<=> ".bytes

pub fn packed_size(packing: Packing, count: Size) -> Int {
  match packing {
    :plain => count
    :hex => 2 * count
    :bcd | :bcd_f | :bcd_0 => (count + 1) / 2
  }
}

pub fn pack(packing: Packing, content: [u8]) -> List<u8> {
  require packing is :plain | :hex or content.all(c => c is '0'..='9' | '=' | ' ')

  is_odd = content.size % 2 == 1
  match packing {
    :plain => content
    :hex => codec.hex(content).upper_ascii().into_bytes()
    :bcd => pack_pairs(if is_odd { concat(["0", content]) } else { content })
    :bcd_f => pack_pairs(if is_odd { concat([content, " "]) } else { content })
    :bcd_0 => pack_pairs(if is_odd { concat([content, "0"]) } else { content })
  }
}

// Returns none unless `bytes` is the packed form of `count` characters. A wrong filler is refused,
// because it may be a digit that would otherwise be lost.
pub fn unpack(packing: Packing, bytes: [u8], count: Size) -> List<u8>? {
  if bytes.size != packed_size(packing, count) { return none }
  if packing is :plain { return bytes }
  if packing is :hex { return codec.from_hex(bytes) }

  var content = unpack_pairs(bytes)
  if count % 2 == 1 {
    filler = content.remove(if packing is :bcd { 0 } else { count })
    if filler != (if packing is :bcd_f { ' ' } else { '0' }) { return none }
  }

  content
}

fn pack_pairs(content: [u8]) -> List<u8> {
  List.filled_by(
    content.size / 2,
    i => half_byte(content[2 * i]) * 16 + half_byte(content[2 * i + 1]),
  )
}

fn half_byte(character: u8) -> u8 {
  if character == ' ' { 15 } else { character - '0' }
}

fn unpack_pairs(bytes: [u8]) -> List<u8> {
  List.filled_by(2 * bytes.size, i => {
    characters[if i % 2 == 0 { bytes[i / 2] / 16 } else { bytes[i / 2] % 16 }]
  })
}
