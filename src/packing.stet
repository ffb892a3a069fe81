// Converts between a field's content and the bytes that stand for it in a message.
import codec
import ./field { Packing }

// The character for each half of a packed byte. D is a track's separator, and F pads like a space.
const characters: [u8] = "0123456789:;<=> ".bytes

pub fn packed_size(packing: Packing, count: Size) -> Int {
  match packing {
    :plain => count
    :hex => 2 * count
    :bcd | :bcd_f | :bcd_0 => (count + 1) / 2
  }
}

pub fn pack(packing: Packing, content: [u8]) -> List<u8> {
  require packing is :plain | :hex or content.all(c => c is '0'..='9' | '=' | ' ')
  claim result == packed(packing, content)

  is_odd = content.size % 2 == 1
  match packing {
    :plain => content
    :hex => codec.hex(content).upper_ascii().into_bytes()
    :bcd => pack_pairs(if is_odd { concat(["0", content]) } else { content })
    :bcd_f => pack_pairs(if is_odd { concat([content, " "]) } else { content })
    :bcd_0 => pack_pairs(if is_odd { concat([content, "0"]) } else { content })
  }
}

// Returns none unless `bytes` is the packed form of `count` characters. A wrong filler is refused,
// because it may be a digit that would otherwise be lost.
pub fn unpack(packing: Packing, bytes: [u8], count: Size) -> List<u8>? {
  claim every content: List<u8> {
    if can_be_packed(packing, content)
        and content.size == count
        and bytes == packed(packing, content) {
      result == content
    }
  }

  if bytes.size != packed_size(packing, count) { return none }
  if packing is :plain { return bytes }
  if packing is :hex {
    prove every content: List<u8> {
      if bytes == packed(:hex, content) { codec.hex_decoded(bytes) == content }
    } by {
      hex_reads_back(content)
    }

    return codec.from_hex(bytes)
  }

  var content = unpack_pairs(bytes)
  if count % 2 == 1 {
    filler = content.remove(if packing is :bcd { 0 } else { count })
    if filler != (if packing is :bcd_f { ' ' } else { '0' }) { return none }
  }

  content
}

fn pack_pairs(content: [u8]) -> List<u8> {
  List.filled_by(
    content.size / 2,
    i => half_byte(content[2 * i]) * 16 + half_byte(content[2 * i + 1]),
  )
}

fn half_byte(character: u8) -> u8 {
  if character == ' ' { 15 } else { character - '0' }
}

fn unpack_pairs(bytes: [u8]) -> List<u8> {
  List.filled_by(2 * bytes.size, i => {
    characters[if i % 2 == 0 { bytes[i / 2] / 16 } else { bytes[i / 2] % 16 }]
  })
}

pub spec fn can_be_packed(packing: Packing, content: [u8]) -> Bool {
  packing is :plain | :hex or every c in content { c is '0'..='9' | '=' | ' ' }
}

// The bytes that stand for `content`.
pub spec fn packed(packing: Packing, content: [u8]) -> List<u8> {
  claim result.size == match packing {
    :plain => content.size
    :hex => 2 * content.size
    else => (content.size + 1) / 2
  }

  match packing {
    :plain => content
    :hex => codec.hex_of(content).bytes.map(c => c.upper_ascii())
    :bcd | :bcd_f | :bcd_0 => paired(with_filler(packing, content))
  }
}

spec fn with_filler(packing: Packing, content: [u8]) -> List<u8> {
  if content.size % 2 == 0 { return content }
  match packing {
    :bcd => ['0'] + content
    :bcd_f => content + [' ']
    else => content + ['0']
  }
}

spec fn paired(content: [u8]) -> List<u8> {
  range_list(0, content.size / 2)
    .map(i => u8(16 * nibble(content[2 * i]) + nibble(content[2 * i + 1])))
}

spec fn nibble(character: u8) -> Int {
  match character {
    '0'..='9' => character - '0'
    '=' => 0xd
    else => 0xf
  }
}

proof fn hex_reads_back(content: [u8]) {
  claim codec.hex_decoded(packed(:hex, content)) == content

  codec.hex_digits_match_bytes(content)
  case_is_ignored(packed(:hex, content), codec.hex_of(content))
}

proof fn case_is_ignored(a: [u8], b: [u8]) {
  require a.size == b.size, every i in 0..a.size { digit_of(a[i]) == digit_of(b[i]) }
  claim codec.hex_decoded(a) == codec.hex_decoded(b)
  decreases a.size

  if a.size >= 2 {
    case_is_ignored(a[..a.size - 2], b[..b.size - 2])
    case_is_ignored(a[2..], b[2..])
  }
}
