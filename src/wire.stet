// Says which bytes stand for a field and for a message. This is only for claims: the writers in
// message.stet are proved to give these bytes, and the readers to read them back.
import ./dialect { Dialect }
import ./field { Field, Prefix }
import ./message { Message }
import ./packing { can_be_packed, packed }

pub spec fn fits(field: Field, content: [u8]) -> Bool {
  content.size <= field.length <= field.prefix.max_length
    and field.can_hold(content)
    and can_be_packed(field.packing, field.body_of(content))
}

pub spec fn field_bytes(field: Field, content: [u8]) -> List<u8> {
  prefix_bytes(field.prefix, content.size) + content_bytes(field, content)
}

// A sign is never packed.
pub spec fn content_bytes(field: Field, content: [u8]) -> List<u8> {
  if field.kind is :signed_amount and content.size > 0 {
    content[..1] + packed(field.packing, content[1..])
  } else {
    packed(field.packing, content)
  }
}

pub spec fn prefix_bytes(prefix: Prefix, size: Int) -> List<u8> {
  require size >= 0

  match prefix {
    :fixed => []
    :ll => zero_padded(size, 2)
    :lll => zero_padded(size, 3)
    :llll => zero_padded(size, 4)
    :ll_bcd => packed(:bcd, zero_padded(size, 2))
    :lll_bcd => packed(:bcd, zero_padded(size, 3))
    :llll_bcd => packed(:bcd, zero_padded(size, 4))
    :binary1 => big_endian_bytes(size, 1)
    :binary2 => big_endian_bytes(size, 2)
  }
}

// Whether `bytes` are this message: its type, a bitmap, and its fields in the order of their
// numbers.
pub spec fn spells(dialect: Dialect, message: Message, bytes: [u8]) -> Bool {
  any bitmap: List<u8> { spells_with(dialect, message, bitmap, bytes) }
}

pub spec fn spells_with(dialect: Dialect, message: Message, bitmap: [u8], bytes: [u8]) -> Bool {
  digits = zero_padded(message.message_type, 4)
  fits(dialect.message_type, digits)
    and announces(bitmap, message.fields)
    and fits(dialect.bitmap, bitmap[..8])
    and (bitmap.size == 8 or fits(dialect.bitmap, bitmap[8..]))
    and all_fit(dialect, message.fields)
    and bytes
      == field_bytes(dialect.message_type, digits)
        + bitmap_bytes(dialect.bitmap, bitmap)
        + fields_from(dialect, message.fields, 2)
}

pub spec fn all_fit(dialect: Dialect, fields: Map<Int, List<u8>>) -> Bool {
  every number, content in fields {
    dialect.fields.get(number) is some(field) and fits(field, content)
  }
}

pub spec fn announces(bitmap: [u8], fields: Map<Int, List<u8>>) -> Bool {
  bitmap.size == (if is_set(bitmap, 1) { 16 } else { 8 })
    and (every number, _ in fields { 2 <= number <= 8 * bitmap.size })
    and (every number in 2..=8 * bitmap.size { is_set(bitmap, number) == fields.has(number) })
}

// Bits count from 1, at the top of the first byte.
pub spec fn is_set(bitmap: [u8], number: Int) -> Bool {
  1 <= number <= 8 * bitmap.size
    and bitmap[(number - 1) / 8] & (u8(0x80) >> ((number - 1) % 8)) != 0
}

pub spec fn bitmap_bytes(field: Field, bitmap: [u8]) -> List<u8> {
  if bitmap.size <= 8 {
    field_bytes(field, bitmap)
  } else {
    field_bytes(field, bitmap[..8]) + field_bytes(field, bitmap[8..])
  }
}

// The bytes of the fields whose numbers are `first` or above.
pub spec fn fields_from(dialect: Dialect, fields: Map<Int, List<u8>>, first: Int) -> List<u8> {
  decreases 129 - first

  if first > 128 { return [] }
  later = fields_from(dialect, fields, first + 1)
  content = fields.get(first) else return later
  field = dialect.fields.get(first) else return later
  field_bytes(field, content) + later
}

pub proof fn absent_fields_are_skipped(
  dialect: Dialect,
  fields: Map<Int, List<u8>>,
  first: Int,
  next: Int,
) {
  require first <= next, every number, _ in fields { number < first or number >= next }
  claim fields_from(dialect, fields, first) == fields_from(dialect, fields, next)
  decreases next - first

  if first < next { absent_fields_are_skipped(dialect, fields, first + 1, next) }
}
