// Says which bytes stand for a field and for a message. This is only for claims: the writers in
// message.stet are proved to give these bytes, and the readers to read them back.
import ./field { Field, Prefix }
import ./packing { can_be_packed, packed }

pub spec fn fits(field: Field, content: [u8]) -> Bool {
  content.size <= field.length <= field.prefix.max_length
    and field.can_hold(content)
    and can_be_packed(field.packing, content)
}

pub spec fn field_bytes(field: Field, content: [u8]) -> List<u8> {
  prefix_bytes(field.prefix, content.size) + packed(field.packing, content)
}

pub spec fn prefix_bytes(prefix: Prefix, size: Int) -> List<u8> {
  require size >= 0

  match prefix {
    :fixed => []
    :ll => zero_padded(size, 2)
    :lll => zero_padded(size, 3)
    :llll => zero_padded(size, 4)
    :ll_bcd => packed(:bcd, zero_padded(size, 2))
    :lll_bcd => packed(:bcd, zero_padded(size, 3))
    :llll_bcd => packed(:bcd, zero_padded(size, 4))
    :binary1 => big_endian_bytes(size, 1)
    :binary2 => big_endian_bytes(size, 2)
  }
}
