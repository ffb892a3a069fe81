// Moves a value from a field of one dialect to its counterpart in the other.
import ./field { Field }

// Why a value can't go in a field. The sizes are the value's.
pub type Misfit = too_long(Size) | too_short(Size) | leading_zeros | wrong_characters

// Returns the content of `to` that has the same value as `content` has in `from`.
//
// If either field is always full, its length says where the value ends and the padding begins. So
// 000123 can go from six digits to a zero-padded twelve, and come back.
pub fn carry(content: [u8], from: Field, to: Field) -> List<u8> {
  value = from.trim(content, if to.is_always_full() { to.length } else { 0 })
  if value.size > to.length { fail Misfit.too_long(value.size) }
  if value.size < shortest_value(to) { fail Misfit.too_short(value.size) }
  if not to.kind.allows(value) { fail Misfit.wrong_characters }
  if would_hide_zeros(value, from, to) { fail Misfit.leading_zeros }
  pad(value, to)
}

// Zeros would turn an empty value into 0.
fn shortest_value(to: Field) -> Int {
  if to.is_always_full() { to.length } else if to.padding is :zeros { 1 } else { 0 }
}

// Padding would make accounts 0123 and 123 the same. As amounts, they already are.
fn would_hide_zeros(value: [u8], from: Field, to: Field) -> Bool {
  to.padding is :zeros
    and to.kind is not :amount
    and not from.is_always_full()
    and value.size > 1
    and value[0] == '0'
}

fn pad(value: [u8], to: Field) -> List<u8> {
  gap = to.length - value.size
  match to.padding {
    :unpadded => value
    :zeros => List.filled(gap, u8('0')) + value
    :leading_spaces => List.filled(gap, u8(' ')) + value
    :spaces => value + List.filled(gap, u8(' '))
  }
}
