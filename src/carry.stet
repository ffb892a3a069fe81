// Moves a value from a field of one dialect to its counterpart in the other.
import ./field { Field }

// Why a value can't go in a field. The sizes are the value's.
pub type Misfit = too_long(Size) | too_short(Size) | leading_zeros | wrong_characters

// Returns the content of `to` that has the same value as `content` has in `from`.
pub fn carry(content: [u8], from: Field, to: Field) -> List<u8> {
  if is_copied(from, to) and to.can_hold(content) { return content }
  fit(from.value_of(content), to)
}

// Between fixed fields of one length, nothing has to be added or removed, so it doesn't matter if
// only one of the tables speaks of padding.
fn is_copied(from: Field, to: Field) -> Bool {
  from.is_fixed()
    and to.is_fixed()
    and from.length == to.length
    and (from.padding is :unpadded or to.padding is :unpadded)
}

fn fit(value: [u8], to: Field) -> List<u8> {
  if value.size > to.length { fail Misfit.too_long(value.size) }
  if not to.kind.allows(value) { fail Misfit.wrong_characters }
  if not to.is_fixed() { return value }

  gap = to.length - value.size
  match to.padding {
    :unpadded => {
      if gap > 0 { fail Misfit.too_short(value.size) }
      value
    }
    :zeros => {
      // Padding would turn an empty value into 0, and make accounts 0123 and 123 the same.
      if value.is_empty() { fail Misfit.too_short(0) }
      if to.kind is not :amount and value.size > 1 and value[0] == '0' { fail Misfit.leading_zeros }
      concat([List.filled(gap, u8('0')), value])
    }
    :leading_spaces => concat([List.filled(gap, u8(' ')), value])
    :spaces => concat([value, List.filled(gap, u8(' '))])
  }
}
