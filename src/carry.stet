// Moves a value from a field of one dialect to its counterpart in the other.
import ./field { Field, Kind, Padding, is_padded }

// Why a value can't go in a field. The sizes are the value's, with any sign.
pub type Misfit = too_long(Size) | too_short(Size) | leading_zeros | wrong_characters

// Returns the content of `to` that has the same value as `content` has in `from`.
//
// If either field is always full, its length says where the value ends and the padding begins. So
// 000123 can go from six digits to a zero-padded twelve, and come back.
pub fn carry(content: [u8], from: Field, to: Field) -> List<u8> {
  // Nothing is cut or changed: apart from each table's own padding, the two contents are the same.
  claim if succeeds { is_same_value(content, from, result, to) }

  // What's written fits its field.
  claim if succeeds { to.can_hold(result) }
  claim if succeeds { result.size <= to.length }
  claim if succeeds and to.is_fixed() { result.size == to.length }

  // Where neither table speaks of padding, a value that fits crosses exactly, leading zeros and
  // all, and one that's too long is refused.
  claim if from.padding is :unpadded
      and to.padding is :unpadded
      and to.can_hold(content)
      and (from.kind is :signed_amount) == (to.kind is :signed_amount) {
    succeeds and result == content
  }

  claim if from.padding is :unpadded and content.size > to.length { fails }

  // An amount has the same worth and sign on both sides, however each is padded.
  claim if succeeds { is_same_amount(from.kind, content, result) }

  // An amount isn't refused if there's room for it.
  claim if from.kind is :amount | :signed_amount
      and to.kind == from.kind
      and from.can_hold(content)
      and not to.is_always_full()
      and from.sign_of(content).size + from.value_of(content).size <= to.length {
    succeeds
  }

  // Text crosses to digits that are padded with spaces just if it fits, and is digits with no
  // spaces but at the padded edge.
  claim if from.kind is :text and to.kind is :digits and to.padding is :spaces | :leading_spaces {
    text = from.value_of(content)
    succeeds == (text.size <= to.length and is_digits_and_spaces(text, to.padding))
  }

  sign = from.sign_of(content)
  room = to.length - sign.size
  value = from.trim(from.body_of(content), if to.is_always_full() { room } else { 0 })
  size = sign.size + value.size
  if size > to.length { fail Misfit.too_long(size) }
  if size < shortest_value(to) { fail Misfit.too_short(size) }

  // A text's own spaces become padding, if they're at the padded edge.
  if not to.kind.allows(sign, to.trim(value, 0)) { fail Misfit.wrong_characters }
  if would_hide_zeros(value, from, to) { fail Misfit.leading_zeros }
  body = pad(value, to.padding, room)

  // Both bodies are the same value with padding, so they're worth the same.
  proof padding_is_worthless(from.body_of(content), value, from.padding)
  proof padding_is_worthless(body, value, to.padding)
  if sign.is_empty() { body } else { sign + body }
}

// Whether `carry` turns `before` into `after`, so that all of its claims hold of the two.
pub spec fn is_carried(before: [u8], from: Field, after: [u8], to: Field) -> Bool {
  carry(before, from, to) returns content and content == after
}

pub spec fn is_same_value(before: [u8], from: Field, after: [u8], to: Field) -> Bool {
  body = from.body_of(before)
  to.sign_of(after) == from.sign_of(before) and any start in 0..=body.size {
    any end in start..=body.size {
      is_padded(body, body[start..end], from.padding)
        and is_padded(to.body_of(after), body[start..end], to.padding)
    }
  }
}

spec fn is_digits_and_spaces(text: [u8], padding: Padding) -> Bool {
  every i in 0..text.size {
    (start, end) = if padding is :spaces { (i, text.size) } else { (0, i + 1) }
    text[i].is_digit() or every j in start..end { text[j] == ' ' }
  }
}

pub spec fn is_same_amount(kind: Kind, before: [u8], after: [u8]) -> Bool {
  if kind is :signed_amount and before.size > 0 {
    after.size > 0 and after[0] == before[0] and worth(after[1..]) == worth(before[1..])
  } else {
    worth(after) == worth(before)
  }
}

// The number that these digits stand for. Spaces count for nothing.
pub spec fn worth(digits: [u8]) -> Int {
  last = digits.last() else return 0
  before = worth(digits[..digits.size - 1])
  if last == ' ' { before } else { 10 * before + Int(last) - 48 }
}

proof fn padding_is_worthless(content: [u8], value: [u8], padding: Padding) {
  require is_padded(content, value, padding)
  claim worth(content) == worth(value)
  decreases content.size

  if content.size > value.size {
    shorter = if padding is :spaces { value } else { value[..max(value.size - 1, 0)] }
    padding_is_worthless(content[..content.size - 1], shorter, padding)
  }
}

// No digit is lost on the way, so two numbers never become one, even if they differ only by zeros.
pub proof fn digits_come_back(content: [u8], from: Field, to: Field) {
  require from.kind is :digits and to.kind is :digits | :text and from.can_hold(content)
  require from.is_fixed() or from.padding is :unpadded
  require to.is_fixed() or to.padding is :unpadded

  claim if carry(content, from, to) returns there {
    carry(there, to, from) returns back and back == content
  }
}

// Zeros would turn an empty value into 0.
fn shortest_value(to: Field) -> Int {
  if to.is_always_full() { to.length } else if to.padding is :zeros { 1 } else { 0 }
}

// Padding would make accounts 0123 and 123 the same. As amounts, they already are.
fn would_hide_zeros(value: [u8], from: Field, to: Field) -> Bool {
  to.padding is :zeros
    and not to.kind.is_amount()
    and not from.is_always_full()
    and value.size > 1
    and value[0] == '0'
}

pub fn pad(value: [u8], padding: Padding, room: Int) -> List<u8> {
  claim is_padded(result, value, padding)
  claim result.size == if padding is :unpadded { value.size } else { room }

  gap = room - value.size
  match padding {
    :unpadded => value
    :zeros => List.filled(gap, u8('0')) + value
    :leading_spaces => List.filled(gap, u8(' ')) + value
    :spaces => value + List.filled(gap, u8(' '))
  }
}
