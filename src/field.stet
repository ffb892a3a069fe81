// One row of a dialect's table: what a field holds, and how it's laid out.
//
// A field's *content* is its characters once they're unpacked, padding included. Its *value* is
// the content without the padding. A signed amount's content begins with its *sign*, which is no
// part of its value. The rest of any content is its *body*.

// Fields 0 and 1 are the message type and the bitmap.
pub type Number = Int where 0 <= it <= 128

// No field can be longer than a message.
pub type Length = Int where 1 <= it <= 65_535

pub type Kind = amount | signed_amount | digits | card | track | text | binary

// Zeros and leading spaces go before the value, and spaces go after it.
pub type Padding = unpadded | zeros | spaces | leading_spaces

// The `bcd` packings hold two digits in a byte. They differ in how they fill an odd count: with a 0
// before the digits, or with an F or a 0 after them.
pub type Packing = plain | hex | bcd | bcd_f | bcd_0

// How a variable field says its length.
pub table Prefix | max_length: Length {
  fixed          | 65_535
  ll             | 99
  lll            | 999
  llll           | 9_999
  ll_bcd         | 99
  lll_bcd        | 999
  llll_bcd       | 9_999
  binary1        | 255
  binary2        | 65_535
}

// A reply is tied to its request by the `matching` fields. It regains the `echo` fields from it.
pub type Role = ordinary | matching | echo

// `length` is exact for a fixed field, and otherwise a maximum. It counts the content, so a packed
// digit is one, a sign is one, and a byte that's written in hex is one.
pub data Field {
  number: Number,
  name: Text,
  kind: Kind,
  length: Length,
  prefix: Prefix = :fixed,
  packing: Packing = :plain,
  padding: Padding = :unpadded,
  role: Role = :ordinary,
}

pub fn Kind.is_amount(self) -> Bool { self is :amount | :signed_amount }

pub fn Kind.allows(self, sign: [u8], value: [u8]) -> Bool {
  has_right_sign = if self is :signed_amount { sign is ['C' | 'D'] } else { sign.is_empty() }
  has_right_sign and match self {
    :amount | :signed_amount => not value.is_empty() and value.all(c => c.is_digit())
    :digits | :card => value.all(c => c.is_digit())
    :track => value.all(c => c.is_digit() or c == '=')
    :text | :binary => true
  }
}

pub fn Field.label(self) -> Text { "field {@number} ({@name})" }

pub fn Field.is_fixed(self) -> Bool { @prefix is :fixed }

// Whether every value has exactly the field's length.
pub fn Field.is_always_full(self) -> Bool { @is_fixed() and @padding is :unpadded }

// How much of a content of this size is its sign.
pub fn Field.sign_size(self, size: Size) -> Size {
  if @kind is :signed_amount and size > 0 { 1 } else { 0 }
}

pub fn Field.sign_of(self, content: [u8]) -> [u8] { content[..@sign_size(content.size)] }
pub fn Field.body_of(self, content: [u8]) -> [u8] { content[@sign_size(content.size)..] }
pub fn Field.value_of(self, content: [u8]) -> [u8] { @trim(@body_of(content), 0) }

// Removes a body's padding, but stops at `min_size` characters. A field of nothing but zeros has
// the value 0, so the last zero is never padding.
pub fn Field.trim(self, content: [u8], min_size: Size) -> [u8] {
  claim is_padded(content, result, @padding)
  claim result.size
    >= min(content.size, if @padding is :zeros { max(min_size, 1) } else { min_size })

  // No padding is left, unless it's needed to reach that size.
  claim if result.size > min_size {
    match @padding {
      :unpadded => true
      :zeros => result.size == 1 or result[0] != '0'
      :leading_spaces => result[0] != ' '
      :spaces => result[result.size - 1] != ' '
    }
  }

  var start: Size = 0, end = content.size
  match @padding {
    :unpadded => {}
    :zeros => while end - start > max(min_size, 1) and content[start] == '0' { start += 1 }
    :leading_spaces => while end - start > min_size and content[start] == ' ' { start += 1 }
    :spaces => while end > min_size and content[end - 1] == ' ' { end -= 1 }
  }

  content[start..end]
}

// Whether `content` is `value` with nothing added but this padding.
pub spec fn is_padded(content: [u8], value: [u8], padding: Padding) -> Bool {
  gap = content.size - value.size
  gap >= 0 and match padding {
    :unpadded => content == value
    :zeros => content[gap..] == value and every i in 0..gap { content[i] == '0' }
    :leading_spaces => content[gap..] == value and every i in 0..gap { content[i] == ' ' }
    :spaces => content[..value.size] == value
      and every i in value.size..content.size { content[i] == ' ' }
  }
}

pub fn Field.can_hold(self, content: [u8]) -> Bool {
  has_length = if @is_fixed() { content.size == @length } else { content.size <= @length }
  has_length and @kind.allows(@sign_of(content), @value_of(content))
}
