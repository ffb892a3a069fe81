import ./field { Kind, Length }

fn fixed(kind: Kind, length: Length, padding: Padding = :unpadded) -> Field {
  Field { number: 2, name: "field", kind, length, padding }
}

fn variable(kind: Kind, length: Length) -> Field { Field { ..fixed(kind, length), prefix: :ll } }

fn carried(content: Str, from: Field, to: Field) -> Text { carry(content, from, to).utf8_lossy() }

test "an amount gains and loses only padding" {
  narrow = fixed(:amount, 6, :zeros)
  wide = fixed(:amount, 8, :zeros)
  expect carried("012500", narrow, wide) == "00012500"
  expect carried("00012500", wide, narrow) == "012500"
  expect carried("00999999", wide, narrow) == "999999"
  expect carried("01000000", wide, narrow) fails Misfit.too_long(7)
  expect carried("000000", narrow, variable(:amount, 8)) == "0"
  expect carried("0125", variable(:amount, 8), narrow) == "000125"
}

test "a sign stays in front of the padding, and counts in every length" {
  narrow = fixed(:signed_amount, 9, :zeros)
  wide = fixed(:signed_amount, 13, :zeros)
  expect carried("C00000300", narrow, wide) == "C000000000300"
  expect carried("D000099999999", wide, narrow) == "D99999999"
  expect carried("D000100000000", wide, narrow) fails Misfit.too_long(10)
  expect carried("D00000000", narrow, variable(:signed_amount, 2)) == "D0"
  expect carried("C0300", variable(:signed_amount, 9), narrow) == "C00000300"
  expect carried("C00000300", narrow, fixed(:signed_amount, 6, :leading_spaces)) == "C  300"
  expect carried("C00000300", narrow, fixed(:signed_amount, 5)) == "C0300"
  expect carried(
    "C300",
    variable(:signed_amount, 9),
    fixed(:signed_amount, 5),
  ) fails Misfit.too_short(4)
}

test "an amount may be too large for a machine's numbers" {
  amount = "9".repeat(30)
  expect carried(amount, variable(:amount, 30), fixed(:amount, 31, :zeros)) == "0{amount}"
}

test "zeros that aren't padding are kept, and count toward the length" {
  expect carried("000123", fixed(:digits, 6), variable(:digits, 9)) == "000123"
  expect carried("000123", fixed(:digits, 6), fixed(:text, 8, :spaces)) == "000123  "
  expect carried("000123", fixed(:digits, 6), variable(:digits, 5)) fails Misfit.too_long(6)
  expect carried("000123", fixed(:amount, 6), fixed(:amount, 5, :zeros)) fails Misfit.too_long(6)
  expect carried("000123", fixed(:digits, 6), fixed(:digits, 7)) fails Misfit.too_short(6)
}

test "a leading zero is never hidden among padding" {
  account = variable(:digits, 8)
  padded = fixed(:digits, 6, :zeros)
  expect carried("123", account, padded) == "000123"
  expect carried("0", account, padded) == "000000"
  expect carried("0123", account, padded) fails Misfit.leading_zeros
  expect carried("000123", account, padded) fails Misfit.leading_zeros
  expect carried("", account, padded) fails Misfit.too_short(0)
}

test "a field that's always full says how much of the other is padding" {
  expect carried("000123", fixed(:digits, 6), fixed(:digits, 6, :zeros)) == "000123"
  expect carried("000123", fixed(:digits, 6, :zeros), fixed(:digits, 6)) == "000123"
  expect carried("000123", fixed(:digits, 6), fixed(:digits, 8, :zeros)) == "00000123"
  expect carried("00000123", fixed(:amount, 8, :zeros), fixed(:amount, 6)) == "000123"
  expect carried("01000123", fixed(:digits, 8, :zeros), fixed(:digits, 6)) fails Misfit.too_long(7)
  expect carried("AB      ", fixed(:text, 8, :spaces), fixed(:text, 4)) == "AB  "
  expect carried(
    "123   ",
    fixed(:digits, 6, :spaces),
    fixed(:digits, 6),
  ) fails Misfit.wrong_characters
}

test "text is padded on the side that its table names" {
  expect carried("A B  ", fixed(:text, 5, :spaces), fixed(:text, 5, :leading_spaces)) == "  A B"
  expect carried("  A B", fixed(:text, 5, :leading_spaces), fixed(:text, 3, :spaces)) == "A B"
  expect carried("     ", fixed(:text, 5, :spaces), variable(:text, 3)) == ""
  expect carried("MAD", fixed(:text, 3), fixed(:digits, 3)) fails Misfit.wrong_characters
}

test "a text's spaces may become the padding of digits, but still count toward its length" {
  padded = fixed(:digits, 5, :spaces)
  expect carried("012 ", variable(:text, 9), padded) == "012  "
  expect carried(" 012 ", fixed(:text, 5, :leading_spaces), padded) == "012  "
  expect carried("  ", fixed(:text, 2), fixed(:digits, 3, :leading_spaces)) == "   "
  expect carried("012   ", fixed(:text, 6), padded) fails Misfit.too_long(6)
  expect carried(
    each(" 012", "0 12", "01A "),
    fixed(:text, 4),
    padded,
  ) fails Misfit.wrong_characters
  other = each(fixed(:digits, 4), fixed(:digits, 5, :zeros), variable(:digits, 5))
  expect carried("123 ", fixed(:text, 4), other) fails Misfit.wrong_characters
}

type Digit = Int where 0 <= it <= 2
type Short = Int where 1 <= it <= 4
type Shape = padded(Short, Padding) | prefixed(Short)

fn Shape.field(self) -> Field {
  match self {
    :padded(length, padding) => fixed(:digits, length, padding)
    :prefixed(length) => variable(:digits, length)
  }
}

test "digits that cross come back exactly as they were" (digits: List<Digit>, a: Shape, b: Shape) {
  from = a.field()
  to = b.field()
  content =
    pad(digits.first_items(from.length).map(digit => u8('0' + digit)), from.padding, from.length)
  if not from.can_hold(content) { return }

  there = carry(content, from, to) catch _ { return }
  expect to.can_hold(there)
  expect carry(there, to, from) == content
}
