// A message's card numbers, and their masks. A report can hold a `MaskedCard`, which only this
// module can make.

// The numbers in a message's card field and at the start of its track.
pub data CardNumbers { in_field: List<u8>? = none, in_track: List<u8>? = none }

pub fn CardNumbers.first(self) -> [u8]? {
  if @in_field is some(number) { number } else { try @in_track }
}

// Whether both name the same cards. A message with one card may have it in either place, or both.
pub fn CardNumbers.is_same_as(self, other: CardNumbers) -> Bool {
  @first() == other.first() and @last() == other.last()
}

pub fn CardNumbers.last(self) -> [u8]? {
  if @in_track is some(number) { number } else { try @in_field }
}

// A shorter number isn't a real card's, and four digits would give away too much of it.
const min_partly_shown = 12

pub type MaskedCard { pub readonly shown: List<u8> }
  claim every i in 0..@shown.size - 4 { @shown[i] == '*' }

pub fn mask(number: [u8]) -> MaskedCard {
  claim result.shown.size == number.size
  claim if number.size < 12 {
    every c in result.shown { c == '*' }
  }

  claim if number.size >= 12 { result.shown[number.size - 4..] == number[number.size - 4..] }

  hidden = if number.size < min_partly_shown { number.size } else { number.size - 4 }
  MaskedCard { shown: List.filled_by(number.size, i => if i < hidden { '*' } else { number[i] }) }
}

pub MaskedCard is Shown {
  fn text(self) -> Text { @shown.utf8_lossy() }
}

test "only the last four digits show" {
  expect "{mask("4000001234567899")}" == "************7899"
  expect "{mask("400000123456")}" == "********3456"
  expect "{mask("40000012345")}" == "***********"
  expect "{mask("")}" == ""
}
