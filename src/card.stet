// A message's card numbers, and their masks. A report can hold a `MaskedCard`, which only this
// module can make.

// The numbers in a message's card field and at the start of its track.
pub data CardNumbers { in_field: List<u8>? = none, in_track: List<u8>? = none }

pub fn CardNumbers.first(self) -> [u8]? {
  if @in_field is some(number) { number } else { try @in_track }
}

// Returns the numbers in the card field and the track, with a lone one standing in both. So it
// makes no difference where a message has its one card, but two cards keep their places, and a
// message that swaps them gives another pair.
pub fn CardNumbers.as_pair(self) -> ([u8]?, [u8]?) {
  (@first(), if @in_track is some(number) { number } else { @first() })
}

// A shorter number isn't a real card's, and four digits would give away too much of it.
const min_partly_shown = 12

pub type MaskedCard { pub readonly shown: List<u8> }
  claim every i in 0..@shown.size - 4 { @shown[i] == '*' }

pub fn mask(number: [u8]) -> MaskedCard {
  claim result.shown.size == number.size
  claim if number.size < 12 {
    every c in result.shown { c == '*' }
  }

  claim if number.size >= 12 { result.shown[number.size - 4..] == number[number.size - 4..] }

  hidden = if number.size < min_partly_shown { number.size } else { number.size - 4 }
  MaskedCard { shown: List.filled_by(number.size, i => if i < hidden { '*' } else { number[i] }) }
}

pub MaskedCard is Shown {
  fn text(self) -> Text { @shown.utf8_lossy() }
}

test "only the last four digits show" {
  expect "{mask("4000001234567899")}" == "************7899"
  expect "{mask("400000123456")}" == "********3456"
  expect "{mask("40000012345")}" == "***********"
  expect "{mask("")}" == ""
}
