fn frames(framing: Framing, input: [u8]) -> List<(Size, Frame)> {
  var found = List<(Size, Frame)>()
  each_frame(framing, input, (position, frame, _) => found.push((position, frame)))
  found
}

fn whole(text: Str) -> Frame { :whole(text.bytes) }

test "a counted stream has each message after its size" {
  expect frames(:counted, "\u{0}\u{2}ab\u{0}\u{0}\u{0}\u{1}c")
    == [(1, whole("ab")), (2, whole("")), (3, whole("c"))]
  expect frames(:counted, "").is_empty()
}

test "a stream that ends inside a message says so" {
  ending = each("\u{0}", "\u{0}\u{2}", "\u{0}\u{2}b")
  expect frames(:counted, "\u{0}\u{1}a{ending}") == [(1, whole("a")), (2, :cut_off)]
}

test "a hex stream numbers messages by line, and goes on after a bad one" {
  expect frames(:hex, "\u{feff}# two\r\n61 6a\t6B # first\r\n\n616\nzz\n62")
    == [(2, whole("ajk")), (4, :not_hex), (5, :not_hex), (6, whole("b"))]
}

test "a comment ends at a carriage return, and doesn't swallow the messages after it" {
  expect frames(:hex, "# Monday\r61\r62 # last\r") == [(2, whole("a")), (3, whole("b"))]
}

table Ending | text: Str {
  lf         | "\n"
  cr_lf      | "\r\n"
  cr         | "\r"
}

// A line with no message is blank, or only a comment.
data Line { message: List<u8>, spaces: Bool, comment: List<u8>?, ending: Ending }

fn Line.bytes(self) -> List<u8> {
  digits = @message.map(byte => Int(byte).hex(2)).join(if @spaces { " " } else { "" })
  comment = @comment else return concat([digits, @ending.text])
  concat([digits, "#", comment.filter(c => c is not '\r' | '\n'), @ending.text])
}

test "every message in a hex file is found on its line, whatever is around it" (
  lines: List<Line>,
  ends_last_line: Bool,
) {
  var input = List<u8>(), expected = List<(Size, Frame)>(), line_number: Size = 0
  for line in lines {
    bytes = line.bytes()

    // After a CR, an LF by itself is the rest of that line's ending.
    if not (input.ends_with("\r") and bytes.starts_with("\n")) { line_number += 1 }
    input.extend(bytes)
    if not line.message.is_empty() { expected.push((line_number, :whole(line.message))) }
  }

  if not ends_last_line and lines.last() is some(last) {
    input.truncate(input.size - last.ending.text.size)
  }

  expect frames(:hex, input) == expected
}

test "the longest message reads back" {
  framing = each(Framing.all)
  longest = "x".repeat(65_535)
  var output = List<u8>()
  append(framing, edit output, longest)
  append(framing, edit output, "\n#")
  expect frames(framing, output) == [(1, whole(longest)), (2, whole("\n#"))]
}
