import ./field { Field, Packing, Padding, Prefix }
import ./samples { dialect_with, message_of }

const trace_row = "11,trace,digits,2,,,,matching\n"

fn bridge_of(old_rows: Str, new_rows: Str) -> Bridge {
  Bridge(dialect_with(old_rows), dialect_with(new_rows))
}

// Sends a message in its stream's dialect, as the stream's first.
fn Bridge.send(edit self, message_type: MessageType, fields: [(Int, Str)]) -> Outcome {
  direction = direction_of(message_type)
  dialect = if direction is :request { @forward.from } else { @backward.from }
  frame = Frame.whole(message.encode(dialect, message_of(message_type, fields)))
  if direction is :reply { @end_requests() }
  @cross(direction, 1, frame).1
}

fn Bridge.returned(self, outcome: Outcome) -> Message {
  :crossed(bytes, _) = outcome else panic("the reply was refused")
  message.decode(@forward.from, bytes)
}

test "a reply's type has to answer its request's" {
  (asked, answered, fits) = each(
    (100, 110, true),
    (201, 210, true),
    (421, 430, true),
    (1804, 1814, true),
    (200, 110, false),
    (400, 430, false),
    (200, 1210, false),
    (402, 410, false),
  )
  var bridge = bridge_of(trace_row, trace_row)
  expect bridge.send(asked, [(11, "01")]) is :crossed(_, _)
  expect (bridge.send(answered, [(11, "01")]) is :crossed(_, _)) == fits
}

test "a repeat needs its own row, and its reply is a repeat only if it's marked as one" {
  both = dialect_with(trace_row)
  var bridge = Bridge(both, both, Codes { types: Map.of_pairs([(200, 1200), (421, 1420)]) })
  expect bridge.send(201, [(11, "01")]) is :refused(:unknown_type)
  expect bridge.send(421, [(11, "01")]) is :crossed(_, [])
  (answered, written) = each((1430, 430), (1431, 431))
  outcome = bridge.send(answered, [(11, "01")])
  expect bridge.returned(outcome) == message_of(written, [(11, "01")])
}

const repeat_rows = """
  2,card,card,19,ll,,,
  4,sum,amount,3,,,,echo
  28,fee,amount,1,,,,
  35,track,track,37,ll,,,
  41,terminal,text,1,,,,matching
  43,shop,text,9,ll,,,
  60,branch,text,1,,,,echo
  64,MAC,binary,1,,,,
  """

// Sends a reversal, and then the same with this type and these changes, where "" leaves a field
// out. The codes make all of their types and terminals alike. Checks that just the `listed` fields
// are said to differ, and returns what becomes of a reply.
fn reply_after_resending(
  message_type: MessageType,
  changes: [(Int, Str)],
  listed: [Int] = [],
) -> Outcome {
  both = dialect_with(repeat_rows)
  types = ["0401", "0420", "0421", "0423"].map(code => "type,{code},1420,\n").join("")
  rows = "name,old,new,way\n{types}terminal,A,T,requests\nterminal,B,T,requests"
  var bridge = Bridge(both, both, codes.parse(rows, both, both))
  original: List<(Int, Str)> = [
    (2, "41"),
    (4, "125"),
    (28, "3"),
    (35, "41=27"),
    (41, "A"),
    (43, "SAFI"),
    (60, "a"),
    (64, "x"),
  ]
  kept = original.filter(field => not changes.any(change => change.0 == field.0))
  expect bridge.send(420, original) is :crossed(_, [])
  outcome = bridge.send(message_type, kept + changes.filter(change => change.1 != ""))
  expect outcome is :crossed(_, remarks)
    and remarks == listed.map(number => Remark.differs(both.fields[number], :request, 1))
  bridge.send(1430, [(41, "T")])
}

test "a repeat is a copy if only its ordinary fields differ, and it names the same card" {
  change = each((64, "y"), (64, ""), (43, "FES"), (43, ""), (35, "41=28"), (35, ""), (2, ""))
  listed = [change.0].filter(number => number != 64)
  expect reply_after_resending(421, [change], listed) is :crossed(_, [])
}

test "a repeat with another card, amount, echo or old terminal is a request of its own" {
  change = each((2, "42"), (35, "42=27"), (4, "990"), (28, "4"), (60, "b"), (60, ""), (41, "B"))
  expect reply_after_resending(421, [change]) is :refused(:unmatched(:ambiguous(_, _)))
}

test "a repeat that names no card isn't a copy of a request that names one" {
  expect reply_after_resending(421, [(2, ""), (35, "")]) is :refused(:unmatched(:ambiguous(_, _)))
}

test "only a repeat of its own old type is a copy, however the codes send it" {
  expect reply_after_resending(each(401, 420, 423), []) is :refused(:unmatched(:ambiguous(_, _)))
}

test "a message in the wrong stream is refused" {
  var bridge = bridge_of(trace_row, trace_row)
  expect bridge.cross(:request, 1, :whole(concat(["0210", [u8(0); 8]]))).1
    is :refused(:wrong_stream)
  expect bridge.cross(:reply, 1, :whole(concat(["0200", [u8(0); 8]]))).1 is :refused(:wrong_stream)
}

test "a message with no matching field is tied to nothing" {
  var bridge = bridge_of("{trace_row}60,branch,text,1,,,,echo", trace_row)
  expect bridge.send(800, [(60, "a")]) is :crossed(_, [:dropped(Field { number: 60, .. })])
  expect bridge.send(810, []) is :refused(:no_matching_fields)
}

test "a matching field that's absent only matches one that's absent" {
  rows = "{trace_row}41,terminal,text,2,ll,,,matching"
  var bridge = bridge_of(rows, rows)
  _ = bridge.send(200, [(11, "01"), (41, "")])
  _ = bridge.send(200, [(11, "02")])
  expect bridge.send(210, [(11, "01")]) is :refused(:unmatched(:unknown))
  expect bridge.send(210, [(11, "02")]) is :crossed(_, [])
}

test "requests that differ only in the old dialect are ambiguous" {
  var bridge = bridge_of("41,terminal,text,2,ll,,,matching", "41,terminal,text,2,,,spaces,")
  _ = bridge.send(200, [(41, "A")])
  _ = bridge.send(200, [(41, "A ")])
  expect bridge.send(210, [(41, "A ")]) is :refused(:unmatched(:ambiguous(_, _)))
}

test "an unchanged echo comes back as the old system wrote it" {
  var bridge =
    bridge_of("{trace_row}4,sum,amount,6,ll,,,echo", "{trace_row}4,sum,amount,6,,,zeros,")
  _ = bridge.send(200, [(4, "0125"), (11, "01")])
  outcome = bridge.send(210, [(4, "000125"), (11, "01")])
  expect outcome is :crossed(_, [])
  expect bridge.returned(outcome) == message_of(210, [(4, "0125"), (11, "01")])
}

test "an unchanged echo is restored even if it couldn't be carried back" {
  var bridge =
    bridge_of("{trace_row}60,branch,text,4,,,zeros,echo", "{trace_row}60,branch,text,4,,,spaces,")
  _ = bridge.send(200, [(11, "01"), (60, "000 ")])
  outcome = bridge.send(210, [(11, "01"), (60, "    ")])
  expect outcome is :crossed(_, [])
  expect bridge.returned(outcome) == message_of(210, [(11, "01"), (60, "000 ")])
}

test "an echo that comes back with its old padding isn't called changed" {
  var bridge =
    bridge_of("{trace_row}4,sum,amount,6,,,zeros,echo", "{trace_row}4,sum,amount,6,ll,,,")
  _ = bridge.send(200, [(4, "000125"), (11, "01")])
  outcome = bridge.send(210, [(4, "000125"), (11, "01")])
  expect bridge.returned(outcome) == message_of(210, [(4, "000125"), (11, "01")])
  expect outcome is :crossed(_, [])
}

test "a card in a track is compared with the reply's" {
  rows = "{trace_row}2,card,card,19,ll,,,\n35,track,track,37,ll,,,"
  var bridge = bridge_of(rows, rows)
  _ = bridge.send(200, [(11, "01"), (35, "41=2712")])
  expect bridge.send(210, [(2, "42"), (11, "01")]) is :refused(:unmatched(:other_card(1)))
  expect bridge.send(210, [(2, "41"), (11, "01")]) is :crossed(_, [])
}

test "a reply with the right card but someone else's track is refused" {
  rows = "{trace_row}2,card,card,19,ll,,,\n35,track,track,37,ll,,,"
  var bridge = bridge_of(rows, rows)
  _ = bridge.send(200, [(2, "41"), (11, "01"), (35, "41=2712")])
  expect bridge.send(210, [(2, "41"), (11, "01"), (35, "42=2712")])
    is :refused(:unmatched(:other_card(1)))
  expect bridge.send(210, [(2, "41"), (11, "01"), (35, "41=2712")]) is :crossed(_, [])
}

test "a reply may echo its request's track, even if the card field had another number" {
  rows = "{trace_row}2,card,card,19,ll,,,\n35,track,track,37,ll,,,"
  var bridge = bridge_of(rows, rows)
  _ = bridge.send(200, [(2, "41"), (11, "01"), (35, "42=2712")])
  expect bridge.send(210, [(11, "01"), (35, "42=2712")]) is :crossed(_, [])
}

test "a reply can't put its request's track number in the card field" {
  rows = "{trace_row}2,card,card,19,ll,,,echo\n35,track,track,37,ll,,,"
  var bridge = bridge_of(rows, rows)
  _ = bridge.send(200, [(2, "41"), (11, "01"), (35, "42=2712")])
  expect bridge.send(210, [(2, "42"), (11, "01")]) is :refused(:unmatched(:other_card(1)))

  outcome = bridge.send(210, [(11, "01"), (35, "42=2712")])
  expect bridge.returned(outcome) == message_of(210, [(2, "41"), (11, "01"), (35, "42=2712")])
}

test "a message that outgrows its frame is refused" {
  var bridge = bridge_of("2,a,binary,40000,binary2,,,", "2,a,binary,40000,binary2,hex,,")
  expect bridge.send(200, [(2, "x".repeat(32_760))]) is :crossed(_, [])
  expect bridge.send(200, [(2, "x".repeat(32_761))]) is :refused(:too_large(65_536))
}

test "a line of hex that's longer than a message is refused, even if it would shrink" {
  var bridge = bridge_of("2,a,binary,40000,binary2,hex,,", "2,a,binary,40000,binary2,,,")
  expect bridge.send(200, [(2, "x".repeat(32_760))]) is :crossed(_, [])
  expect bridge.send(200, [(2, "x".repeat(32_761))]) is :refused(:too_large(65_536))
}

type Short = Int where 1 <= it <= 5
type Digit = u8 where '0' <= it <= '2'
type Layout = fixed(Padding) | variable(Prefix)
data Column { length: Short, layout: Layout, packing: Packing }

fn Column.row(self, number: Int) -> Text {
  packing = if @packing is :hex { Packing.plain } else { @packing }
  match @layout {
    :fixed(padding) => "{number},account,digits,{@length},fixed,{packing},{padding},"
    :variable(prefix) => "{number},account,digits,{@length},{prefix},{packing},,"
  }
}

test "in any two layouts, digits that the new system returns reach the old one unchanged" (
  digits: [Digit; 5],
  size: Short,
  a: Column,
  b: Column,
) {
  var bridge = bridge_of(trace_row + a.row(2), trace_row + b.row(102))
  account = bridge.forward.from.fields[2]
  count = if account.is_fixed() { a.length } else { min(size, a.length) }
  content = digits.first_items(count).map(digit => u8(digit)).utf8_lossy()
  :crossed(sent, _) = bridge.send(200, [(2, content), (11, "01")]) else return

  bridge.end_requests()
  outcome = bridge.cross(:reply, 1, :whole(concat(["0210", sent[4..]]))).1
  expect bridge.returned(outcome) == message_of(210, [(2, content), (11, "01")])
}
