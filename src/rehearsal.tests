// Compares whole rehearsals with a plain model, which writes its messages out by hand.
import ./clash
import ./codes
import ./dialect
import ./invented
import ./model { Model }
import ./report { Tally }
import ./samples { dialect_with, from_hex, new_dialect, old_dialect }

const old_rows = """
  2,card,card,19,ll,,,echo
  4,amount,amount,4,,,zeros,echo
  11,trace,digits,2,,,,matching
  43,shop,text,9,ll,,,
  60,branch,text,3,,,,echo
  """

const new_rows = """
  2,card,card,19,ll,,,
  4,amount,amount,6,,,zeros,
  11,trace,digits,4,,,zeros,
  43,shop,text,4,ll,,,
  """

// There are few of each, so that messages often collide.
type Trace = Int where 0 <= it <= 3
type Class = Int where 1 <= it <= 2

table Card | number: Str {
  ann      | "4000001234567899"
  bob      | "5100009876543219"
}

table Amount | value: Int {
  nothing    | 0
  small      | 120
  largest    | 9_999
  too_large  | 10_000
}

data Asked { class: Class, trace: Trace, card: Card, amount: u8, has_long_shop: Bool }
data Answer { class: Class, trace: Trace, card: Card?, amount: Amount? }

fn framed(message_type: Str, fields: [(Int, Text)]) -> List<u8> {
  var bitmap = u64(0)
  for (number, _) in fields { bitmap |= u64(1) << (64 - number) }
  body = concat([message_type, bitmap.be_bytes(), fields.map(((_, text)) => text).join("")])
  concat([u16(body.size).be_bytes(), body])
}

fn Asked.in_old(self, branch: Int) -> List<u8> {
  framed("0{@class}00", [
    (2, "16{@card.number}"),
    (4, Int(@amount).zero_pad(4)),
    (11, "0{@trace}"),
    (43, if @has_long_shop { "05RABAT" } else { "04SAFI" }),
    (60, branch.zero_pad(3)),
  ])
}

fn Asked.in_new(self) -> List<u8> {
  framed("0{@class}00", [
    (2, "16{@card.number}"),
    (4, Int(@amount).zero_pad(6)),
    (11, "000{@trace}"),
    (43, "04SAFI"),
  ])
}

fn Answer.in_new(self) -> List<u8> {
  var fields = List<(Int, Text)>()
  if @card is some(card) { fields.push((2, "16{card.number}")) }
  if @amount is some(amount) { fields.push((4, amount.value.zero_pad(6))) }
  fields.push((11, "000{@trace}"))
  framed("0{@class}10", fields)
}

fn Answer.in_old(self, asked: Asked, branch: Int) -> List<u8> {
  framed("0{@class}10", [
    (2, "16{asked.card.number}"),
    (4, (@amount?.value else Int(asked.amount)).zero_pad(4)),
    (11, "0{@trace}"),
    (60, branch.zero_pad(3)),
  ])
}

// Each request's branch is its index, which shows whose fields a reply has borrowed.
test "matches a plain model" (requests: List<Asked>, replies: List<Answer>) {
  var old_input = List<u8>(), new_output = List<u8>(), sent = Tally {}, refused = List<Text>()
  for index, asked in requests {
    old_input.extend(asked.in_old(index))
    if asked.has_long_shop {
      sent.refused += 1
      refused.push("request {index + 1}")
    } else {
      sent.written += 1
      new_output.extend(asked.in_new())
    }
  }

  var new_input = List<u8>(), old_output = List<u8>(), returned = Tally {}, answered = List<Int>()
  for index, answer in replies {
    new_input.extend(answer.in_new())
    var fitting = List<Int>()
    for i, asked in requests {
      if not asked.has_long_shop and asked.class == answer.class and asked.trace == answer.trace {
        fitting.push(i)
      }
    }

    if fitting is [only]
        and not answered.has(only)
        and answer.amount != Amount.too_large
        and (answer.card is none or answer.card == requests[only].card) {
      answered.push(only)
      returned.written += 1
      old_output.extend(answer.in_old(requests[only], only))
    } else {
      returned.refused += 1
      refused.push("reply {index + 1}")
    }
  }

  bridge = Bridge(dialect_with(old_rows), dialect_with(new_rows))
  results = rehearse(bridge, :counted, old_input, new_input[..])
  expect results.requests == new_output and results.replies == old_output
  expect results.report.requests == sent and results.report.replies == returned
  expect results.report.all_went_well() == (refused.is_empty() and answered.size == requests.size)

  lines = results.report.lines.lines()
  expect lines.filter(line => line.contains(": refused: ")).map(line => "{line.cut_text(" (").0}")
    == refused
  for index, asked in requests {
    listings =
      lines.count(line => line.starts_with("request {index + 1} ") and line.contains("unanswered"))
    expect listings + answered.count(done => done == index)
      == if asked.has_long_shop { 0 } else { 1 }
  }

  expect lines.count(line => line.contains(": held: field 60")) == sent.written
  expect Card.all.all(card => not results.report.lines.contains(card.number[..12]))
}

// Compares the streams and every word of the report with the model's, and returns the report.
fn compare_with_model(traffic: invented.Traffic) -> Text {
  invented.Traffic { old_table, new_table, requests, replies, .. } = traffic
  var model = Model { old_table, new_table, codes: traffic.codes }
  for index, request in requests { model.request(index + 1, request) }
  for index, reply in replies { model.reply(index + 1, reply) }
  unanswered = model.finish()

  from = dialect.parse(invented.csv(old_table))
  to = dialect.parse(invented.csv(new_table))
  clash.check_kinds_and_roles(from, to)
  bridge = Bridge(from, to, codes.parse(invented.codes_csv(traffic.codes), from, to))
  old_input = requests.map(request => old_table.line(request)).join("")
  new_input = replies.map(reply => new_table.line(reply)).join("")
  results = rehearse(bridge, :hex, old_input, new_input.bytes)
  expect results.requests == model.requests.bytes and results.replies == model.replies.bytes
  expect results.report == Report {
    has_replies: true,
    lines: model.report,
    requests: tally_of(model.requests, requests.size, model.differing_repeats),
    replies: tally_of(model.replies, replies.size, model.differing_replies),
    unanswered,
  }

  results.report.lines
}

fn tally_of(lines: Str, received: Size, differing: Size) -> Tally {
  written = lines.count("\n")
  Tally { written, refused: received - written, differing }
}

test "matches the model in any two tables" (seed: u64) {
  _ = compare_with_model(invented.traffic(seed))
}

test "matches the model with any code table" (seed: u64) {
  _ = compare_with_model(invented.traffic(seed, has_codes: true))
}

test "a code table is refused at the row that the model calls bad" (seed: u64) {
  traffic = invented.traffic(seed, has_codes: true)
  from = dialect.parse(invented.csv(traffic.old_table))
  to = dialect.parse(invented.csv(traffic.new_table))
  for bad in traffic.bad_codes {
    _ = codes.parse(invented.codes_csv(traffic.codes + [bad]), from, to) catch e {
      expect e.line == traffic.codes.size + 2
      continue
    }

    panic("a bad row was accepted")
  }
}

test "matches the model whichever matching fields are left out" (seed: u64) {
  _ = compare_with_model(invented.lookalikes(seed))
}

test "matches the model however requests are repeated" (seed: u64) {
  _ = compare_with_model(invented.repeats(seed))
}

test "invented repeats meet every rule of the model" {
  var reports = ""
  for seed in 0..500 { reports.add(compare_with_model(invented.repeats(u64(seed)))) }
  for words in ["too long", "changed", "both", "already", "another card", "unanswered"] {
    expect reports.contains(words)
  }

  for label in ["2 (card)", "35 (track)", "43 (shop)"] {
    expect reports.contains("differs: field {label} isn't what request")
  }

  for label in ["2 (card)", "4 (amount)", "43 (shop)"] {
    expect reports.contains("differs: field {label} isn't what reply")
  }
}

test "invented traffic meets every rule of the model" {
  var reports = ""
  for seed in 0..1000 { reports.add(compare_with_model(invented.traffic(u64(seed)))) }
  lines = reports.lines()
  for words in [
    "too long", "too short", "leading zero", "a character", "nowhere to go", "dropped",
  ] {
    expect lines.any(line => line.starts_with("request") and line.contains(words))
    expect lines.any(line => line.starts_with("reply") and line.contains(words))
  }

  for words in ["is too long", "is too short", "has a character", "is an amount", "isn't what"] {
    expect reports.contains("(signed fee) {words}")
  }

  for words in [
    "held", "changed", "none of", "no request", "both", "already", "another card", "unanswered",
  ] {
    expect reports.contains(words)
  }
}

test "invented code tables meet every rule of the model" {
  var reports = ""
  for seed in 0..500 {
    reports.add(compare_with_model(invented.traffic(u64(seed), has_codes: true)))
  }

  lines = reports.lines()
  for words in ["has the code", "has a code that"] {
    expect lines.any(line => line.starts_with("request") and line.contains(words))
    expect lines.any(line => line.starts_with("reply") and line.contains(words))
  }

  for words in ["its type has no", "changed", "both", "already"] { expect reports.contains(words) }
}

// The card number is also in the track and in a note, which the new dialect has no place for.
const sample = "0200 5020000020000008 164000001234567899 000000012500 000001"
  + "214000001234567899D2712F 0016 34303030303031323334353637383939"

test "damage to a message is listed, and never shows its card number" (at: u8, new_byte: u8?) {
  var bytes = from_hex(sample)
  index = Int(at) % bytes.size
  if new_byte is some(byte) { bytes[index] = byte } else { _ = bytes.remove(index) }
  input = concat([u16(bytes.size).be_bytes(), bytes])

  report = rehearse(Bridge(old_dialect(), new_dialect()), :counted, input, input[..]).report
  expect report.requests.written + report.requests.refused == 1
  expect report.lines.count(": refused: ") == report.requests.refused + 1
  expect report.lines.bytes.split_where(c => not c.is_digit()).all(digits => digits.size <= 4)
}

test "each kind of damage has its words" {
  lines = [
    sample,
    "02 0",
    "0200 4000000000000000 16 4000",
    "0200 4000000000000000 20 4000",
    "0200 4000000000000000 04 400A",
    "0200 0800000000000000",
    "0200 0000000000000000 00",
    "0210 0000000000000000",
    "0200 0000001000000000 00000300",
  ]
  bridge = Bridge(old_dialect(), new_dialect())
  expect rehearse(bridge, :hex, lines.join("\n"), none).report.lines == """
    request 1 (0200, card ************7899): dropped: field 61 (operator note) isn't in the other table
    request 2: refused: the line isn't pairs of hex digits
    request 3: refused: it ends inside field 2 (card number)
    request 4: refused: field 2 (card number) has an unreadable length, or one above 19
    request 5: refused: field 2 (card number) has a character that its table doesn't allow
    request 6: refused: its bitmap has field 5, which isn't in its table
    request 7: refused: it has bytes after its last field
    request 8 (0210): refused: its type belongs in the other stream
    request 9 (0200): refused: field 28 (fee) is an amount with nowhere to go

    """
  expect rehearse(bridge, :counted, "\u{0}", none).report.lines
    == "request 1: refused: the stream ends inside this message\n"
}

type SizeError = Int where -2 <= it <= 2
type Piece = request | reply | missized(SizeError) | framed_junk(List<u8>) | junk(List<u8>)

fn Piece.bytes(self) -> List<u8> {
  request = framed("0200", [(11, "01")])
  match self {
    :request => request
    :reply => framed("0210", [(11, "01")])
    :missized(error) => concat([u16(request.size - 2 + error).be_bytes(), request[2..]])
    :framed_junk(bytes) => concat([u16(bytes.size).be_bytes(), bytes])
    :junk(bytes) => bytes
  }
}

// Follows the sizes through a stream, and gives the total for the messages that the report lists
// with no type.
fn unread_total(name: Str, stream_name: Str, input: [u8], report: Str) -> List<Text> {
  var owners = List<Int>(), position = 0
  while owners.size < input.size {
    position += 1
    owners.grow_by(2 + Int(input.be16(owners.size) else 0), position)
  }

  is_unread = owners[..input.size].map(owner => report.contains("{name} {owner}: refused"))
  first = is_unread.find(true) else return []
  ["unread bytes in {stream_name}: {is_unread.count(it => it)}, first at offset {first}"]
}

test "each byte of a counted stream is in a message that was read, or in the unread total" (
  requests: List<Piece>,
  replies: List<Piece>,
) {
  both = dialect_with("11,trace,digits,2,,,,matching")
  old_input = requests.flat_map(piece => piece.bytes())
  new_input = replies.flat_map(piece => piece.bytes())
  results = rehearse(Bridge(both, both), :counted, old_input, new_input[..])
  expect results.report.totals().lines()[3..].map(line => "{line}")
    == unread_total("request", "requests", old_input, results.report.lines)
      + unread_total("reply", "replies", new_input, results.report.lines)
}

test "a hex stream has no unread total" {
  results = rehearse(Bridge(old_dialect(), new_dialect()), :hex, "02 0\n0200 40", none)
  expect results.report.totals() == "requests: 0 written, 2 refused\n"
}
