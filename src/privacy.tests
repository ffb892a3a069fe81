// Tests that the report never gives away a card number, wherever in the traffic it turns up.
import ./bridge { Bridge }
import ./codes
import ./dialect { Dialect }
import ./invented { cards }
import ./message { MessageType }
import ./model
import ./rehearsal
import ./samples { dialect_with, from_hex, message_of }
import ./stream

const old_rows = """
  2,card,card,19,ll_bcd,bcd_f,,echo
  4,amount,amount,16,,bcd,zeros,echo
  28,fee,amount,16,,bcd,zeros,
  35,track,track,37,ll_bcd,bcd_f,,
  37,reference,text,17,ll,,,matching
  43,shop,text,40,ll,,,
  60,branch,text,16,,,,echo
  61,note,binary,16,,,,
  102,account,digits,20,,bcd,zeros,
  """

const new_rows = """
  2,card,card,19,ll,,,
  4,amount,amount,32,ll,,,
  35,track,track,37,ll,,,
  37,reference,text,17,ll,,,
  43,shop,text,20,,,,
  44,score,binary,16,,hex,,
  46,surcharge,amount,16,,,,
  103,account,text,20,ll,,,
  """

data Traffic { requests: List<List<u8>>, replies: List<List<u8>> }

// Reaches every remark, and every way for a field not to fit or a reply not to match, with a card
// number in the field at fault.
fn traffic_about(ours: Str, theirs: Str) -> Traffic {
  requests: List<List<(Int, Text)>> = [
    [(2, ours), (4, ours), (35, "{ours}=27"), (37, "{ours}A"), (60, ours), (61, ours)],
    [(35, ours), (37, "{ours}B")],
    [(35, "{theirs}=27"), (37, "{ours}B")],
    [(2, ours), (28, ours)],
    [(2, ours), (43, ours + theirs)],
    [(2, ours), (43, ours)],
  ]
  replies: List<List<(Int, Text)>> = [
    [(2, theirs), (37, "{ours}A")],
    [(4, ours + theirs), (37, "{ours}A")],
    [(37, "{ours}A"), (46, ours)],
    [(37, "{ours}A"), (103, "0{ours}")],
    [(37, "{ours}A"), (103, "#{ours}")],
    [(2, ours), (4, theirs), (37, "{ours}A"), (44, ours)],
    [(2, ours), (37, "{ours}A")],
    [(35, "{ours}=27"), (37, "{ours}B")],
    [(2, ours), (37, theirs)],
    [(2, ours)],
  ]
  Traffic {
    requests: encoded(dialect_with(old_rows), 200, requests),
    replies: encoded(dialect_with(new_rows), 210, replies),
  }
}

fn encoded(
  dialect: Dialect,
  message_type: MessageType,
  messages: [List<(Int, Text)>],
) -> List<List<u8>> {
  messages.map(fields => {
    message.encode(
      dialect,
      message_of(message_type, fields.map(((number, text)) => (number, text[..]))),
    )
  })
}

fn joined(messages: [List<u8>]) -> List<u8> {
  var bytes = List<u8>()
  for one in messages { stream.append(:counted, edit bytes, one) }
  bytes
}

fn Traffic.report(self, bridge: Bridge) -> Text {
  report = rehearsal.rehearse(bridge, :counted, joined(@requests), joined(@replies)[..]).report
  expect report.requests.written + report.requests.refused == @requests.size
  expect report.has_replies and report.replies.written + report.replies.refused == @replies.size
  expect report.lines.count(": refused: ") == report.requests.refused + report.replies.refused
  report.lines
}

fn sample_bridge() -> Bridge { Bridge(dialect_with(old_rows), dialect_with(new_rows)) }

type Hidden = Int where 0 <= it <= 99_999_999_999

test "the report is the same whatever a card's hidden digits are" (ours: Hidden, theirs: Hidden) {
  traffic = traffic_about("4{ours.zero_pad(11)}7899", "5{theirs.zero_pad(11)}3219")
  expect traffic.report(sample_bridge()) == """
    request 1 (0200, card ************7899): held: field 60 (branch) isn't in the new table, and is kept for the reply
    request 1 (0200, card ************7899): dropped: field 61 (note) isn't in the other table
    request 4 (0200, card ************7899): refused: field 28 (fee) is an amount with nowhere to go
    request 5 (0200, card ************7899): refused: field 43 (shop) is too long: its length is 32, and there's room for 20
    request 6 (0200, card ************7899): refused: field 43 (shop) is too short: its length is 16, and has to be 20
    reply 1 (0210, card ************3219): refused: it matches request 1, but names another card
    reply 2 (0210): refused: field 4 (amount) is too long: its length is 32, and there's room for 16
    reply 3 (0210): refused: field 46 (surcharge) is an amount with nowhere to go
    reply 4 (0210): refused: field 103 (account) has a leading zero that the other dialect would take for padding
    reply 5 (0210): refused: field 103 (account) has a character that the other dialect doesn't allow
    reply 6 (0210, card ************7899): dropped: field 44 (score) isn't in the other table
    reply 6 (0210, card ************7899): changed: field 4 (amount) isn't what request 1 had
    reply 7 (0210, card ************7899): refused: reply 6 has already answered its request
    reply 8 (0210, card ************7899): refused: it matches both request 2 and request 3
    reply 9 (0210, card ************7899): refused: it matches no request that was written
    reply 10 (0210, card ************7899): refused: it has none of the fields that match a reply to its request
    request 2 (0200, card ************7899): unanswered: no reply was written for it
    request 3 (0200, card ************3219): unanswered: no reply was written for it

    """
}

// No number in these reports has more than four digits, and no run of hidden digits shows in
// pieces.
fn expect_no_card(report: Str) {
  expect report.bytes.split_where(c => not c.is_digit()).all(digits => digits.size <= 4)
  for line in report.lines() {
    digits = line.bytes.filter(c => c.is_digit())
    expect not cards.any(number => digits.contains(number[..12]))
  }
}

// Each byte in turn becomes a digit, a card's packed length or all ones, or is left out.
fn damaged_copies(bytes: [u8]) -> List<List<u8>> {
  var copies = List<List<u8>>()
  for at in 0..bytes.size {
    for new_bytes in ["31", "16", "ff", ""] {
      copies.push(concat([bytes[..at], from_hex(new_bytes), bytes[at + 1..]]))
    }
  }

  copies
}

test "damage to a request shows no card number, in its own lines or in a reply's" {
  var traffic = traffic_about(cards[0], cards[1])
  bridge = sample_bridge()
  index = each(0..traffic.requests.size)
  for damaged in damaged_copies(traffic.requests[index]) {
    traffic.requests[index] = damaged
    expect_no_card(traffic.report(bridge))
  }
}

test "damage to a reply shows no card number" {
  var traffic = traffic_about(cards[0], cards[1])
  bridge = sample_bridge()
  index = each(0..traffic.replies.size)
  for damaged in damaged_copies(traffic.replies[index]) {
    traffic.replies[index] = damaged
    expect_no_card(traffic.report(bridge))
  }
}

test "traffic that's read with the wrong tables shows no card number" (seed: u64, other_seed: u64) {
  written = invented.traffic(seed)
  wrong = invented.traffic(other_seed)

  // With the right header, reading gets as far as the fields.
  old_table = model.Table { ..written.old_table, rows: wrong.old_table.rows }
  new_table = model.Table { ..written.new_table, rows: wrong.new_table.rows }
  traffic = Traffic {
    requests: written.requests.map(request => from_hex(written.old_table.line(request).trim())),
    replies: written.replies.map(reply => from_hex(written.new_table.line(reply).trim())),
  }

  bridge = Bridge(dialect.parse(invented.csv(old_table)), dialect.parse(invented.csv(new_table)))
  expect_no_card(traffic.report(bridge))
}

// The refusal of a request with this in a coded field, which is padded with spaces to 16.
fn refusal_of_code(code: Str) -> Text {
  both = dialect_with("60,branch,text,16,,,spaces,")
  bridge = Bridge(both, both, codes.parse("name,old,new,way\nbranch,known,other,", both, both))
  content = code + " ".repeat(16 - code.size)
  traffic = Traffic { requests: encoded(both, 200, [[(60, content)]]), replies: [] }
  traffic.report(bridge).trim_prefix("request 1 (0200): refused: field 60 (branch) ").trim_end()
}

test "a code is shown, without its padding, if it's one to six letters or digits" {
  code = each("7", "007", "KNOWN", "az09AZ")
  expect refusal_of_code(code) == "has the code {code}, which has no translation"
}

test "no other code is shown, and so no card number" {
  code = each("", " A", "A B", "A-1", "é", "A\n", "1234567", "4000001234567899")
  expect refusal_of_code(code) == "has a code that has no translation"
}

test "the lines for copies and replies that differ show no value" (ours: Hidden, theirs: Hidden) {
  (card, other) = ("4{ours.zero_pad(11)}7899", "5{theirs.zero_pad(11)}3219")
  requests: List<List<(Int, Text)>> = [card, other].map(number => {
    [(2, card), (35, "{card}={number}"), (37, "A"), (43, "{number}SAFI"), (102, "0000{number}")]
  })

  replies: List<List<(Int, Text)>> = [card, other].map(number => [(4, number), (37, "A")])
  traffic = Traffic {
    requests: encoded(dialect_with(old_rows), 201, requests),
    replies: encoded(dialect_with(new_rows), 210, replies),
  }

  expect traffic.report(sample_bridge()) == """
    request 2 (0201, card ************7899): differs: field 35 (track) isn't what request 1 had
    request 2 (0201, card ************7899): differs: field 43 (shop) isn't what request 1 had
    request 2 (0201, card ************7899): differs: field 102 (account) isn't what request 1 had
    reply 2 (0210): differs: field 4 (amount) isn't what reply 1 had

    """
}
