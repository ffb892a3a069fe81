// Tests the example that README.md begins with.
import server/scenarios { read_file, run_command, write_file }
import ../main { Outcome, Setup }
import ../samples
import ./handwritten { Part, amount, first_card, message, packed, plain, prefixed, response }

fn lines_of(file: [u8]) -> List<Text> { file.utf8_lossy().lines().map(line => "{line}") }

const example_requests: [u8] = embed "../../example/requests.hex"
const example_replies: [u8] = embed "../../example/replies.hex"

pub const example = Setup {
  old_table: samples.old_table.utf8_lossy(),
  new_table: samples.new_table.utf8_lossy(),
  requests: lines_of(example_requests),
  replies: lines_of(example_replies),
}

test "translates the example's requests" with scenarios {
  shared: List<Part> = [
    plain(3, "000000"),
    plain(7, "0107093000"),
    plain(41, "CASA01          "),
    plain(49, "504"),
  ]
  written: List<(Text, List<Part>)> = [
    (
      "0200",
      [first_card, amount(125_00, 16), plain(11, "000000000001"), prefixed(103, "00780001")],
    ),
    ("0200", [prefixed(2, "5100001111222233"), amount(50_00, 16), plain(11, "000000000003")]),
    ("0200", [prefixed(2, "5100004444555566"), amount(99_00, 16), plain(11, "000000000003")]),
    ("0100", [prefixed(2, "4000005555666677"), amount(900_00, 16), plain(11, "000000000004")]),
  ]
  Setup { ..example, replies: none }.expect_outcome(Outcome {
    exit_code: 1,
    lines: request_lines,
    totals: "requests: 4 written, 1 refused",
    requests: written.map(((sent_as, parts)) => message(sent_as, parts + shared, :hex_bitmap)),
  })
}

const request_lines = """
  request 2 (0200, card ************7899): held: field 60 (branch data) isn't in the new table, and is kept for the reply
  request 4 (0200, card ************3219): refused: field 43 (merchant name) is too long: its length is 31, and there's room for 25
  request 10 (0100, card ************6677): dropped: field 61 (operator note) isn't in the other table
  """

test "translates the example's replies, and lists what didn't cross" with scenarios {
  shared: List<Part> = [
    packed(3, "000000"),
    packed(7, "0107093000"),
    plain(41, "CASA01  "),
    packed(49, "0504"),
  ]
  approval: List<Part> = [
    packed(2, "16 4000001234567899"),
    packed(4, "000000012500"),
    packed(11, "000001"),
    plain(38, "A00017"),
    response("00"),
    packed(60, "0005 4147303432"),
  ]
  partial_approval: List<Part> = [
    packed(2, "16 4000005555666677"),
    packed(4, "000000060000"),
    packed(11, "000004"),
    response("10"),
  ]
  example.expect_outcome(Outcome {
    exit_code: 1,
    lines: """
      {request_lines}
      reply 4 (0210): refused: it matches both request 6 and request 8
      reply 6 (0110): dropped: field 44 (risk score) isn't in the other table
      reply 6 (0110): changed: field 4 (amount) isn't what request 10 had
      reply 8 (0210): refused: it matches no request that was written
      request 6 (0200, card ************2233): unanswered: no reply was written for it
      request 8 (0200, card ************5566): unanswered: no reply was written for it
      """,
    totals: """
      requests: 4 written, 1 refused
      replies: 2 written, 2 refused
      unanswered requests: 2
      """,
    replies: [
      message("0210", approval + shared, :packed_type),
      message("0110", partial_approval + shared, :packed_type),
    ],
  })
}

test "a code table with no rows changes nothing" with scenarios {
  example.with_files(() => {
    write_file("codes.csv", "name,old,new,way\n")
    expect run_command("{example.command(out: "coded")} --codes codes.csv")
      == run_command(example.command())
    for name in ["requests.hex", "replies.hex", "report.txt"] {
      expect read_file("coded/{name}") == read_file("out/{name}")
    }
  })
}
