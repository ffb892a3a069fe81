// Runs the real main on a simulated machine, and checks how it ends. The tests that do so are in
// scenarios/, with a file for each subject.
import server/scenarios { CommandResult, read_file, run_command, write_file }
import ./packing
import ./samples { new_account_rows, new_table, old_account_rows, old_table, table_with }

// The files that a rehearsal is given. Each item of a stream is a line of hex.
pub data Setup {
  old_table: Text,
  new_table: Text,
  code_table: Text? = none,
  requests: List<Text> = [],
  replies: List<Text>? = none,
}

// How a run ends. The report is its `lines` and then its `totals`, which are also printed. A stream
// is only compared if it's given. A run that stops with an `error` saves nothing.
pub data Outcome {
  exit_code: u8,
  error: Text? = none,
  lines: Text = "",
  totals: Text = "",
  requests: List<Text>? = none,
  replies: List<Text>? = none,
}

pub fn Setup.expect_outcome(self, expected: Outcome) {
  @with_files(() => expect_run(@command(), expected))
}

// For a test that changes the machine or the options before it runs the command.
pub fn Setup.with_files(self, scene: fn()) {
  scenarios.run(main, autostart: false, () => {
    write_file("old.csv", @old_table)
    write_file("new.csv", @new_table)
    if @code_table is some(text) { write_file("codes.csv", text) }
    write_file("requests.hex", file_of(@requests))
    if @replies is some(messages) { write_file("replies.hex", file_of(messages)) }
    scene()
  })
}

pub fn Setup.command(self, out: Str = "out") -> Text {
  var options = "--old old.csv --new new.csv --framing hex --requests requests.hex"
  if @code_table is not none { options.add(" --codes codes.csv") }
  if @replies is not none { options.add(" --replies replies.hex") }
  "{options} --out {out}"
}

pub fn expect_run(options: Str, expected: Outcome) {
  earlier_report = read_file("out/report.txt")
  totals = file_of(expected.totals.lines())
  stderr = if expected.error is some(error) { "card-bridge: {error}\n" } else { "" }
  expect run_command(options)
    == CommandResult { exit_code: expected.exit_code, stdout: totals, stderr }
  if expected.error is not none {
    expect read_file("out/report.txt") == earlier_report
    return
  }

  expect read_file("out/report.txt") == file_of(expected.lines.lines()) + totals
  for (name, stream) in [("requests", expected.requests), ("replies", expected.replies)] {
    if stream is some(messages) { expect read_file("out/{name}.hex") == file_of(messages) }
  }
}

fn file_of<T: Shown>(lines: [T]) -> Text { lines.map(text => "{text}\n").join("") }

const tables = "--old old.csv --new new.csv"
const inputs = "{tables} --requests requests.hex --framing hex"
const command = "{inputs} --out out"

fn with_example(scene: fn()) {
  scenarios.run(main, autostart: false, () => {
    write_file("old.csv", old_table)
    write_file("new.csv", new_table)
    write_file("requests.hex", "")
    write_file("replies.hex", "")
    scene()
  })
}

fn hex_lines(messages: [Str]) -> Text {
  messages.map(text => "{packing.pack(:hex, text).utf8_lossy()}\n").join("")
}

const first_card = "164000001234567899"

// A message with a plain type and plain fields, and a bitmap that's given in hex.
fn line(message_type: Str, bitmap: Str, fields: Str) -> Text {
  hex_lines([message_type]).trim() + bitmap + hex_lines([fields])
}

const amount = "000000012500"

// Runs the scene with two tables whose account is padded digits in the old, and text in the new.
fn with_accounts(scene: fn()) {
  with_example(() => {
    write_file("old.csv", table_with(old_account_rows))
    write_file("new.csv", table_with(new_account_rows))
    scene()
  })
}

// A purchase of 125.00 dirhams with the first card.
fn in_dirhams(message_type: Str, trace: Str) -> Text {
  line(message_type, "5020000000008000", "{first_card}{amount}{trace}504")
}

// Rehearses with the account tables, and checks the exit code, the totals and the report.
fn expect_account_report(sent: [Text], answers: [Text]?, exit_code: u8, lines: Str, totals: Str) {
  write_file("requests.hex", sent.join(""))
  write_file("replies.hex", answers?.join("") else "")
  expect run_command(if answers is none { command } else { "{command} --replies replies.hex" })
    == CommandResult { exit_code, stdout: "{totals}\n" }
  expect read_file("out/report.txt") == "{lines}{totals}\n"
}

fn at_the_cafe(message_type: Str, mac: Str, account: Str, sum: Str = amount) -> Text {
  fields = "{first_card}{sum}00000110CAFE ATLAS504{mac}{account.pad_end(10)}"
  line(message_type, "D0200000002080010000000004000000", fields)
}

test "a copy that differs in more than its MAC is listed, even with no replies" with scenarios {
  sent = [
    at_the_cafe("0200", "MACMAC01", "111"),
    at_the_cafe("0201", "MACMAC01", "222"),
    at_the_cafe("0201", "MACMAC02", "111"),
    in_dirhams("0201", "000001"),
    line("0201", "5020000000008000", "{first_card}000000099000000001504"),
  ]
  lines = """
    request 2 (0201, card ************7899): differs: field 102 (account) isn't what request 1 had
    request 4 (0201, card ************7899): differs: field 43 (merchant name) isn't what request 1 had
    request 4 (0201, card ************7899): differs: field 102 (account) isn't what request 1 had

    """
  totals = "requests: 5 written, 0 refused\ndiffering repeats: 2"
  with_accounts(() => expect_account_report(sent, none, 0, lines, totals))
}

test "a copy is compared with its own original, and needs a matching field" with scenarios {
  for_another_sum = at_the_cafe("0201", "MACMAC01", "111", sum: "000000099000")
  sent = [
    at_the_cafe("0200", "MACMAC01", "222"),
    for_another_sum,
    for_another_sum,
    line("0201", "5020000000208000", "{first_card}00000009900000000110CAFE ATLAS504"),
    line("0200", "0000000000200000", "04SAFI"),
    line("0201", "0000000000200000", "03FES"),
  ]
  lines = """
    request 4 (0201, card ************7899): differs: field 102 (account) isn't what request 2 had

    """
  totals = "requests: 6 written, 0 refused\ndiffering repeats: 1"
  with_accounts(() => expect_account_report(sent, none, 0, lines, totals))
}

test "replies to copies are compared as the old system gets them, but for a MAC" with scenarios {
  traces = ["000001", "000002", "000003"]
  sent = traces.flat_map(trace => [in_dirhams("0200", trace), in_dirhams("0201", trace)])
  answers = [
    line("0210", "0020000006000000", "000001A1    00"),
    line("0210", "0020000002000000", "00000151"),
    line("0210", "0020000006000000", "000002A2    00"),
    line("0210", "0020000006000000", "000002B2    00"),
    line("0210", "1020000006100001", "0000{amount}000003A3    00010MACMAC01"),
    line("0210", "0020000006100001", "000003A3    00020MACMAC02"),
  ]
  lines = """
    reply 2 (0210): differs: field 38 (approval code) isn't what reply 1 had
    reply 2 (0210): differs: field 39 (response code) isn't what reply 1 had
    reply 4 (0210): differs: field 38 (approval code) isn't what reply 3 had
    reply 5 (0210): dropped: field 44 (risk score) isn't in the other table
    reply 6 (0210): dropped: field 44 (risk score) isn't in the other table

    """
  totals = """
    requests: 6 written, 0 refused
    replies: 6 written, 0 refused
    unanswered requests: 0
    differing replies: 2
    """
  with_accounts(() => expect_account_report(sent, answers[..], 0, lines, totals))
}

fn counted(message: Str) -> List<u8> { concat([u16(message.size).be_bytes(), message]) }

const counted_command = "{tables} --requests requests.bin --out out"
const counted_start = "02005020000000008000{first_card}{amount}"

// Runs the scene with the account tables, but with their bitmaps in hex.
fn with_hex_bitmaps(scene: fn()) {
  with_example(() => {
    for (file, rows) in [("old.csv", old_account_rows), ("new.csv", new_account_rows)] {
      write_file(file, table_with(rows).replace("bitmap,binary,8,,", "bitmap,binary,8,,hex"))
    }

    scene()
  })
}

test "the totals say how many bytes a wrong size has hidden, and where" with scenarios {
  var sent = [1, 2, 3, 4, 5].map(trace => counted("{counted_start}00000{trace}504"))
  sent[2][1] += 1
  totals = "requests: 2 written, 2 refused\nunread bytes in requests: 183, first at offset 122\n"
  with_hex_bitmaps(() => {
    write_file("requests.bin", sent.join(""))
    expect run_command(counted_command) == CommandResult { exit_code: 1, stdout: totals }
    expect read_file("out/report.txt") == """
      request 3: refused: it has bytes after its last field
      request 4: refused: the stream ends inside this message
      {totals}
      """
  })
}

test "a refused message that was read isn't unread, and the totals have one order" with scenarios {
  sent: List<Text> = [
    "{counted_start}000001504",
    "02005020000000208000{first_card}{amount}00000226{"X".repeat(26)}504",
    "02015020000000208000{first_card}{amount}00000104CAFE504",
    "{counted_start}0000035X4",
    "{counted_start}000004504",
  ]
  answers = ["00000100", "00000151", "00000400"].map(end => counted("02100020000002000000{end}"))
  totals = """
    requests: 3 written, 2 refused
    replies: 3 written, 1 refused
    unanswered requests: 0
    differing repeats: 1
    differing replies: 1
    unread bytes in requests: 61, first at offset 217
    unread bytes in replies: 1, first at offset 90

    """
  with_hex_bitmaps(() => {
    write_file("requests.bin", sent.flat_map(message => counted(message)))
    write_file("replies.bin", concat([answers.join(""), "\u{0}"]))
    expect run_command("{counted_command} --replies replies.bin")
      == CommandResult { exit_code: 1, stdout: totals }
    expect read_file("out/report.txt") == """
      request 2 (0200, card ************7899): refused: field 43 (merchant name) is too long: its length is 26, and there's room for 25
      request 3 (0201, card ************7899): differs: field 43 (merchant name) isn't what request 1 had
      request 4: refused: field 49 (currency) has a character that its table doesn't allow
      reply 2 (0210): differs: field 39 (response code) isn't what reply 1 had
      reply 4: refused: the stream ends inside this message
      {totals}
      """
  })
}
