// Runs the real main on a simulated machine, and checks how it ends. The tests that do so are in
// scenarios/, with a file for each subject.
import server/scenarios { CommandResult, read_file, run_command, write_file }
import ./samples { from_hex }

// The files that a rehearsal is given. A stream is given in hex: each item is a line, or else a
// piece of a counted stream.
pub data Setup {
  old_table: Text,
  new_table: Text,
  code_table: Text? = none,
  framing: Framing = :hex,
  requests: List<Text> = [],
  replies: List<Text>? = none,
}

// How a run ends. The report is its `lines` and then its `totals`, which are also printed. A stream
// of hex lines is compared if it's given. A run that stops with an `error` saves nothing.
pub data Outcome {
  exit_code: u8,
  error: Text? = none,
  lines: Text = "",
  totals: Text = "",
  requests: List<Text>? = none,
  replies: List<Text>? = none,
}

pub fn Setup.expect_outcome(self, expected: Outcome) {
  @with_files(() => expect_run(@command(), expected))
}

// For a test that changes the machine or the options before it runs the command.
pub fn Setup.with_files(self, scene: fn()) {
  scenarios.run(main, autostart: false, () => {
    write_file("old.csv", @old_table)
    write_file("new.csv", @new_table)
    if @code_table is some(text) { write_file("codes.csv", text) }
    @write_stream("requests", @requests)
    if @replies is some(items) { @write_stream("replies", items) }
    scene()
  })
}

fn Setup.write_stream(self, name: Str, items: [Text]) {
  match @framing {
    :hex => write_file(name, file_of(items))
    :counted => write_file(name, from_hex(items.join("")))
  }
}

// A counted stream is the default, so it gets no option.
pub fn Setup.command(self, out: Str = "out") -> Text {
  var options = "--old old.csv --new new.csv --requests requests"
  if @framing is :hex { options.add(" --framing hex") }
  if @code_table is not none { options.add(" --codes codes.csv") }
  if @replies is not none { options.add(" --replies replies") }
  "{options} --out {out}"
}

pub fn expect_run(options: Str, expected: Outcome) {
  earlier_report = read_file("out/report.txt")
  totals = file_of(expected.totals.lines())
  stderr = if expected.error is some(error) { "card-bridge: {error}\n" } else { "" }
  expect run_command(options)
    == CommandResult { exit_code: expected.exit_code, stdout: totals, stderr }
  if expected.error is not none {
    expect read_file("out/report.txt") == earlier_report
    return
  }

  expect read_file("out/report.txt") == file_of(expected.lines.lines()) + totals
  for (name, stream) in [("requests", expected.requests), ("replies", expected.replies)] {
    if stream is some(messages) { expect read_file("out/{name}.hex") == file_of(messages) }
  }
}

fn file_of<T: Shown>(lines: [T]) -> Text { lines.map(text => "{text}\n").join("") }
