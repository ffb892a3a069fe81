// The command: it reads the tables and the traffic, and saves the results in a new folder.
import cli
import error
import file_trees
import io
import system
import ./bridge { Bridge }
import ./clash { Clash }
import ./codes { Codes }
import ./dialect { Dialect }
import ./rehearsal { Rehearsal }
import ./stream { Framing }

// Translates card requests into a new dialect, and their replies back into the old one.
data Options {
  old_table: cli.File,          // the old dialect's table
  new_table: cli.File,          // the new dialect's table
  code_table: cli.File?,        // the table that translates message types and codes
  requests: cli.File,           // the requests, in the old dialect
  replies: cli.File?,           // their replies, in the new dialect
  out: cli.File,                // the folder to create for the streams and the report
  framing: Framing = :counted,  // a two-byte size before each message, or a line of hex for each
}

Options is cli.Cli {
  old_table as "--old TABLE",
  new_table as "--new TABLE",
  code_table as "--codes TABLE",
  out as "--out FOLDER",
  framing as "--framing"
}

// Each case holds the message for the user.
type Failure = bad_input(Text) | not_saved(Text)

fn read_table(file: cli.File) -> Text {
  io.read_text(file.path()) catch e { fail Failure.bad_input(e.unquoted()) }
}

fn read_dialect(file: cli.File) -> Dialect {
  text = read_table(file)
  dialect.parse(text) catch e { fail Failure.bad_input("{file.text()}: {e}") }
}

fn read_codes(given: cli.File?, old_dialect: Dialect, new_dialect: Dialect) -> Codes {
  file = given else return Codes {}
  text = read_table(file)
  codes.parse(text, old_dialect, new_dialect) catch e {
    fail Failure.bad_input("{file.text()}: {e}")
  }
}

// Of several errors in the tables, the first in this order is reported.
fn read_bridge(options: Options) -> Bridge {
  old_dialect = read_dialect(options.old_table)
  new_dialect = read_dialect(options.new_table)
  {
    clash.check_names(old_dialect, new_dialect)
    translations = read_codes(options.code_table, old_dialect, new_dialect)
    clash.check_kinds_and_roles(old_dialect, new_dialect)
    Bridge(old_dialect, new_dialect, translations)
  } catch Clash(e) {
    fail Failure.bad_input("{options.old_table.text()}: {e}")
  }
}

fn read_stream(file: cli.File) -> List<u8> {
  io.reader(file.path()).read_all() catch e { fail Failure.bad_input(e.unquoted()) }
}

// The folder appears whole or not at all, so the report is always about the streams beside it. The
// streams hold card numbers in full, so the files are private.
fn save(folder: cli.File, framing: Framing, results: Rehearsal) {
  options = system.TreeOptions { max_total_bytes: Size.largest(), mode: 0o600 }
  file_trees.save_tree_with(folder.path(), options, (edit tree) => {
    tree.add_file("requests.{framing.extension}", add => add(results.requests))
    if results.replies is some(replies) {
      tree.add_file("replies.{framing.extension}", add => add(replies))
    }

    tree.add_file("report.txt", add => {
      add(results.report.lines)
      add(results.report.totals())
    })
  }) catch e {
    fail Failure.not_saved("{folder.text()}: {describe_trouble(folder.text(), e)}")
  }
}

// An error begins with its subject, which is left out if it's the folder, by its path or its name.
fn describe_trouble(folder: Str, e: error.Error) -> Text {
  name = folder.split('/').filter(part => not part.is_empty()).last()
  message = e.operator_message()
  if e.subject == folder or name == e.subject {
    message.trim_prefix("{e.subject}: ")
  } else {
    message
  }
}

fn run(options: Options) -> Rehearsal {
  bridge = read_bridge(options)
  requests = read_stream(options.requests)
  replies = options.replies.map(file => read_stream(file))
  results = rehearsal.rehearse(bridge, options.framing, requests, replies)
  save(options.out, options.framing, results)
  results
}

fn report_error(exit_code: u8, message: Str) -> u8 {
  io.report(exit_code, "card-bridge: {system.unquoted_line(message)}")
}

fn main() -> u8 {
  options = cli.read<Options>("card-bridge", reject_repeats: true) catch e { return cli.report(e) }
  results = run(options) catch failure {
    return match failure {
      :bad_input(message) => report_error(2, message)
      :not_saved(message) => report_error(3, message)
    }
  }

  Console.print(results.report.totals().trim_end())
  if results.report.all_went_well() { 0 } else { 1 }
}
