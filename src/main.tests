// These tests run the real main on a simulated machine.
import server/scenarios { CommandResult, check_all_or_nothing, read_file, run_command, write_file }
import ./packing
import ./samples { new_table, old_table }

const requests: [u8] = embed "../example/requests.hex"
const tables = "--old old.csv --new new.csv"
const command = "{tables} --requests requests.hex --framing hex --out out"

fn with_example(scene: fn()) {
  scenarios.run(main, autostart: false, () => {
    write_file("old.csv", old_table)
    write_file("new.csv", new_table)
    write_file("requests.hex", requests)
    scene()
  })
}

fn hex_lines(messages: [Str]) -> Text {
  messages.map(text => "{packing.pack(:hex, text).utf8_lossy()}\n").join("")
}

fn failure(exit_code: u8, message: Str) -> CommandResult {
  CommandResult { exit_code, stderr: "card-bridge: {message}\n" }
}

test "translates the example's requests" with scenarios {
  with_example(() => {
    expect run_command(command)
      == CommandResult { exit_code: 1, stdout: "requests: 4 written, 1 refused\n" }
    expect read_file("out/requests.hex") == hex_lines([
      "0200F2200000008080000000000002000000"
        + "164000001234567899"
        + "000000"
        + "0000000000012500"
        + "0107093000"
        + "000000000001"
        + "CASA01          "
        + "504"
        + "0800780001",
      "02007220000000808000"
        + "165100001111222233"
        + "000000"
        + "0000000000005000"
        + "0107093000"
        + "000000000003"
        + "CASA01          "
        + "504",
      "02007220000000808000"
        + "165100004444555566"
        + "000000"
        + "0000000000009900"
        + "0107093000"
        + "000000000003"
        + "CASA01          "
        + "504",
      "01007220000000808000"
        + "164000005555666677"
        + "000000"
        + "0000000000090000"
        + "0107093000"
        + "000000000004"
        + "CASA01          "
        + "504",
    ])
  })
}

test "input that can't be used stops the run, and nothing is written" with scenarios {
  with_example(() => {
    expect run_command("{tables} --requests x --out out") == failure(2, "x: no such file or folder")
    expect run_command(tables).exit_code == 2

    write_file("new.csv", new_table.replace("amount,amount", "amount,digits"))
    expect run_command(command)
      == failure(2, "old.csv: field 4 (amount) is of another kind in the new table")

    write_file("new.csv", "4000001234567899\n")
    expect run_command(command) == failure(2, "new.csv: there's no column named field")
    expect read_file("out/report.txt") is none
  })
}

test "an existing folder is left alone" with scenarios {
  with_example(() => {
    write_file("out/report.txt", "earlier")
    expect run_command(command) == failure(3, "out: it already exists")
    expect read_file("out/report.txt") == "earlier"
  })
}

test "whatever fails, the folder is whole or missing" with scenarios {
  with_example(() => {
    write_file("requests.hex", requests.utf8_lossy().lines()[1])
    check_all_or_nothing(command)
  })
}
