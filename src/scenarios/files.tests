// Tests options and files that can't be used, and saving the folder when the disk fails.
import server/scenarios { check_all_or_nothing, read_file, run_command, write_file }
import ../main { Outcome, Setup, expect_run }
import ./example { example }

const first_run = Setup { ..example, replies: none }

test "input that can't be used stops the run, and nothing is written" with scenarios {
  first_run.with_files(() => {
    tables = "--old old.csv --new new.csv"
    expect_run("{tables} --requests x --out out", Outcome {
      exit_code: 2,
      error: "x: no such file or folder",
    })

    expect run_command(tables).exit_code == 2

    write_file("new.csv", example.new_table.replace("amount,amount", "amount,digits"))
    error = "old.csv: field 4 (amount) is of another kind in the new table"
    expect_run(first_run.command(), Outcome { exit_code: 2, error })

    write_file("new.csv", "4000001234567899\n")
    expect_run(first_run.command(), Outcome {
      exit_code: 2,
      error: "new.csv: there's no column named field",
    })

    expect read_file("out/report.txt") is none
  })
}

test "a second file of traffic is refused, and doesn't take the first one's place" with scenarios {
  option = each("--requests", "--replies")
  example.with_files(() => {
    write_file("more.hex", "")
    error = "{option} was given twice (see --help)"
    expect_run("{example.command()} {option} more.hex", Outcome { exit_code: 2, error })
  })
}

test "an existing folder is left alone" with scenarios {
  out = each("out", "./out/")
  first_run.with_files(() => {
    write_file("out/report.txt", "earlier")
    expect_run(first_run.command(out), Outcome { exit_code: 3, error: "{out}: it already exists" })
  })
}

test "a stream that's too large to save isn't taken for the input" with scenarios {
  first_run.with_files(() => {
    scenarios.main_host().edit_disk((edit disk) => { disk.max_file_size = 100 })
    error = "out: requests.hex: it's too large"
    expect_run(first_run.command(), Outcome { exit_code: 3, error })
  })
}

type DiskTrouble = failing_change(Int) | room_for(Int) | file_limit(Int) | blocked | exists

// Unless the save gets past the trouble, its one line of error begins with the folder as given.
test "every error in saving names the output folder" with scenarios {
  trouble = each(
    DiskTrouble.failing_change(each(0..20)),
    :room_for(each(0, 1000, 1500)),
    :file_limit(0),
    :blocked,
    :exists,
  )
  example.with_files(() => {
    write_file("runs/log", "")
    scenarios.main_host().edit_disk((edit disk) => match trouble {
      :failing_change(count) => disk.failing_changes = [count]
      :room_for(size) => disk.free_bytes = size
      :file_limit(size) => disk.max_file_size = size
      :blocked => disk.files["runs/.partial-tree-of-monday"] = []
      :exists => disk.files["runs/monday"] = []
    })

    result = run_command(example.command(out: "runs/monday"))
    if result.stderr.is_empty() {
      expect trouble is :failing_change(_) and read_file("runs/monday/report.txt") is not none
    } else {
      expect result.exit_code == 3 and result.stderr.starts_with("card-bridge: runs/monday: ")
    }
  })
}

// Each of the example's streams begins with a comment, and then the first purchase or its reply.
test "whatever fails, the folder is whole or missing" with scenarios {
  one_pair = Setup {
    ..example,
    requests: [example.requests[1]],
    replies: [(example.replies else never)[1]],
  }

  one_pair.with_files(() => check_all_or_nothing(one_pair.command()))
}
