// Tests the totals for streams with messages that can't be read.
import server/scenarios
import ../main { Outcome, Setup }
import ../samples { new_account_rows, new_track_rows, old_account_rows, old_track_rows, table_with }
import ./handwritten {
  Part, amount, counted, currency, first_card, merchant, message, response, trace,
}

fn with_hex_bitmap(rows: Str) -> Text {
  table_with(rows).replace("bitmap,binary,8,,", "bitmap,binary,8,,hex")
}

const tables = Setup {
  old_table: with_hex_bitmap(old_account_rows),
  new_table: with_hex_bitmap(new_account_rows),
  framing: :counted,
}

const sale: List<Part> = [first_card, amount(125_00)]
const dirhams = currency("504")

test "the totals say how many bytes a wrong size has hidden, and where" with scenarios {
  requests = [1, 2, 3, 4, 5].map(n => {
    request = message("0200", sale + [trace(n), dirhams], :hex_bitmap)
    counted(request, size_error: if n == 3 { 1 } else { 0 })
  })

  Setup { ..tables, requests }.expect_outcome(Outcome {
    exit_code: 1,
    lines: """
      request 3: refused: it has bytes after its last field
      request 4: refused: the stream ends inside this message
      """,
    totals: """
      requests: 2 written, 2 refused
      unread bytes in requests: 183, first at offset 122
      """,
  })
}

test "a refused message that was read isn't unread, and the totals have one order" with scenarios {
  requests = [
    counted(message("0200", sale + [trace(1), dirhams], :hex_bitmap)),
    counted(message("0200", sale + [trace(2), merchant("X".repeat(26)), dirhams], :hex_bitmap)),
    counted(message("0201", sale + [trace(1), merchant("CAFE"), dirhams], :hex_bitmap)),
    counted(message("0200", sale + [trace(3), currency("5X4")], :hex_bitmap)),
    counted(message("0200", sale + [trace(4), dirhams], :hex_bitmap)),
  ]
  replies = [
    counted(message("0210", [trace(1), response("00")], :hex_bitmap)),
    counted(message("0210", [trace(1), response("51")], :hex_bitmap)),
    counted(message("0210", [trace(4), response("00")], :hex_bitmap)),
    "00",
  ]
  Setup { ..tables, requests, replies }.expect_outcome(Outcome {
    exit_code: 1,
    lines: """
      request 2 (0200, card ************7899): refused: field 43 (merchant name) is too long: its length is 26, and there's room for 25
      request 3 (0201, card ************7899): differs: field 43 (merchant name) isn't what request 1 had
      request 4: refused: field 49 (currency) has a character that its table doesn't allow
      reply 2 (0210): differs: field 39 (response code) isn't what reply 1 had
      reply 4: refused: the stream ends inside this message
      """,
    totals: """
      requests: 3 written, 2 refused
      replies: 3 written, 1 refused
      unanswered requests: 0
      differing repeats: 1
      differing replies: 1
      unread bytes in requests: 61, first at offset 217
      unread bytes in replies: 1, first at offset 90
      """,
  })
}

test "an empty message and a stub are unread, but one in the wrong stream isn't" with scenarios {
  setup = Setup {
    old_table: with_hex_bitmap(old_track_rows),
    new_table: with_hex_bitmap(new_track_rows),
    framing: :counted,
    requests: [
      counted(message("0200", sale + [trace(1)], :hex_bitmap)),
      counted(message("0210", [trace(1), response("00")], :hex_bitmap)),
      counted(""),
      counted(message("0200", sale + [trace(2)], :hex_bitmap)),
      "00",
    ],
  }

  setup.expect_outcome(Outcome {
    exit_code: 1,
    lines: """
      request 2 (0210): refused: its type belongs in the other stream
      request 3: refused: it ends inside field 0 (type)
      request 5: refused: the stream ends inside this message
      """,
    totals: """
      requests: 2 written, 3 refused
      unread bytes in requests: 3, first at offset 88
      """,
  })
}

test "a hex stream numbers its lines however they end, and has no unread bytes" with scenarios {
  (first, second) = (message("0200", sale + [trace(1)]), message("0200", sale + [trace(2)]))
  setup = Setup {
    old_table: table_with(old_track_rows),
    new_table: table_with(new_track_rows),
    requests: ["# Monday\r{first} # purchase\r303 # odd\r\n30323030 50 # cut short\r{second}"],
  }

  setup.expect_outcome(Outcome {
    exit_code: 1,
    lines: """
      request 3: refused: the line isn't pairs of hex digits
      request 4: refused: it ends inside field 1 (bitmap)
      """,
    totals: "requests: 2 written, 2 refused",
  })
}
