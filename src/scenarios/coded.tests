// Tests rehearsals with a code table.
import server/scenarios
import ../main { Outcome, Setup, expect_run }
import ../samples { codes_with, table_with }
import ./handwritten {
  amount, currency, first_card, message, packed, plain, prefixed, response, second_card, terminal,
  trace,
}

const old_rows = """
  2,card number,card,19,ll,,,echo
  3,processing code,digits,6,,,,echo
  4,amount,amount,12,,,zeros,echo
  11,trace number,digits,6,,,,matching
  39,response code,text,2,,,,
  41,terminal,text,8,,,spaces,matching
  49,currency,digits,3,,,,echo
  """

const new_rows = """
  2,card number,card,19,ll,,,
  3,processing code,digits,6,,,,
  4,amount,amount,12,,,zeros,
  11,trace number,digits,6,,,,
  39,response code,digits,3,,bcd,,
  41,terminal,text,8,,,spaces,
  49,currency,text,3,,,,
  """

const tables = Setup { old_table: table_with(old_rows), new_table: table_with(new_rows) }

const purchase_codes = """
  type,0200,1200,
  response code,00,000,
  response code,51,116,
  response code,96,909,
  response code,96,911,replies
  currency,504,MAD,
  """

const price = amount(125_00)

test "a purchase and its reply get each system's type, response code and currency" with scenarios {
  requests = [1, 2, 3].map(n => message("0200", [first_card, price, trace(n), currency("504")]))
  replies = [
    message("1210", [trace(1), packed(39, "0000"), currency("MAD")]),
    message("1210", [trace(2), packed(39, "0116")]),
    message("1210", [trace(3), packed(39, "0911")]),
  ]
  code_table = codes_with(purchase_codes)
  Setup { ..tables, code_table, requests, replies }.expect_outcome(Outcome {
    exit_code: 0,
    totals: """
      requests: 3 written, 0 refused
      replies: 3 written, 0 refused
      unanswered requests: 0
      """,
    requests: [1, 2, 3].map(n => message("1200", [first_card, price, trace(n), currency("MAD")])),
    replies: [
      message("0210", [first_card, price, trace(1), response("00"), currency("504")]),
      message("0210", [first_card, price, trace(2), response("51"), currency("504")]),
      message("0210", [first_card, price, trace(3), response("96"), currency("504")]),
    ],
  })
}

test "a type or a code with no row for its direction is refused" with scenarios {
  code_table = codes_with("{purchase_codes}\ntype,0220,1220,\nresponse code,05,100,replies")
  requests = [
    message("0100", [first_card, price, trace(1)]),
    message("0200", [first_card, price, trace(2), currency("978")]),
    message("0220", [first_card, price, trace(3), response("05")]),
    message("0220", [first_card, price, trace(4), response("96")]),
    message("0200", [first_card, price, trace(5)]),
    message("0200", [first_card, price, trace(6)]),
  ]
  replies = [
    message("1230", [trace(4), packed(39, "0000")]),
    message("1210", [trace(5), packed(39, "0118")]),
    message("0210", [trace(6), packed(39, "0000")]),
  ]
  Setup { ..tables, code_table, requests, replies }.expect_outcome(Outcome {
    exit_code: 1,
    lines: """
      request 1 (0100, card ************7899): refused: its type has no translation
      request 2 (0200, card ************7899): refused: field 49 (currency) has the code 978, which has no translation
      request 3 (0220, card ************7899): refused: field 39 (response code) has the code 05, which has no translation
      reply 2 (1210): refused: field 39 (response code) has the code 118, which has no translation
      reply 3 (0210): refused: it matches no request that was written
      request 5 (0200, card ************7899): unanswered: no reply was written for it
      request 6 (0200, card ************7899): unanswered: no reply was written for it
      """,
    totals: """
      requests: 3 written, 3 refused
      replies: 1 written, 2 refused
      unanswered requests: 2
      """,
    requests: [
      message("1220", [first_card, price, trace(4), packed(39, "0909")]),
      message("1200", [first_card, price, trace(5)]),
      message("1200", [first_card, price, trace(6)]),
    ],
    replies: [message("0230", [first_card, price, trace(4), response("00")])],
  })
}

test "a reply gets the type that answers what the old system sent" with scenarios {
  code_table = codes_with("type,0400,1420,\ntype,0420,1420,\ntype,0800,1804,requests")
  requests = [
    message("0400", [first_card, price, trace(1)]),
    message("0420", [first_card, price, trace(2)]),
    message("0400", [first_card, price, trace(3)]),
    message("0420", [second_card, price, trace(3)]),
    message("0800", [trace(5)]),
  ]
  replies = [
    message("1430", [trace(1)]),
    message("1430", [trace(2)]),
    message("1430", [trace(3)]),
    message("1815", [trace(5)]),
  ]
  Setup { ..tables, code_table, requests, replies }.expect_outcome(Outcome {
    exit_code: 1,
    lines: """
      reply 3 (1430): refused: it matches both request 3 and request 4
      request 3 (0400, card ************7899): unanswered: no reply was written for it
      request 4 (0420, card ************3219): unanswered: no reply was written for it
      """,
    totals: """
      requests: 5 written, 0 refused
      replies: 3 written, 1 refused
      unanswered requests: 2
      """,
    replies: [
      message("0410", [first_card, price, trace(1)]),
      message("0430", [first_card, price, trace(2)]),
      message("0811", [trace(5)]),
    ],
  })
}

test "an echo regains its request's own code, and any other is translated" with scenarios {
  code_table = codes_with("""
    processing code,000000,000000,
    processing code,001000,000000,requests
    processing code,002000,003000,
    terminal,CASA01,T1,requests
    terminal,CASA02,T1,requests
    """)
  requests = [
    message("0200", [first_card, plain(3, "001000"), price, trace(1), terminal("CASA01")]),
    message("0200", [first_card, plain(3, "001000"), price, trace(2), terminal("CASA01")]),
    message("0200", [first_card, plain(3, "001000"), price, trace(3), terminal("CASA01")]),
    message("0200", [first_card, price, trace(4), terminal("CASA01")]),
    message("0200", [second_card, price, trace(4), terminal("CASA02")]),
  ]
  replies = [
    message("0210", [plain(3, "000000"), trace(1), terminal("T1")]),
    message("0210", [plain(3, "003000"), trace(2), terminal("T1")]),
    message("0210", [plain(3, "001000"), trace(3), terminal("T1")]),
    message("0210", [trace(4), terminal("T1")]),
  ]
  Setup { ..tables, code_table, requests, replies }.expect_outcome(Outcome {
    exit_code: 1,
    lines: """
      reply 2 (0210): changed: field 3 (processing code) isn't what request 2 had
      reply 3 (0210): refused: field 3 (processing code) has the code 001000, which has no translation
      reply 4 (0210): refused: it matches both request 4 and request 5
      request 3 (0200, card ************7899): unanswered: no reply was written for it
      request 4 (0200, card ************7899): unanswered: no reply was written for it
      request 5 (0200, card ************3219): unanswered: no reply was written for it
      """,
    totals: """
      requests: 5 written, 0 refused
      replies: 2 written, 2 refused
      unanswered requests: 3
      """,
    requests: [
      message("0200", [first_card, plain(3, "000000"), price, trace(1), terminal("T1")]),
      message("0200", [first_card, plain(3, "000000"), price, trace(2), terminal("T1")]),
      message("0200", [first_card, plain(3, "000000"), price, trace(3), terminal("T1")]),
      message("0200", [first_card, price, trace(4), terminal("T1")]),
      message("0200", [second_card, price, trace(4), terminal("T1")]),
    ],
    replies: [
      message("0210", [first_card, plain(3, "001000"), price, trace(1), terminal("CASA01")]),
      message("0210", [first_card, plain(3, "002000"), price, trace(2), terminal("CASA01")]),
    ],
  })
}

test "a code's zeros count unless they're padding, and a long code isn't shown" with scenarios {
  shared_rows = "11,trace number,digits,6,,,,matching\n32,acquirer,digits,11,ll,,,"
  setup = Setup {
    old_table: table_with("25,reason,digits,3,,bcd,zeros,\n{shared_rows}"),
    new_table: table_with("25,reason,digits,4,,,,\n{shared_rows}"),
    code_table: """
      way,name,meaning,old,new
      ,reason,timed out,7,4021
      both,reason,cancelled,017,4000
      ,reason,the same again,007,4021
      ,acquirer,renumbered,0123,504001
      """,
    requests: [
      message("0200", [trace(1), packed(25, "0007")]),
      message("0200", [trace(2), packed(25, "0017")]),
      message("0200", [trace(3), prefixed(32, "0123")]),
      message("0200", [trace(4), prefixed(32, "123")]),
      message("0200", [trace(5), prefixed(32, "40000012345")]),
    ],
  }

  setup.expect_outcome(Outcome {
    exit_code: 1,
    lines: """
      request 4 (0200): refused: field 32 (acquirer) has the code 123, which has no translation
      request 5 (0200): refused: field 32 (acquirer) has a code that has no translation
      """,
    totals: "requests: 3 written, 2 refused",
    requests: [
      message("0200", [trace(1), plain(25, "4021")]),
      message("0200", [trace(2), plain(25, "4000")]),
      message("0200", [trace(3), prefixed(32, "504001")]),
    ],
  })
}

test "a bad code table stops the run, and nothing is written" with scenarios {
  (rows, problem) = each(
    (
      "response code,00,000,\nresponse code,51,116,\nresponse code,05,000,replies",
      "line 4: an earlier row gives the new code another translation",
    ),
    (
      "currency,504,MAD,\namount,12500,125,",
      "line 3: the name has to be that of a digits or text field that's in both tables",
    ),
    ("response code,51,116,\nresponse code,0,000,", "line 3: the old code doesn't fit its field"),
  )
  Setup { ..tables, code_table: codes_with(rows) }.expect_outcome(Outcome {
    exit_code: 2,
    error: "codes.csv: {problem}",
  })
}

test "a missing code table stops the run" with scenarios {
  error = "x: no such file or folder"
  tables.with_files(() => {
    expect_run("{tables.command()} --codes x", Outcome { exit_code: 2, error })
  })
}
