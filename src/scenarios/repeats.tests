// Tests which repeats count as copies, and how many replies they may get.
import server/scenarios
import ../main { Outcome, Setup }
import ../samples { codes_with, table_with }
import ./handwritten {
  Part, amount, first_card, mac, merchant, message, response, second_card, terminal, trace,
}

const rows = """
  2,card number,card,19,ll,,,echo
  4,amount,amount,12,,,zeros,echo
  11,trace number,digits,6,,,,matching
  39,response code,text,2,,,,
  41,terminal,text,8,,,spaces,matching
  43,merchant name,text,40,ll,,,
  64,MAC,binary,8,,,,
  """

// The new table has a longer amount and a shorter merchant name.
const tables = Setup {
  old_table: table_with(rows),
  new_table: table_with(rows.replace(",12,", ",16,").replace(",40,", ",25,")),
}

const casa = terminal("CASA01")
const approved = response("00")
const first_sale: List<Part> = [first_card, amount(125_00), trace(1), casa]
const second_sale: List<Part> = [second_card, amount(990_00), trace(2), casa]

// This is the first sale again, under the second's trace number.
const twin_sale: List<Part> = [first_card, amount(125_00), trace(2), casa]

test "one reply answers a request and its repeat, which are both sent" with scenarios {
  requests = [message("0420", first_sale), message("0421", first_sale)]
  replies = [message("0430", [trace(1), approved, casa])]
  in_new = [first_card, amount(125_00, length: 16), trace(1), casa]
  Setup { ..tables, requests, replies }.expect_outcome(Outcome {
    exit_code: 0,
    totals: """
      requests: 2 written, 0 refused
      replies: 1 written, 0 refused
      unanswered requests: 0
      """,
    requests: [message("0420", in_new), message("0421", in_new)],
    replies: [message("0430", first_sale + [approved])],
  })
}

test "with no reply, each copy is listed as unanswered" with scenarios {
  requests = [
    message("0420", first_sale),
    message("0200", second_sale),
    message("0421", first_sale),
  ]
  replies = [message("0210", [trace(2), approved, casa])]
  Setup { ..tables, requests, replies }.expect_outcome(Outcome {
    exit_code: 1,
    lines: """
      request 1 (0420, card ************7899): unanswered: no reply was written for it
      request 3 (0421, card ************7899): unanswered: no reply was written for it
      """,
    totals: """
      requests: 3 written, 0 refused
      replies: 1 written, 0 refused
      unanswered requests: 2
      """,
    replies: [message("0210", second_sale + [approved])],
  })
}

test "a request that isn't marked as a repeat is never a copy" with scenarios {
  requests = [
    message("0200", first_sale),
    message("0200", first_sale),
    message("0421", twin_sale),
    message("0420", twin_sale),
  ]
  replies = [
    message("0210", [trace(1), approved, casa]),
    message("0430", [trace(2), approved, casa]),
  ]
  Setup { ..tables, requests, replies }.expect_outcome(Outcome {
    exit_code: 1,
    lines: """
      reply 1 (0210): refused: it matches both request 1 and request 2
      reply 2 (0430): refused: it matches both request 3 and request 4
      request 1 (0200, card ************7899): unanswered: no reply was written for it
      request 2 (0200, card ************7899): unanswered: no reply was written for it
      request 3 (0421, card ************7899): unanswered: no reply was written for it
      request 4 (0420, card ************7899): unanswered: no reply was written for it
      """,
    totals: """
      requests: 4 written, 0 refused
      replies: 0 written, 2 refused
      unanswered requests: 4
      """,
  })
}

test "a repeat needs its own row, and stays separate if that has another reply" with scenarios {
  code_table = codes_with("type,0200,1200,\ntype,0201,1220,\ntype,0420,1420,")
  requests = [
    message("0200", first_sale),
    message("0201", first_sale),
    message("0420", twin_sale),
    message("0421", twin_sale),
  ]
  replies = [
    message("1210", [trace(1), approved, casa]),
    message("1430", [trace(2), approved, casa]),
  ]
  Setup { ..tables, code_table, requests, replies }.expect_outcome(Outcome {
    exit_code: 1,
    lines: """
      request 4 (0421, card ************7899): refused: its type has no translation
      request 2 (0201, card ************7899): unanswered: no reply was written for it
      """,
    totals: """
      requests: 3 written, 1 refused
      replies: 2 written, 0 refused
      unanswered requests: 1
      """,
    replies: [message("0210", first_sale + [approved]), message("0430", twin_sale + [approved])],
  })
}

test "each copy may get a reply, whatever its MAC, and a line names the original" with scenarios {
  requests = [
    message("0200", first_sale + [mac("MACMAC01")]),
    message("0200", second_sale),
    message("0201", first_sale + [mac("MACMAC02")]),
    message("0201", first_sale + [mac("MACMAC03")]),
  ]
  replies = [
    message("0210", [amount(100_00, length: 16), trace(1), response("10"), casa]),
    message("0210", [trace(2), approved, casa]),
    message("0210", [trace(1), response("94"), casa]),
    message("0211", [trace(1), response("94"), casa]),
  ]
  Setup { ..tables, requests, replies }.expect_outcome(Outcome {
    exit_code: 0,
    lines: """
      reply 1 (0210): changed: field 4 (amount) isn't what request 1 had
      reply 3 (0210): differs: field 4 (amount) isn't what reply 1 had
      reply 3 (0210): differs: field 39 (response code) isn't what reply 1 had
      reply 4 (0211): differs: field 4 (amount) isn't what reply 1 had
      reply 4 (0211): differs: field 39 (response code) isn't what reply 1 had
      """,
    totals: """
      requests: 4 written, 0 refused
      replies: 4 written, 0 refused
      unanswered requests: 0
      differing replies: 2
      """,
    replies: [
      message("0210", [first_card, amount(100_00), trace(1), response("10"), casa]),
      message("0210", second_sale + [approved]),
      message("0210", first_sale + [response("94")]),
      message("0211", first_sale + [response("94")]),
    ],
  })
}

test "a reply is refused once each copy has one" with scenarios {
  requests = [message("0420", first_sale), message("0421", first_sale)]
  replies = List.filled(3, message("0430", [trace(1), approved, casa]))
  Setup { ..tables, requests, replies }.expect_outcome(Outcome {
    exit_code: 1,
    lines: "reply 3 (0430): refused: reply 1 has already answered its request",
    totals: """
      requests: 2 written, 0 refused
      replies: 2 written, 1 refused
      unanswered requests: 0
      """,
    replies: List.filled(2, message("0430", first_sale + [approved])),
  })
}

test "the first written repeat takes the place of a missing or refused original" with scenarios {
  requests = [
    message("0421", first_sale),
    message("0421", first_sale),
    message("0220", second_sale + [merchant("GRAND BAZAR DE LA MEDINA DE FES")]),
    message("0221", second_sale),
  ]
  replies = [
    message("0430", [trace(1), approved, casa]),
    message("0230", [trace(2), approved, casa]),
    message("0230", [trace(2), approved, casa]),
  ]
  Setup { ..tables, requests, replies }.expect_outcome(Outcome {
    exit_code: 1,
    lines: """
      request 3 (0220, card ************3219): refused: field 43 (merchant name) is too long: its length is 31, and there's room for 25
      reply 3 (0230): refused: reply 2 has already answered its request
      """,
    totals: """
      requests: 3 written, 1 refused
      replies: 2 written, 1 refused
      unanswered requests: 0
      """,
    replies: [message("0430", first_sale + [approved]), message("0230", second_sale + [approved])],
  })
}

test "the old type marks a repeat, even if it's sent with its original's" with scenarios {
  code_table = codes_with("type,0420,1420,\ntype,0421,1420,")
  requests = [
    message("0420", first_sale),
    message("0421", first_sale),
    message("0420", second_sale),
    message("0421", second_sale),
  ]
  replies = [2, 1, 1].map(n => message("1430", [trace(n), approved, casa]))
  Setup { ..tables, code_table, requests, replies }.expect_outcome(Outcome {
    exit_code: 0,
    totals: """
      requests: 4 written, 0 refused
      replies: 3 written, 0 refused
      unanswered requests: 0
      """,
    replies: [second_sale, first_sale, first_sale].map(sale => message("0430", sale + [approved])),
  })
}
