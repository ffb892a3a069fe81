// Tests values whose two layouts differ in their sign, their padding or their kind.
import server/scenarios
import ../main { Outcome, Setup }
import ../samples { new_account_rows, old_account_rows, table_with }
import ./handwritten { Part, amount, currency, first_card, message, packed, plain, response, trace }

const old_fee_rows = """
  11,trace number,digits,6,,,,matching
  28,fee,signed_amount,9,,bcd,zeros,echo
  30,processing fee,signed_amount,9,,bcd,zeros,echo
  """

const new_fee_rows = """
  11,trace number,digits,6,,,,
  28,fee,signed_amount,13,,,zeros,
  """

const fee_tables = Setup {
  old_table: table_with(old_fee_rows),
  new_table: table_with(new_fee_rows),
}

// In ASCII, 43 is C, 44 is D and 58 is X.
test "a signed fee keeps its worth and its sign, or its message is refused" with scenarios {
  requests = [
    message("0200", [trace(1), packed(28, "43 00000300")]),
    message("0200", [trace(2), packed(28, "44 00000500")]),
    message("0200", [trace(3), packed(30, "44 00000100")]),
    message("0200", [trace(4), packed(28, "58 00000300")]),
  ]
  replies = [
    message("0210", [trace(1)]),
    message("0210", [trace(2), plain(28, "D000100000000")]),
    message("0210", [trace(2), plain(28, "C000000000500")]),
  ]
  Setup { ..fee_tables, requests, replies }.expect_outcome(Outcome {
    exit_code: 1,
    lines: """
      request 3 (0200): refused: field 30 (processing fee) is an amount with nowhere to go
      request 4: refused: field 28 (fee) has a character that its table doesn't allow
      reply 2 (0210): refused: field 28 (fee) is too long: its length is 10, and there's room for 9
      reply 3 (0210): changed: field 28 (fee) isn't what request 2 had
      """,
    totals: """
      requests: 2 written, 2 refused
      replies: 2 written, 1 refused
      unanswered requests: 0
      """,
    requests: [
      message("0200", [trace(1), plain(28, "C000000000300")]),
      message("0200", [trace(2), plain(28, "D000000000500")]),
    ],
    replies: [
      message("0210", [trace(1), packed(28, "43 00000300")]),
      message("0210", [trace(2), packed(28, "43 00000500")]),
    ],
  })
}

test "a signed fee that's paired with an amount, or has no room, stops the run" with scenarios {
  (layout, error) = each(
    ("amount,12", "old.csv: field 28 (fee) is of another kind in the new table"),
    ("signed_amount,1", "new.csv: line 5: a signed amount needs room for its sign and a digit"),
  )
  new_table = table_with(new_fee_rows.replace("signed_amount,13", layout))
  Setup { ..fee_tables, new_table }.expect_outcome(Outcome { exit_code: 2, error })
}

const purchase: List<Part> = [first_card, amount(125_00), currency("504")]
const approved = response("00")

test "an account comes back with spaces at its padded edge, and with no others" with scenarios {
  setup = Setup {
    old_table: table_with(old_account_rows),
    new_table: table_with(new_account_rows),
    requests: [1, 2, 3, 4].map(
      n => message("0200", purchase + [trace(n), plain(102, "12345     ")])
    ),
    replies: [
      message("0210", [trace(1), approved, plain(103, "12345     ")]),
      message("0210", [trace(2), approved, plain(103, "          ")]),
      message("0210", [trace(3), approved, plain(103, "     12345")]),
      message("0210", [trace(4), approved, plain(103, "123 45    ")]),
    ],
  }

  setup.expect_outcome(Outcome {
    exit_code: 1,
    lines: """
      reply 3 (0210): refused: field 103 (account) has a character that the other dialect doesn't allow
      reply 4 (0210): refused: field 103 (account) has a character that the other dialect doesn't allow
      request 3 (0200, card ************7899): unanswered: no reply was written for it
      request 4 (0200, card ************7899): unanswered: no reply was written for it
      """,
    totals: """
      requests: 4 written, 0 refused
      replies: 2 written, 2 refused
      unanswered requests: 2
      """,
    replies: [
      message("0210", purchase + [trace(1), approved, plain(102, "12345     ")]),
      message("0210", purchase + [trace(2), approved, plain(102, "          ")]),
    ],
  })
}

test "a request's text crosses to padded digits too, and a table may have no card" with scenarios {
  without_card = new_account_rows.replace("2,card number,card,19,ll,,,\n", "")
  (old_account, new_account) = (plain(102, "     00123"), plain(103, "       00123"))
  setup = Setup {
    old_table: table_with(old_account_rows.replace("digits,10,,,spaces", "text,10,,,")),
    new_table: table_with(without_card.replace("text,10,,,", "digits,12,,,leading_spaces")),
    requests: [message("0200", purchase + [trace(1), old_account])],
    replies: [message("0210", [trace(1), approved, new_account])],
  }

  setup.expect_outcome(Outcome {
    exit_code: 0,
    lines: """
      request 1 (0200, card ************7899): held: field 2 (card number) isn't in the new table, and is kept for the reply
      """,
    totals: """
      requests: 1 written, 0 refused
      replies: 1 written, 0 refused
      unanswered requests: 0
      """,
    requests: [
      message("0200", [amount(125_00, length: 16), trace(1), currency("504"), new_account]),
    ],
    replies: [message("0210", purchase + [trace(1), approved, old_account])],
  })
}
