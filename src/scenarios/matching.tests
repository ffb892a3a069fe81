// Tests which request a reply answers, and which requests are left unanswered.
import server/scenarios
import ../main { Outcome, Setup }
import ../samples { table_with }
import ./handwritten {
  amount, first_card, message, prefixed, response, second_card, second_track, trace,
}

const rows = """
  2,card number,card,19,ll,,,echo
  4,amount,amount,12,,,zeros,echo
  11,trace number,digits,6,,,,matching
  32,acquirer,digits,11,ll,,,matching
  35,track 2,track,37,ll,,,
  39,response code,text,2,,,,
  """

const tables = Setup {
  old_table: table_with(rows),
  new_table: table_with(rows.replace("echo", "").replace("matching", "")),
}

const acquirer = prefixed(32, "123456")
const approved = response("00")

test "an empty file of replies leaves its requests unanswered" with scenarios {
  requests = [message("0200", [first_card, amount(125_00), trace(1)])]
  Setup { ..tables, requests, replies: [] }.expect_outcome(Outcome {
    exit_code: 1,
    lines: "request 1 (0200, card ************7899): unanswered: no reply was written for it",
    totals: """
      requests: 1 written, 0 refused
      replies: 0 written, 0 refused
      unanswered requests: 1
      """,
    replies: [],
  })
}

test "a request is unanswered if it has no reply or no matching field" with scenarios {
  requests = [
    message("0200", [first_card, amount(125_00), trace(1)]),
    message("0200", [second_card, trace(2)]),
    message("0200", [second_card]),
    message("0210", [trace(3)]),
  ]
  replies = [message("0210", [trace(1), approved])]
  Setup { ..tables, requests, replies }.expect_outcome(Outcome {
    exit_code: 1,
    lines: """
      request 4 (0210): refused: its type belongs in the other stream
      request 2 (0200, card ************3219): unanswered: no reply was written for it
      request 3 (0200, card ************3219): unanswered: no reply was written for it
      """,
    totals: """
      requests: 3 written, 1 refused
      replies: 1 written, 0 refused
      unanswered requests: 2
      """,
    replies: [message("0210", [first_card, amount(125_00), trace(1), approved])],
  })
}

test "a reply that swaps the card field leaves its request unanswered" with scenarios {
  requests = [
    message("0200", [first_card, trace(1), second_track]),
    message("0200", [first_card, trace(2), second_track]),
  ]
  replies = [
    message("0210", [second_card, trace(1), approved]),
    message("0210", [trace(2), second_track, approved]),
  ]
  Setup { ..tables, requests, replies }.expect_outcome(Outcome {
    exit_code: 1,
    lines: """
      reply 1 (0210, card ************3219): refused: it matches request 1, but names another card
      request 1 (0200, card ************7899): unanswered: no reply was written for it
      """,
    totals: """
      requests: 2 written, 0 refused
      replies: 1 written, 1 refused
      unanswered requests: 1
      """,
    replies: [message("0210", [first_card, trace(2), second_track, approved])],
  })
}

test "a reply that leaves out the acquirer doesn't get another purchase's card" with scenarios {
  requests = [
    message("0200", [first_card, amount(125_00), trace(1)]),
    message("0200", [second_card, amount(990_00), trace(1), acquirer]),
  ]
  replies = [message("0210", [trace(1), approved])]
  Setup { ..tables, requests, replies }.expect_outcome(Outcome {
    exit_code: 1,
    lines: """
      reply 1 (0210): refused: it matches both request 1 and request 2
      request 1 (0200, card ************7899): unanswered: no reply was written for it
      request 2 (0200, card ************3219): unanswered: no reply was written for it
      """,
    totals: """
      requests: 2 written, 0 refused
      replies: 0 written, 1 refused
      unanswered requests: 2
      """,
    replies: [],
  })
}

test "no card number or earlier answer removes the doubt" with scenarios {
  requests = [
    message("0200", [first_card, amount(125_00), trace(1)]),
    message("0200", [second_card, amount(990_00), trace(1), acquirer]),
  ]
  replies = [
    message("0210", [trace(1), acquirer, approved]),
    message("0210", [first_card, trace(1), approved]),
  ]
  Setup { ..tables, requests, replies }.expect_outcome(Outcome {
    exit_code: 1,
    lines: """
      reply 2 (0210, card ************7899): refused: it matches both request 1 and request 2
      request 1 (0200, card ************7899): unanswered: no reply was written for it
      """,
    totals: """
      requests: 2 written, 0 refused
      replies: 1 written, 1 refused
      unanswered requests: 1
      """,
    replies: [message("0210", [second_card, amount(990_00), trace(1), acquirer, approved])],
  })
}

test "a request with another trace number or type casts no doubt" with scenarios {
  requests = [
    message("0200", [first_card, amount(125_00), trace(1)]),
    message("0200", [second_card, amount(990_00), trace(2), acquirer]),
    message("0100", [second_card, amount(990_00), trace(1), acquirer]),
  ]
  replies = [
    message("0210", [trace(1), approved]),
    message("0210", [trace(2), acquirer, approved]),
    message("0110", [trace(1), acquirer, approved]),
  ]
  Setup { ..tables, requests, replies }.expect_outcome(Outcome {
    exit_code: 0,
    totals: """
      requests: 3 written, 0 refused
      replies: 3 written, 0 refused
      unanswered requests: 0
      """,
    replies: [
      message("0210", [first_card, amount(125_00), trace(1), approved]),
      message("0210", [second_card, amount(990_00), trace(2), acquirer, approved]),
      message("0110", [second_card, amount(990_00), trace(1), acquirer, approved]),
    ],
  })
}
