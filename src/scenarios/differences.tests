// Tests the lines for a copy that differs from its original, and a reply that differs from the
// first.
import server/scenarios
import ../main { Outcome, Setup }
import ../samples { new_account_rows, new_track_rows, old_account_rows, old_track_rows, table_with }
import ./handwritten {
  Part, amount, currency, first_card, first_track, mac, merchant, message, plain, response,
  second_card, second_track, trace,
}

const tables = Setup {
  old_table: table_with(old_account_rows),
  new_table: table_with(new_account_rows),
}

const dirhams = currency("504")
const cafe = merchant("CAFE ATLAS")
const small_sale: List<Part> = [first_card, amount(125_00), trace(1), dirhams]
const large_sale: List<Part> = [first_card, amount(990_00), trace(1), dirhams]

fn account(digits: Str) -> Part { plain(102, digits.pad_end(10)) }
fn approval_code(code: Str) -> Part { plain(38, code.pad_end(6)) }
fn risk_score(score: Int) -> Part { plain(44, score.zero_pad(3)) }

test "a copy that differs in more than its MAC is listed, even with no replies" with scenarios {
  requests = [
    message("0200", small_sale + [cafe, mac("MACMAC01"), account("111")]),
    message("0201", small_sale + [cafe, mac("MACMAC01"), account("222")]),
    message("0201", small_sale + [cafe, mac("MACMAC02"), account("111")]),
    message("0201", small_sale),
    message("0201", large_sale),
  ]
  Setup { ..tables, requests }.expect_outcome(Outcome {
    exit_code: 0,
    lines: """
      request 2 (0201, card ************7899): differs: field 102 (account) isn't what request 1 had
      request 4 (0201, card ************7899): differs: field 43 (merchant name) isn't what request 1 had
      request 4 (0201, card ************7899): differs: field 102 (account) isn't what request 1 had
      """,
    totals: "requests: 5 written, 0 refused\ndiffering repeats: 2",
  })
}

test "a copy is compared with its own original, and needs a matching field" with scenarios {
  requests = [
    message("0200", small_sale + [cafe, mac("MACMAC01"), account("222")]),
    message("0201", large_sale + [cafe, mac("MACMAC01"), account("111")]),
    message("0201", large_sale + [cafe, mac("MACMAC01"), account("111")]),
    message("0201", large_sale + [cafe]),
    message("0200", [merchant("SAFI")]),
    message("0201", [merchant("FES")]),
  ]
  Setup { ..tables, requests }.expect_outcome(Outcome {
    exit_code: 0,
    lines: """
      request 4 (0201, card ************7899): differs: field 102 (account) isn't what request 2 had
      """,
    totals: "requests: 6 written, 0 refused\ndiffering repeats: 1",
  })
}

test "replies to copies are compared as the old system gets them, but for a MAC" with scenarios {
  requests = [1, 2, 3].flat_map(n => {
    sale = [first_card, amount(125_00), trace(n), dirhams]
    [message("0200", sale), message("0201", sale)]
  })

  approved = response("00")
  echo = amount(125_00, length: 16)
  replies = [
    message("0210", [trace(1), approval_code("A1"), approved]),
    message("0210", [trace(1), response("51")]),
    message("0210", [trace(2), approval_code("A2"), approved]),
    message("0210", [trace(2), approval_code("B2"), approved]),
    message("0210", [
      echo,
      trace(3),
      approval_code("A3"),
      approved,
      risk_score(10),
      mac("MACMAC01"),
    ]),
    message("0210", [trace(3), approval_code("A3"), approved, risk_score(20), mac("MACMAC02")]),
  ]
  Setup { ..tables, requests, replies }.expect_outcome(Outcome {
    exit_code: 0,
    lines: """
      reply 2 (0210): differs: field 38 (approval code) isn't what reply 1 had
      reply 2 (0210): differs: field 39 (response code) isn't what reply 1 had
      reply 4 (0210): differs: field 38 (approval code) isn't what reply 3 had
      reply 5 (0210): dropped: field 44 (risk score) isn't in the other table
      reply 6 (0210): dropped: field 44 (risk score) isn't in the other table
      """,
    totals: """
      requests: 6 written, 0 refused
      replies: 6 written, 0 refused
      unanswered requests: 0
      differing replies: 2
      """,
  })
}

const track_tables = Setup {
  old_table: table_with(old_track_rows),
  new_table: table_with(new_track_rows),
}

test "two originals with one trace number each keep their own copies" with scenarios {
  requests = [
    message("0200", [first_card, amount(125_00), trace(1), merchant("SAFI")]),
    message("0201", [first_card, amount(990_00), trace(1), merchant("FES")]),
    message("0201", [first_card, amount(990_00), trace(1), merchant("FES")]),
    message("0201", [first_card, amount(990_00), trace(1), merchant("RABAT")]),
    message("0201", [first_card, amount(125_00), trace(1), merchant("SAFI")]),
  ]
  Setup { ..track_tables, requests }.expect_outcome(Outcome {
    exit_code: 0,
    lines: """
      request 4 (0201, card ************7899): differs: field 43 (merchant name) isn't what request 2 had
      """,
    totals: "requests: 5 written, 0 refused\ndiffering repeats: 1",
  })
}

test "a copy may have its one card in the track alone, but can't swap two" with scenarios {
  requests = [
    message("0200", [first_card, amount(125_00), trace(1), first_track]),
    message("0201", [amount(125_00), trace(1), first_track]),
    message("0200", [first_card, amount(125_00), trace(2), second_track]),
    message("0201", [second_card, amount(125_00), trace(2), first_track]),
  ]
  replies = [1, 2].map(n => message("0210", [trace(n), response("00")]))
  Setup { ..track_tables, requests, replies }.expect_outcome(Outcome {
    exit_code: 1,
    lines: """
      request 2 (0201, card ************7899): differs: field 2 (card number) isn't what request 1 had
      reply 2 (0210): refused: it matches both request 3 and request 4
      request 3 (0200, card ************7899): unanswered: no reply was written for it
      request 4 (0201, card ************3219): unanswered: no reply was written for it
      """,
    totals: """
      requests: 4 written, 0 refused
      replies: 1 written, 1 refused
      unanswered requests: 2
      differing repeats: 1
      """,
    replies: [message("0210", [amount(125_00), trace(1), response("00")])],
  })
}

test "a refused reply is never compared, nor is a reply's type" with scenarios {
  sale = [first_card, amount(125_00), trace(1)]
  requests = [message("0200", sale), message("0201", sale)]
  replies = [
    message("0210", [second_card, trace(1), response("51")]),
    message("0210", [trace(1), response("00")]),
    message("0211", [trace(1), response("00")]),
    message("0210", [trace(1), response("51")]),
  ]
  approval = [amount(125_00), trace(1), response("00")]
  Setup { ..track_tables, requests, replies }.expect_outcome(Outcome {
    exit_code: 1,
    lines: """
      reply 1 (0210, card ************3219): refused: it matches request 1, but names another card
      reply 4 (0210): refused: reply 2 has already answered its request
      """,
    totals: """
      requests: 2 written, 0 refused
      replies: 2 written, 2 refused
      unanswered requests: 0
      """,
    replies: [message("0210", approval), message("0211", approval)],
  })
}
