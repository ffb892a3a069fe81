// Tests the lines for a copy that differs from its original, and a reply that differs from the
// first.
import server/scenarios
import ../main { Outcome, Setup }
import ../samples { new_account_rows, old_account_rows, table_with }
import ./handwritten {
  Part, amount, currency, first_card, mac, merchant, message, plain, response, trace,
}

const tables = Setup {
  old_table: table_with(old_account_rows),
  new_table: table_with(new_account_rows),
}

const dirhams = currency("504")
const cafe = merchant("CAFE ATLAS")
const small_sale: List<Part> = [first_card, amount(125_00), trace(1), dirhams]
const large_sale: List<Part> = [first_card, amount(990_00), trace(1), dirhams]

fn account(digits: Str) -> Part { plain(102, digits.pad_end(10)) }
fn approval_code(code: Str) -> Part { plain(38, code.pad_end(6)) }
fn risk_score(score: Int) -> Part { plain(44, score.zero_pad(3)) }

test "a copy that differs in more than its MAC is listed, even with no replies" with scenarios {
  requests = [
    message("0200", small_sale + [cafe, mac("MACMAC01"), account("111")]),
    message("0201", small_sale + [cafe, mac("MACMAC01"), account("222")]),
    message("0201", small_sale + [cafe, mac("MACMAC02"), account("111")]),
    message("0201", small_sale),
    message("0201", large_sale),
  ]
  Setup { ..tables, requests }.expect_outcome(Outcome {
    exit_code: 0,
    lines: """
      request 2 (0201, card ************7899): differs: field 102 (account) isn't what request 1 had
      request 4 (0201, card ************7899): differs: field 43 (merchant name) isn't what request 1 had
      request 4 (0201, card ************7899): differs: field 102 (account) isn't what request 1 had
      """,
    totals: "requests: 5 written, 0 refused\ndiffering repeats: 2",
  })
}

test "a copy is compared with its own original, and needs a matching field" with scenarios {
  requests = [
    message("0200", small_sale + [cafe, mac("MACMAC01"), account("222")]),
    message("0201", large_sale + [cafe, mac("MACMAC01"), account("111")]),
    message("0201", large_sale + [cafe, mac("MACMAC01"), account("111")]),
    message("0201", large_sale + [cafe]),
    message("0200", [merchant("SAFI")]),
    message("0201", [merchant("FES")]),
  ]
  Setup { ..tables, requests }.expect_outcome(Outcome {
    exit_code: 0,
    lines: """
      request 4 (0201, card ************7899): differs: field 102 (account) isn't what request 2 had
      """,
    totals: "requests: 6 written, 0 refused\ndiffering repeats: 1",
  })
}

test "replies to copies are compared as the old system gets them, but for a MAC" with scenarios {
  requests = [1, 2, 3].flat_map(n => {
    sale = [first_card, amount(125_00), trace(n), dirhams]
    [message("0200", sale), message("0201", sale)]
  })

  approved = response("00")
  echo = amount(125_00, length: 16)
  replies = [
    message("0210", [trace(1), approval_code("A1"), approved]),
    message("0210", [trace(1), response("51")]),
    message("0210", [trace(2), approval_code("A2"), approved]),
    message("0210", [trace(2), approval_code("B2"), approved]),
    message("0210", [
      echo,
      trace(3),
      approval_code("A3"),
      approved,
      risk_score(10),
      mac("MACMAC01"),
    ]),
    message("0210", [trace(3), approval_code("A3"), approved, risk_score(20), mac("MACMAC02")]),
  ]
  Setup { ..tables, requests, replies }.expect_outcome(Outcome {
    exit_code: 0,
    lines: """
      reply 2 (0210): differs: field 38 (approval code) isn't what reply 1 had
      reply 2 (0210): differs: field 39 (response code) isn't what reply 1 had
      reply 4 (0210): differs: field 38 (approval code) isn't what reply 3 had
      reply 5 (0210): dropped: field 44 (risk score) isn't in the other table
      reply 6 (0210): dropped: field 44 (risk score) isn't in the other table
      """,
    totals: """
      requests: 6 written, 0 refused
      replies: 6 written, 0 refused
      unanswered requests: 0
      differing replies: 2
      """,
  })
}
