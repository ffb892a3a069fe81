// Tests two tables that can't be used together.
import server/scenarios
import ../main { Outcome, Setup }
import ../samples {
  codes_with, new_account_rows, new_track_rows, old_account_rows, old_track_rows, table_with,
}
import ./handwritten { amount, currency, first_card, message, trace }

// The code table names the currency, and isn't blamed for the slip.
test "a slip in a name stops the run, and the error gives both names" with scenarios {
  (number, name, slip) = each(
    (2, "card number", "Card number"),
    (2, "card number", "PAN"),
    (11, "trace number", "Trace Number"),
    (49, "currency", "Currency"),
  )
  setup = Setup {
    old_table: table_with(old_account_rows),
    new_table: table_with(new_account_rows.replace(name, slip)),
    code_table: each(none, some(codes_with("currency,504,504,"))),
    requests: [message("0200", [first_card, amount(125_00), trace(1), currency("504")])],
  }

  error = "old.csv: field {number} ({name}) seems to be the new table's field {number} ({slip}), "
    + "but their names differ"
  setup.expect_outcome(Outcome { exit_code: 2, error })
}

test "a slip is reported first, then the code table, then any other clash" with scenarios {
  (track_name, old_code, error) = each(
    (
      "stripe",
      "0",
      "old.csv: field 35 (track 2) seems to be the new table's field 35 (stripe), but their names differ",
    ),
    ("track 2", "0", "codes.csv: line 2: the old code doesn't fit its field"),
    ("track 2", "00", "old.csv: field 4 (amount) is of another kind in the new table"),
  )
  new_rows = new_track_rows.replace("amount,amount", "amount,digits").replace("track 2", track_name)
  setup = Setup {
    old_table: table_with(old_track_rows),
    new_table: table_with(new_rows),
    code_table: codes_with("response code,{old_code},00,"),
    requests: [message("0200", [first_card, amount(125_00), trace(1)])],
  }

  setup.expect_outcome(Outcome { exit_code: 2, error })
}
