import ./samples { dialect_with, message_of, new_dialect, old_dialect }

fn forward() -> Route { Route(old_dialect(), new_dialect()) }

test "fields are paired by name, and those with no counterpart are left behind" {
  request = message_of(200, [(4, "000000012500"), (60, "RABAT"), (102, "0012")])
  expect forward().translate(request) == Translation {
    message: message_of(200, [(4, "0000000000012500"), (103, "0012")]),
    left_behind: [60],
  }
}

test "two fields can swap their numbers" {
  route = Route(
    dialect_with("2,a,text,1,,,,\n3,b,text,1,,,,"),
    dialect_with("2,b,text,1,,,,\n3,a,text,1,,,,"),
  )
  expect route.translate(message_of(100, [(2, "a"), (3, "b")])).message
    == message_of(100, [(2, "b"), (3, "a")])
}

test "one value that doesn't fit stops the whole message" {
  request = message_of(200, [(4, "000000012500"), (43, "M".repeat(26).pad_end(40))])
  expect forward().translate(request) fails Obstacle.misfit(
    Field { number: 43, .. },
    Field { length: 25, .. },
    :too_long(26),
  )
}

test "an amount is never left behind" {
  expect forward().translate(message_of(200, [(28, "00000300")])) fails Obstacle.stranded_amount(
    Field { number: 28, .. }
  )
}

fn mismatch(old_row: Str, new_row: Str) -> Text {
  Route(dialect_with(old_row), dialect_with(new_row)).check_tables() catch e { return "{e}" }
  "none"
}

test "tables have to agree on what each field is" {
  forward().check_tables()
  expect mismatch("2,a,digits,3,,,,echo", "2,a,text,3,,,,echo") == "none"
  expect mismatch("2,a,amount,3,,,,", "2,a,digits,3,,,,")
    == "field 2 (a) is of another kind in the new table"
  expect mismatch("2,a,text,3,,,,", "2,a,text,3,,,,echo")
    == "field 2 (a) has another role in the new table"
  expect mismatch("2,a,text,3,,,,matching", "2,b,text,3,,,,")
    == "field 2 (a) matches replies, but the new table doesn't have it"
}

test "a field that only the new table has can't have a role" {
  role = each("matching", "echo")
  expect mismatch("2,a,text,3,,,,", "2,a,text,3,,,,\n3,b,text,3,,,,{role}")
    == "field 3 (b) has a role in the new table, but the old table doesn't have it"
}

test "a signed amount pairs with no other kind" {
  signed = "2,a,signed_amount,9,,,,"
  other = "2,a,{each(Kind.all.filter(kind => kind is not :signed_amount))},9,,,,"
  expect mismatch(signed, signed) == "none"
  expect mismatch(signed, other) == "field 2 (a) is of another kind in the new table"
  expect mismatch(other, signed) == "field 2 (a) is of another kind in the new table"
}
