import ./field { Kind }
import ./samples { dialect_with, new_dialect, old_dialect }

fn mismatch(old_row: Str, new_row: Str) -> Text {
  (from, to) = (dialect_with(old_row), dialect_with(new_row))
  check_kinds_and_roles(from, to) catch e { return "{e}" }
  "none"
}

test "tables have to agree on what each field is" {
  check_kinds_and_roles(old_dialect(), new_dialect())
  expect mismatch("2,a,digits,3,,,,echo", "2,a,text,3,,,,echo") == "none"
  expect mismatch("2,a,amount,3,,,,", "2,a,digits,3,,,,")
    == "field 2 (a) is of another kind in the new table"
  expect mismatch("2,a,text,3,,,,", "2,a,text,3,,,,echo")
    == "field 2 (a) has another role in the new table"
  expect mismatch("2,a,text,3,,,,matching", "2,b,text,3,,,,")
    == "field 2 (a) matches replies, but the new table doesn't have it"
}

test "a field that only the new table has can't have a role" {
  role = each("matching", "echo")
  expect mismatch("2,a,text,3,,,,", "2,a,text,3,,,,\n3,b,text,3,,,,{role}")
    == "field 3 (b) has a role in the new table, but the old table doesn't have it"
}

test "a signed amount pairs with no other kind" {
  signed = "2,a,signed_amount,9,,,,"
  other = "2,a,{each(Kind.all.filter(kind => kind is not :signed_amount))},9,,,,"
  expect mismatch(signed, signed) == "none"
  expect mismatch(signed, other) == "field 2 (a) is of another kind in the new table"
  expect mismatch(other, signed) == "field 2 (a) is of another kind in the new table"
}

fn slip(old_rows: Str, new_rows: Str) -> (Text, Text)? {
  (from, to) = (dialect_with(old_rows), dialect_with(new_rows))
  check_names(from, to) catch :slip(in_old, in_new) { return (in_old.name, in_new.name) }
  none
}

test "two cards, two tracks, or names that differ only in capitals are a slip" {
  expect slip("2,card,card,19,ll,,,", "3,PAN,card,19,ll,,,") == ("card", "PAN")
  expect slip("35,track 2,track,37,ll,,,", "35,stripe,track,37,ll,,,") == ("track 2", "stripe")
  expect slip("64,MAC,binary,8,,,,", "9,mac,text,8,,,,") == ("MAC", "mac")
}

test "any other field that one table lacks is no slip" {
  expect slip("2,card,card,19,ll,,,", each("", "2,track,track,37,ll,,,")) is none
  expect slip("", "2,card,card,19,ll,,,") is none
  expect slip("4,sum,amount,9,,,,", "4,total,amount,9,,,,") is none
  expect slip("2,état,text,1,,,,", "2,État,text,1,,,,") is none

  // One of the two is in both tables.
  both = "2,a,text,1,,,,\n3,A,text,1,,,,"
  expect slip(both, "2,a,text,1,,,,") is none and slip("2,a,text,1,,,,", both) is none
}
