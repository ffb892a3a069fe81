const example: [u8] = embed "../example/old.csv"
const header = "field,name,kind,length,prefix,packing,padding,role\n"
const first_rows = "0,type,digits,4,,,,\n1,bitmap,binary,8,,,,\n2,card,card,19,ll,,,\n"

fn problem_with(text: Str) -> Text {
  _ = parse(text) catch e { return "{e}" }
  "none"
}

test "reads the example's table" {
  dialect = parse(example.utf8_lossy())
  expect dialect.message_type.packing == :bcd and dialect.bitmap.packing == :plain
  expect dialect.fields.size == 17
  expect dialect.fields[4] == Field {
    number: 4,
    name: "amount",
    kind: :amount,
    length: 12,
    packing: :bcd,
    padding: :zeros,
    role: :echo,
  }
}

test "a spreadsheet's table may have its own order, spaces and extra columns" {
  text = "\u{feff}name,note,field,kind,length,prefix,packing,padding,role\r\n"
    + "bitmap,,1,binary,8,,,,\r\ntype,\"a, b\", 000 , digits ,4,fixed,bcd,,\r\n"
  expect parse(text).message_type.packing == :bcd
}

table BadRow   | row: Str                  | problem: Str {
  number       | "129,a,text,1,,,,"        | "the field has to be a number from 0 to 128"
  blank_name   | "3,,text,1,,,,"           | "the name is blank or has a control character"
  escape       | "3,a\u{1b}b,text,1,,,,"   | "the name is blank or has a control character"
  length       | "3,a,text,0,,,,"          | "the length has to be a number from 1 to 65535"
  role         | "3,a,text,1,,,,key"       | "the role has to be one of ordinary, matching, echo"
  short_prefix | "3,a,text,100,ll,,,"      | "the length is more than this prefix can say"
  only_a_sign  | "3,a,signed_amount,1,,,," | "a signed amount needs room for its sign and a digit"
  packed_text  | "3,a,text,2,,bcd,,"       | "this kind of field can't have this packing"
  hex_digits   | "3,a,digits,2,,hex,,"     | "this kind of field can't have this packing"
  padded_bytes | "3,a,binary,2,,,zeros,"   | "this kind of field can't have this padding"
  padded_track | "3,a,track,37,,,zeros,"   | "this kind of field can't have this padding"
  variable     | "3,a,digits,2,ll,,zeros," | "only a fixed field is padded"
  same_number  | "2,a,text,1,,,,"          | "an earlier row has the same field number"
  same_name    | "3,card,text,1,,,,"       | "an earlier row has the same name"
  second_card  | "3,a,card,19,ll,,,"       | "a table can have only one card and one track"
}

test "a bad row is refused with its line" {
  bad = each(BadRow.all)
  expect problem_with("{header}{first_rows}{bad.row}\n") == "line 5: {bad.problem}"
}

test "a table needs its columns, the message type and the bitmap" {
  expect problem_with("") == "there's no column named field"
  expect problem_with(header) == "there's no row for field 0, the message type"
  expect problem_with("{header}0,type,digits,4,,,,") == "there's no row for field 1, the bitmap"
  expect problem_with("{header}0,type,digits,3,,,,").starts_with("line 2: the message type has")
  expect problem_with("{header}1,bitmap,binary,16,,,,").starts_with("line 2: the bitmap has")
  expect problem_with("{header}0,type").starts_with("line 2: ")
}
