import ./samples { dialect_with, table_with }

const old_rows = """
  2,card,card,19,ll,,,
  4,amount,amount,12,,,zeros,
  25,reason,digits,3,,bcd,zeros,
  28,fee,signed_amount,9,,,zeros,
  32,acquirer,digits,11,ll,,,
  35,track,track,37,ll,,,
  39,response,text,2,,,,
  41,terminal,text,4,,,spaces,
  52,pin,binary,8,,,,
  60,branch,text,3,,,,
  """

const new_rows = """
  2,card,card,19,ll,,,
  4,amount,amount,12,,,zeros,
  24,reason,digits,4,,,,
  28,fee,signed_amount,9,,,zeros,
  32,acquirer,digits,11,ll,,,
  35,track,track,37,ll,,,
  39,response,digits,3,,bcd,,
  41,terminal,text,3,,,leading_spaces,
  44,score,digits,3,,,,
  52,pin,binary,8,,,,
  """

const header = "name,old,new,way\n"

fn codes_in(text: Str) -> Codes { parse(text, dialect_with(old_rows), dialect_with(new_rows)) }

fn problem_with(text: Str) -> Text {
  _ = codes_in(text) catch e { return "{e}" }
  "none"
}

fn listed(book: Codebook, number: Int) -> List<Text> {
  book[number].map((code, translation) => "{code.utf8_lossy()}>{translation.utf8_lossy()}")
}

test "a cell is padded as its own table says" {
  codes = codes_in("{header}reason,7,4021,\nreason,007,4021,\nterminal,A,B,")
  expect listed(codes.forward, 25) == ["007>4021"] and listed(codes.backward, 24) == ["4021>007"]
  expect listed(codes.forward, 41) == ["A   >  B"] and listed(codes.backward, 41) == ["  B>A   "]
}

test "7 and 007 are two codes in a variable field" {
  expect listed(codes_in("{header}acquirer,7,1,\nacquirer,007,2,").forward, 32) == ["7>1", "007>2"]
}

test "a row is read only in its own way, but makes its field a coded one in both" {
  codes = codes_in("{header}response,96,909,both\nresponse,96,911,replies\nreason,1,1000,requests")
  expect listed(codes.forward, 39) == ["96>909"]
  expect listed(codes.backward, 39) == ["909>96", "911>96"]
  expect listed(codes.forward, 25) == ["001>1000"] and codes.backward[24].is_empty()
}

test "a spreadsheet's table may have its own order, spaces and extra columns, or no rows" {
  text = "\u{feff}way,new,meaning,old,name\r\n requests , 116 ,\"a, b\", 51 , response \r\n"
  expect listed(codes_in(text).forward, 39) == ["51>116"]
  expect codes_in(header) == Codes {}
}

test "a row for the type is read only from old to new" {
  rows = "{header}type,0400,1420,\ntype,0420,1420,both\ntype,0400,1420,requests\n"
  expect codes_in(rows) == Codes { types: Map.of_pairs([(400, 1420), (420, 1420)]) }
  expect problem_with("{rows}type,0400,1400,")
    == "line 5: an earlier row gives the old code another translation"
}

test "the type goes by its name in the old table" {
  renamed = dialect.parse(table_with("").replace("type", "MTI"))
  expect parse("{header}MTI,0200,1200,", renamed, dialect_with("")).types.size == 1
  expect parse("{header}MTI,0200,1200,", dialect_with(""), renamed) fails BadTable { line: 2, .. }
}

test "only a field of digits or text that's in both tables can have rows" {
  name = each("card", "amount", "fee", "track", "pin", "bitmap", "branch", "score", "Reason", "")
  expect problem_with("{header}{name},123,123,")
    == "line 2: the name has to be that of a digits or text field that's in both tables"
}

test "a field can't have rows if just one table calls it an amount or a card" {
  plain = dialect_with("2,a,digits,3,,,,")
  other = dialect_with("2,a,{each("amount", "card")},3,,,,")
  expect parse("{header}a,123,456,", plain, other) fails BadTable { line: 2, .. }
  expect parse("{header}a,123,456,", other, plain) fails BadTable { line: 2, .. }
}

table BadRow | row: Str                 | problem: Str {
  way        | "response,00,000,back"   | "the way has to be one of both, requests, replies"
  blank_old  | "terminal, ,A,"          | "the old code is blank"
  blank_new  | "reason,1,,replies"      | "the new code is blank"
  short      | "response,0,000,"        | "the old code doesn't fit its field"
  long       | "terminal,A,ABCD,"       | "the new code doesn't fit its field"
  long_zeros | "reason,0007,4021,"      | "the old code doesn't fit its field"
  long_bytes | "terminal,A,éé,"         | "the new code doesn't fit its field"
  letter     | "response,00,A00,"       | "the new code doesn't fit its field"
  forward    | "reason,007,4000,"       | "an earlier row gives the old code another translation"
  backward   | "reason,8,4021,replies"  | "an earlier row gives the new code another translation"
  short_type | "type,200,1200,"         | "the old code doesn't fit its field"
  old_reply  | "type,0210,1200,"        | "the old type has to be a request's"
  new_reply  | "type,0200,1210,"        | "the new type has to be a request's"
  type_way   | "type,0200,1200,replies" | "the way of a type has to be both or requests"
}

test "the first bad row is refused with its line" {
  bad = each(BadRow.all)
  expect problem_with("{header}reason,7,4021,\n{bad.row}\namount,1,2,\n\"")
    == "line 3: {bad.problem}"
}

test "a table needs its columns, and whole rows" {
  expect problem_with("") == "there's no column named name"
  expect problem_with("name,old,new\n") == "there's no column named way"
  expect problem_with("{header}reason,7").starts_with("line 2: ")
}
