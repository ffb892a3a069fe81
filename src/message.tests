import ./samples { dialect_with, from_hex, message_of, new_dialect, old_dialect }

// These bytes were worked out by hand from the example's tables.
const packed =
  "0200 d000000100008000 0000000004000000 134000001234562f 000000012500 05012345 0504 0400" + "12"

test "reads and writes a packed message with a second bitmap" {
  message = message_of(200, [
    (102, "0012"),
    (2, "4000001234562"),
    (4, "000000012500"),
    (32, "12345"),
    (49, "504"),
  ])
  expect decode(old_dialect(), from_hex(packed)) == message
  expect encode(old_dialect(), message) == from_hex(packed)
}

test "reads and writes a plain message with a hex bitmap" {
  bytes = "0210" + "4000000002001000" + "134000001234562" + "00" + "4142434445464748"
  message = message_of(210, [(2, "4000001234562"), (39, "00"), (52, "ABCDEFGH")])
  expect decode(new_dialect(), bytes) == message
  expect encode(new_dialect(), message) == bytes.bytes
}

test "lowercase hex and an empty second bitmap are read, though they're never written" {
  bytes = "0210" + "c000000000001000" + "0000000000000000" + "014" + "4a4b4c4d4e4f5051"
  expect decode(new_dialect(), bytes) == message_of(210, [(2, "4"), (52, "JKLMNOPQ")])
}

table Counted | prefix: Str | length: Int | bytes: Str {
  ll          | "ll"        | 99          | "3939"
  lll         | "lll"       | 12          | "303132"
  llll        | "llll"      | 1234        | "31323334"
  ll_bcd      | "ll_bcd"    | 12          | "12"
  lll_bcd     | "lll_bcd"   | 123         | "0123"
  llll_bcd    | "llll_bcd"  | 9999        | "9999"
  binary1     | "binary1"   | 255         | "ff"
  binary2     | "binary2"   | 258         | "0102"
}

test "each prefix has the usual bytes" {
  counted = each(Counted.all)
  dialect = dialect_with("64,a,text,{counted.length},{counted.prefix},,,")
  text = "x".repeat(counted.length)
  bytes = concat(["0100", from_hex("0000000000000001 {counted.bytes}"), text])
  expect encode(dialect, message_of(100, [(64, text)])) == bytes
  expect decode(dialect, bytes) == message_of(100, [(64, text)])
}

table Signed | layout: Str       | content: Str | bytes: Str {
  even       | "9,,bcd,zeros"    | "C00000300"  | "43 00000300"
  odd        | "4,,bcd,"         | "D300"       | "44 0300"
  padded     | "6,,bcd_f,spaces" | "D30   "     | "44 30ffff"
  counted    | "9,ll_bcd,bcd_f," | "C300"       | "04 43 300f"
  plain      | "9,ll,,"          | "D5"         | "3032 4435"
}

test "a sign is one ASCII byte before the packed digits, and a prefix counts it" {
  signed = each(Signed.all)
  dialect = dialect_with("64,fee,signed_amount,{signed.layout},")
  bytes = concat(["0100", from_hex("0000000000000001 {signed.bytes}")])
  expect encode(dialect, message_of(100, [(64, signed.content)])) == bytes
  expect decode(dialect, bytes) == message_of(100, [(64, signed.content)])
}

test "a signed amount is damaged unless it's C or D and then digits" {
  dialect = dialect_with("64,fee,signed_amount,9,ll,,,")
  field = each("00", "01C", "011", "0212", "02c1", "02-1", "03CC1", "03C 1")
  bytes = concat(["0100", from_hex("0000000000000001"), field])
  expect decode(dialect, bytes) fails Damage.bad_content(Field { number: 64, .. })
}

test "fields 65 and 128 are the ends of the second bitmap" {
  dialect = dialect_with("65,a,text,1,,,,\n128,b,text,1,,,,")
  bytes = concat(["0100", from_hex("8000000000000000 8000000000000001"), "ab"])
  expect encode(dialect, message_of(100, [(65, "a"), (128, "b")])) == bytes
  expect decode(dialect, bytes) == message_of(100, [(65, "a"), (128, "b")])
}

test "a message that's cut anywhere is refused" {
  bytes = from_hex(packed)
  expect decode(old_dialect(), bytes[..each(0..bytes.size)]) fails Damage.cut_short(_)
}

test "damage is refused, and its field is named" {
  dialect = new_dialect()
  card = "02004000000000000000"
  expect decode(dialect, "02X00000000000000000") fails Damage.bad_content(Field { number: 0, .. })
  expect decode(dialect, "02000000000G00000000") fails Damage.bad_content(Field { number: 1, .. })
  expect decode(dialect, "{card}+14") fails Damage.bad_length(Field { number: 2, .. })
  expect decode(dialect, "{card}20{"4".repeat(20)}") fails Damage.bad_length(Field {
    number: 2,
    ..,
  })

  expect decode(dialect, "{card}024X") fails Damage.bad_content(Field { number: 2, .. })
  expect decode(dialect, "{card}02400") fails Damage.trailing_bytes
  expect decode(dialect, "02000800000000000000") fails Damage.unknown_field(5)
  expect decode(
    old_dialect(),
    from_hex("0200 1000000000000000 00000001250c"),
  ) fails Damage.bad_content(Field { number: 4, .. })
}

test "card numbers are in the card field, and then at the start of the track" {
  dialect = dialect_with("2,card,card,6,,,spaces,\n35,track,track,37,ll,,,")
  expect message_of(200, [(35, "42=27"), (2, "041   ")]).card_numbers(dialect)
    == CardNumbers { in_field: copy "041".bytes, in_track: copy "42".bytes }
  expect message_of(200, [(35, "42=27"), (2, "      ")]).card_numbers(dialect)
    == CardNumbers { in_track: copy "42".bytes }
  expect message_of(200, [(35, "=27")]).card_numbers(dialect) == CardNumbers {}
  expect message_of(200, []).card_numbers(dialect) == CardNumbers {}
}
