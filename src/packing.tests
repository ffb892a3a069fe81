table Example | packing: Packing | content: Str | bytes_in_hex: Str {
  plain       | :plain           | "012"        | "303132"
  hex         | :hex             | "J\n"        | "34413041"
  even        | :bcd             | "0012"       | "0012"
  zero_first  | :bcd             | "012"        | "0012"
  f_last      | :bcd_f           | "012"        | "012f"
  zero_last   | :bcd_0           | "012"        | "0120"
  track       | :bcd_f           | "41=27"      | "41d27f"
  padded      | :bcd_f           | "12   "      | "12ffff"
  empty       | :bcd             | ""           | ""
}

test "each packing has the usual bytes" {
  example = each(Example.all)
  bytes = pack(example.packing, example.content)
  expect codec.hex(bytes) == example.bytes_in_hex
  expect unpack(example.packing, bytes, example.content.size) == example.content.bytes
}

test "a digit in the filler's place isn't thrown away" {
  expect unpack(each(Packing.bcd, Packing.bcd_f, Packing.bcd_0), [0x12, 0x34], 3) is none
}

test "bytes that can't be the packed form are refused" {
  expect unpack(:hex, "4G", 1) is none
  expect unpack(each(Packing.all), "123", 4) is none
}

type Digit = u8 where '0' <= it <= '9'

test "digits read back as they were packed" (packing: Packing, digits: List<Digit>) {
  content = digits.map(digit => u8(digit))
  expect unpack(packing, pack(packing, content), content.size) == content
}
