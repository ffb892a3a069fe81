// Reads the table that defines a dialect.
import csv
import ./field { Field, Kind, Length, Number, Packing, Padding, Prefix, Role }
import ./sheet { BadTable, cell, cell_or, expected, one_of }

// `fields` has those that a bitmap can announce, from 2 up.
pub type Dialect {
  pub readonly message_type: Field,
  pub readonly bitmap: Field,
  pub readonly fields: Map<Int, Field>,
}
  claim every number, field in @fields { field.number == number and number >= 2 }
  claim has_unique_names(@fields) and has_one_card_and_track(@fields)

  // A prefix can say any length that its field allows.
  claim every _, field in @fields { field.length <= field.prefix.max_length }
  claim is_header(@message_type, :digits, 4) and is_header(@bitmap, :binary, 8)

pub spec fn has_unique_names(fields: Map<Int, Field>) -> Bool {
  every number, field in fields {
    every other_number, other in fields {
      if field.name == other.name { number == other_number }
    }
  }
}

// Whether there's at most one of each.
pub spec fn has_one_card_and_track(fields: Map<Int, Field>) -> Bool {
  every number, field in fields {
    every other_number, other in fields {
      if field.kind is :card | :track and other.kind == field.kind { number == other_number }
    }
  }
}

pub spec fn Dialect.has_name(self, name: Str) -> Bool {
  any _, field in @fields { field.name == name }
}

const columns = ["field", "name", "kind", "length", "prefix", "packing", "padding", "role"]

pub fn parse(text: Str) -> Dialect {
  var fields = parse_rows(text)
  message_type = fields.swap_remove(0)
    else fail BadTable { line: none, problem: "there's no row for field 0, the message type" }
  bitmap = fields.swap_remove(1)
    else fail BadTable { line: none, problem: "there's no row for field 1, the bitmap" }
  Dialect { message_type, bitmap, fields }
}

fn parse_rows(text: Str) -> Map<Int, Field> {
  claim if succeeds {
    has_unique_names(result)
      and has_one_card_and_track(result)
      and every number, field in result { field.number == number and is_sound(field) }
  }

  var reader = sheet.open(text, columns)
  var fields = Map<Int, Field>()
  while sheet.next_row(edit reader) {
    row = parse_row(reader)
    if (problem_in(row) else clash_with(fields, row)) is some(problem) {
      fail BadTable { line: reader.line, problem }
    }

    fields[row.number] = row
  }

  fields
}

fn parse_row(reader: csv.Reader) -> Field {
  Field {
    number: number_in(cell(reader, "field"))
      else fail expected(reader, "field", "a number from 0 to 128"),
    name: cell(reader, "name"),
    kind: Kind.from_name(cell(reader, "kind")) else fail expected(reader, "kind", one_of(Kind.all)),
    length: length_in(cell(reader, "length"))
      else fail expected(reader, "length", "a number from 1 to 65535"),
    prefix: Prefix.from_name(cell_or(reader, "prefix", "fixed"))
      else fail expected(reader, "prefix", one_of(Prefix.all)),
    packing: Packing.from_name(cell_or(reader, "packing", "plain"))
      else fail expected(reader, "packing", one_of(Packing.all)),
    padding: Padding.from_name(cell_or(reader, "padding", "unpadded"))
      else fail expected(reader, "padding", one_of(Padding.all)),
    role: Role.from_name(cell_or(reader, "role", "ordinary"))
      else fail expected(reader, "role", one_of(Role.all)),
  }
}

fn number_in(text: Str) -> Number? { Number.of(try text.parse_digits(10)) }
fn length_in(text: Str) -> Length? { Length.of(try text.parse_digits(10)) }

table can_pack(kind: Kind, packing: Packing) -> Bool {
  _                | :plain => true
  :binary          | :hex   => true
  :binary or :text | _      => false
  _                | :hex   => false
  _                | _      => true
}

// A card or a track can begin with a zero, so zeros can't be its padding.
table can_pad(kind: Kind, padding: Padding) -> Bool {
  _               | :unpadded => true
  :binary         | _         => false
  :card or :track | :zeros    => false
  _               | _         => true
}

spec fn is_sound(row: Field) -> Bool {
  row.length <= row.prefix.max_length
    and (row.number != 0 or is_header(row, :digits, 4))
    and (row.number != 1 or is_header(row, :binary, 8))
}

fn problem_in(row: Field) -> Str? {
  claim if result is none { is_sound(row) }

  if row.name.is_empty() or row.name.char_list().any(c => c.is_unsafe_to_print()) {
    return "the name is blank or has a control character"
  }

  if row.length > row.prefix.max_length { return "the length is more than this prefix can say" }
  if row.kind is :signed_amount and row.length < 2 {
    return "a signed amount needs room for its sign and a digit"
  }

  if not can_pack(row.kind, row.packing) { return "this kind of field can't have this packing" }
  if not can_pad(row.kind, row.padding) { return "this kind of field can't have this padding" }
  if not row.is_fixed() and row.padding is not :unpadded { return "only a fixed field is padded" }
  if row.number == 0 and not is_header(row, :digits, 4) {
    return "the message type has to be 4 digits, with no prefix, padding or role"
  }

  if row.number == 1 and not is_header(row, :binary, 8) {
    return "the bitmap has to be binary and of length 8, with no prefix, padding or role"
  }

  none
}

fn is_header(row: Field, kind: Kind, length: Int) -> Bool {
  row.kind == kind
    and row.length == length
    and row.is_fixed()
    and row.padding is :unpadded
    and row.role is :ordinary
}

fn clash_with(earlier: Map<Int, Field>, row: Field) -> Str? {
  claim if result is none {
    every _, other in earlier {
      other.name != row.name and (other.kind != row.kind or row.kind is not :card | :track)
    }
  }

  for _, other in earlier {
    if other.number == row.number { return "an earlier row has the same field number" }
    if other.name == row.name { return "an earlier row has the same name" }
    if other.kind == row.kind and row.kind is :card | :track {
      return "a table can have only one card and one track"
    }
  }

  none
}
