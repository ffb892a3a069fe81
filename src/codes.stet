// Reads the table that says which code in one dialect stands for which in the other.
import csv
import ./carry
import ./dialect { Dialect }
import ./field { Field, is_padded }
import ./message { MessageType, RequestType }
import ./sheet { BadTable, cell, cell_or, expected, one_of }

// Has the fields that cross only by their rows, by their numbers in the dialect that's being read.
// Each maps a content to its translation, both with their padding.
pub type Codebook = Map<Int, Map<List<u8>, List<u8>>>

// Has the new type for each request's old one. If it's empty, types cross unchanged.
pub type TypeRows = Map<MessageType, RequestType>

// `forward` is for requests, and `backward` for replies.
pub data Codes { types: TypeRows = Map(), forward: Codebook = Map(), backward: Codebook = Map() }

// Whether each of the book's fields is digits or text in both dialects, and so no amount or card.
pub spec fn suits(book: Codebook, from: Dialect, to: Dialect) -> Bool {
  every number, _ in book {
    from.fields.get(number) is some(field)
      and field.kind is :digits | :text
      and every _, other in to.fields {
        if other.name == field.name { other.kind is :digits | :text }
      }
  }
}

type Way = both | requests | replies

const columns = ["name", "old", "new", "way"]

pub fn parse(text: Str, old_dialect: Dialect, new_dialect: Dialect) -> Codes {
  claim if succeeds {
    suits(result.forward, old_dialect, new_dialect)
      and suits(result.backward, new_dialect, old_dialect)
  }

  var reader = sheet.open(text, columns), codes = Codes {}
  while sheet.next_row(edit reader) {
    invariant suits(codes.forward, old_dialect, new_dialect)
    invariant suits(codes.backward, new_dialect, old_dialect)

    name = cell(reader, "name")
    if name == old_dialect.message_type.name {
      read_type_row(reader, old_dialect.message_type, new_dialect.message_type, edit codes.types)
    } else {
      (some(in_old), some(in_new)) = (
        digits_or_text(old_dialect, name),
        digits_or_text(new_dialect, name),
      ) else fail expected(reader, "name", "that of a digits or text field that's in both tables")
      read_field_row(reader, in_old, in_new, edit codes)
    }
  }

  codes
}

fn read_type_row(reader: csv.Reader, in_old: Field, in_new: Field, edit types: TypeRows) {
  if way_in(reader) is :replies { fail expected(reader, "way of a type", "both or requests") }
  old_type = type_in(reader, "old", in_old)
  new_type = type_in(reader, "new", in_new)
  if not add(edit types, old_type, new_type) { fail clash(reader, "old") }
}

fn read_field_row(reader: csv.Reader, in_old: Field, in_new: Field, edit codes: Codes) {
  claim if succeeds {
    every number: Int {
      codes.forward.has(number) == (number == in_old.number or (old codes).forward.has(number))
        and codes.backward.has(number)
          == (number == in_new.number or (old codes).backward.has(number))
    }
  }

  way = way_in(reader)
  old_code = code_in(reader, "old", in_old)
  new_code = code_in(reader, "new", in_new)

  // A row for one way still stops the field's values from crossing untranslated in the other.
  edit forward = codes.forward.get_or_insert(in_old.number, Map())
  if way is not :replies and not add(edit forward, old_code, new_code) { fail clash(reader, "old") }

  edit backward = codes.backward.get_or_insert(in_new.number, Map())
  if way is not :requests and not add(edit backward, new_code, old_code) {
    fail clash(reader, "new")
  }
}

fn way_in(reader: csv.Reader) -> Way {
  Way.from_name(cell_or(reader, "way", "both")) else fail expected(reader, "way", one_of(Way.all))
}

fn type_in(reader: csv.Reader, column: Str, field: Field) -> RequestType {
  digits = code_in(reader, column, field)
  number = digits.parse_digits(10) else panic("the message type's field holds four digits")
  RequestType.of(number) else fail expected(reader, "{column} type", "a request's")
}

fn digits_or_text(dialect: Dialect, name: Str) -> read Field? {
  claim if result is some(field) {
    dialect.fields.get(field.number) == field
      and field.name == name
      and field.kind is :digits | :text
  }

  for _, field in dialect.fields {
    if field.name == name and field.kind is :digits | :text { return field }
  }

  none
}

// Returns the content that the cell stands for.
fn code_in(reader: csv.Reader, column: Str, field: Field) -> List<u8> {
  code = cell(reader, column)
  if code.is_empty() {
    fail BadTable { line: reader.line, problem: "the {column} code is blank" }
  }

  content_of(code, field)
    else fail BadTable { line: reader.line, problem: "the {column} code doesn't fit its field" }
}

fn content_of(code: [u8], field: Field) -> List<u8>? {
  claim if result is some(content) {
    field.can_hold(content) and is_padded(content, code, field.padding)
  }

  if code.size > field.length { return none }
  content = carry.pad(code, field.padding, field.length)
  if field.can_hold(content) { content } else { none }
}

// Returns false if the code already has another translation.
fn add<K: Key + Copy + Owned, V: Equal + Copy + Owned>(
  edit rows: Map<K, V>,
  code: K,
  translation: V,
) -> Bool {
  claim result == (rows.get(code) == translation)
  claim rows.get(code) == ((old rows).get(code) else translation)
  claim every other: K { other == code or rows.get(other) == (old rows).get(other) }

  rows.get_or_insert(code, translation) == translation
}

fn clash(reader: csv.Reader, column: Str) -> BadTable {
  BadTable {
    line: reader.line,
    problem: "an earlier row gives the {column} code another translation",
  }
}
