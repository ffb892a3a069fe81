// Reads the table that says which code in one dialect stands for which in the other.
import csv
import ./carry
import ./dialect { Dialect }
import ./field { Field, is_padded }
import ./sheet { BadTable, cell, cell_or, expected, one_of }

// Has the fields that cross only by their rows, by their numbers in the dialect that's being read.
// Each maps a content to its translation, both with their padding.
pub type Codebook = Map<Int, Map<List<u8>, List<u8>>>

// `forward` is for requests, and `backward` for replies.
pub data Codes { forward: Codebook = Map(), backward: Codebook = Map() }

// Whether each of the book's fields is digits or text in both dialects, and so no amount or card.
pub spec fn suits(book: Codebook, from: Dialect, to: Dialect) -> Bool {
  every number, _ in book {
    from.fields.get(number) is some(field)
      and field.kind is :digits | :text
      and every _, other in to.fields {
        if other.name == field.name { other.kind is :digits | :text }
      }
  }
}

type Way = both | requests | replies

const columns = ["name", "old", "new", "way"]

pub fn parse(text: Str, old_dialect: Dialect, new_dialect: Dialect) -> Codes {
  claim if succeeds {
    suits(result.forward, old_dialect, new_dialect)
      and suits(result.backward, new_dialect, old_dialect)
  }

  var reader = sheet.open(text, columns), codes = Codes {}
  while sheet.next_row(edit reader) {
    in_old = field_in(reader, old_dialect)
    in_new = field_in(reader, new_dialect)
    way = Way.from_name(cell_or(reader, "way", "both"))
      else fail expected(reader, "way", one_of(Way.all))
    old_code = code_in(reader, "old", in_old)
    new_code = code_in(reader, "new", in_new)

    // A row for one way still stops the field's values from crossing untranslated in the other.
    edit forward = codes.forward.get_or_insert(in_old.number, Map())
    if way is not :replies and not add(edit forward, old_code, new_code) {
      fail clash(reader, "old")
    }

    edit backward = codes.backward.get_or_insert(in_new.number, Map())
    if way is not :requests and not add(edit backward, new_code, old_code) {
      fail clash(reader, "new")
    }
  }

  codes
}

fn field_in(reader: csv.Reader, dialect: Dialect) -> read Field {
  name = cell(reader, "name")
  for _, field in dialect.fields {
    if field.name == name and field.kind is :digits | :text { return field }
  }

  fail expected(reader, "name", "that of a digits or text field that's in both tables")
}

// Returns the content that the cell stands for.
fn code_in(reader: csv.Reader, column: Str, field: Field) -> List<u8> {
  code = cell(reader, column)
  if code.is_empty() {
    fail BadTable { line: reader.line, problem: "the {column} code is blank" }
  }

  content_of(code, field)
    else fail BadTable { line: reader.line, problem: "the {column} code doesn't fit its field" }
}

fn content_of(code: [u8], field: Field) -> List<u8>? {
  claim if result is some(content) {
    field.can_hold(content) and is_padded(content, code, field.padding)
  }

  if code.size > field.length { return none }
  content = carry.pad(code, field.padding, field.length)
  if field.can_hold(content) { content } else { none }
}

// Returns false if the code already has another translation.
fn add<T: Key + Copy + Owned>(edit rows: Map<T, T>, code: T, translation: T) -> Bool {
  claim result == (rows.get(code) == translation)
  claim rows.get(code) == ((old rows).get(code) else translation)
  claim every other: T { other == code or rows.get(other) == (old rows).get(other) }

  rows.get_or_insert(code, translation) == translation
}

fn clash(reader: csv.Reader, column: Str) -> BadTable {
  BadTable {
    line: reader.line,
    problem: "an earlier row gives the {column} code another translation",
  }
}
