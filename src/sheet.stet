// Reads a CSV table whose columns are known by their names, and says what's wrong with a bad one.
import csv

// A problem never quotes a cell, in case a file of traffic was given as a table by mistake.
pub data BadTable { line: Size?, problem: Text }

pub BadTable is Shown {
  fn text(self) -> Text {
    if @line is some(line) { "line {line}: {@problem}" } else { @problem }
  }
}

// The table has to have these columns, and may have others.
pub fn open(text: Str, columns: [Str]) -> csv.Reader {
  reader = csv.named_reader(text, ',') catch e { fail bad_csv(e) }
  for column in columns {
    if not reader.names.any(name => name == column) {
      fail BadTable { line: none, problem: "there's no column named {column}" }
    }
  }

  reader
}

// Returns false if no row is left.
pub fn next_row(edit reader: csv.Reader) -> Bool {
  reader.next() catch e { fail bad_csv(e) }
}

fn bad_csv(e: csv.ParseError) -> BadTable {
  BadTable { line: e.line, problem: "{e.kind.message()}" }
}

pub fn cell(reader: csv.Reader, column: Str) -> Str {
  (reader.get(column) else panic("the header was checked for every column")).trim()
}

pub fn cell_or(reader: csv.Reader, column: Str, if_blank: Str) -> Str {
  text = cell(reader, column)
  if text.is_empty() { if_blank } else { text }
}

pub fn one_of<T: Shown>(choices: [T]) -> Text {
  "one of " + choices.map(each_one => "{each_one}").join(", ")
}

pub fn expected(reader: csv.Reader, column: Str, what: Str) -> BadTable {
  BadTable { line: reader.line, problem: "the {column} has to be {what}" }
}
