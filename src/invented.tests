// Invents two tables and their traffic from a seed. Values are short and have few characters, so
// that they often collide, fill their fields and look like padding.
import random { Rng }
import ./field { Field, Kind, Length, Packing, Padding, Prefix, Role }
import ./model { CodeRow, Letter, Table }

pub data Traffic {
  old_table: Table,
  new_table: Table,
  requests: List<Letter>,
  replies: List<Letter>,
  codes: List<CodeRow> = [],
  bad_codes: List<CodeRow> = [],  // Each of these is bad if it follows `codes`.
}

const names: List<(Text, Kind)> = [
  ("card", :card),
  ("track", :track),
  ("amount", :amount),
  ("fee", :amount),
  ("signed fee", :signed_amount),
  ("trace", :digits),
  ("account", :digits),
  ("terminal", :text),
  ("branch", :text),
  ("pin", :binary),
]

// Both tables draw on these, so one number often means two things. They include the ends of each
// bitmap, and of a byte in it.
const numbers: List<Int> = [2, 3, 8, 9, 28, 35, 63, 64, 65, 66, 128]

pub const cards: List<Text> = ["4000001234567899", "5100009876547899", "0400001234567899"]

pub fn traffic(seed: u64, has_codes: Bool = false) -> Traffic {
  var rng = random.new(seed)
  (old_table, new_table) = tables(edit rng)
  var requests = List<Letter>()
  for _ in 0..8 { requests.push(request(edit rng, old_table, requests)) }
  var codes = List<CodeRow>(), bad_codes = List<CodeRow>()
  if has_codes {
    for row in code_rows(edit rng, old_table, new_table, requests) {
      if row.is_good(codes, old_table, new_table) { codes.push(row) } else { bad_codes.push(row) }
    }
  }

  var replies = List<Letter>()
  for _ in 0..10 {
    replies.push(reply(edit rng, old_table, new_table, codes, pick(edit rng, requests)))
  }

  Traffic { old_table, new_table, requests, replies, codes, bad_codes }
}

// Traffic with four matching fields, each of which is absent, empty or one digit. Every request has
// its own amount, which shows whose fields a reply has borrowed.
pub fn lookalikes(seed: u64) -> Traffic {
  var rng = random.new(seed)
  var rows: List<Field> = [
    Field { number: 2, name: "amount", kind: :amount, length: 2, prefix: :ll, role: :echo },
  ]
  for number in 3..=6 {
    rows.push(Field {
      number,
      name: "key {number}",
      kind: :digits,
      length: 1,
      prefix: :ll,
      role: :matching,
    })
  }

  var requests = List<Letter>(), replies = List<Letter>()
  for amount in 0..rng.between(1, 20) {
    var letter = Letter { message_type: pick(edit rng, [100, 200, 200, 201]), contents: Map() }
    for row in rows[1..] {
      if rng.chance(0.6) { letter.contents[row.name] = pick(edit rng, ["", "1", "1"]) }
    }

    var answer = Letter { ..letter, message_type: letter.message_type + 10 }
    answer.contents.retain((_, _) => rng.chance(0.9))
    replies.push(answer)
    letter.contents["amount"] = "{amount}"
    requests.push(letter)
  }

  rng.shuffle(edit replies)
  table = table_of(edit rng, rows)
  Traffic { old_table: table, new_table: table, requests, replies }
}

// Traffic in which most requests send an earlier one again, with a fresh MAC and now and then
// another change. Some are refused for their shop, and the codes may make others alike.
pub fn repeats(seed: u64) -> Traffic {
  var rng = random.new(seed)
  var rows: List<Field> = [
    Field { number: 2, name: "card", kind: :card, length: 16, prefix: :ll },
    Field { number: 4, name: "amount", kind: :amount, length: 1 },
    Field { number: 35, name: "track", kind: :track, length: 19, prefix: :ll },
    Field { number: 60, name: "branch", kind: :text, length: 1 },
  ]
  for edit row in rows { row.role = pick(edit rng, [Role.ordinary, :echo]) }
  rows += [
    Field { number: 11, name: "trace", kind: :digits, length: 1, role: :matching },
    Field { number: 41, name: "terminal", kind: :digits, length: 1, role: :matching },
    Field { number: 64, name: "MAC", kind: :binary, length: 2 },
  ]
  shop = Field { number: 43, name: "shop", kind: :text, length: 4, prefix: :ll }
  old_table = table_of(edit rng, rows + [shop])
  new_table = table_of(edit rng, rows + [Field { ..shop, length: 3 }])

  var requests = List<Letter>()
  for _ in 0..rng.between(1, 12) {
    var letter = Letter { message_type: 0, contents: Map() }
    if rng.chance(0.75) and rng.choice(requests) is some(earlier) {
      letter = earlier
      letter.message_type |= pick(edit rng, [0, 1, 1, 1])
      if rng.chance(0.1) { letter.message_type = pick(edit rng, [401, 421]) }
      redraw(edit rng, edit letter, old_table, row => if row.name == "MAC" { 1.0 } else { 0.08 })
    } else {
      letter.message_type = pick(edit rng, [400, 420, 420, 421])
      redraw(edit rng, edit letter, old_table, _ => 1.0)
    }

    requests.push(letter)
  }

  codes = merging_codes(edit rng)
  var replies = List<Letter>()
  for _ in 0..2 * requests.size {
    replies.push(reply(edit rng, old_table, new_table, codes, pick(edit rng, requests)))
  }

  Traffic { old_table, new_table, requests, replies, codes }
}

// May send several types, or several terminals, as one.
fn merging_codes(edit rng: Rng) -> List<CodeRow> {
  var codes = List<CodeRow>()
  if rng.chance(0.5) {
    for in_old in ["0400", "0401", "0420", "0421"] {
      in_new = pick(edit rng, ["1420", "1420", "1421", "1220"])
      codes.push(CodeRow { name: "type", in_old, in_new, way: "" })
    }
  }

  if rng.chance(0.5) {
    for in_old in ["0", "1", "9"] {
      codes.push(CodeRow { name: "terminal", in_old, in_new: "1", way: "requests" })
    }
  }

  codes
}

pub fn csv(table: Table) -> Text {
  var text = "field,name,kind,length,prefix,packing,padding,role\n"
  text.add("0,type,digits,4,,{table.type_packing},,\n1,bitmap,binary,8,,{table.bitmap_packing},,\n")
  for row in table.rows {
    text.add("{row.number},{row.name},{row.kind},{row.length},")
    text.add("{row.prefix},{row.packing},{row.padding},{row.role}\n")
  }

  text
}

pub fn codes_csv(codes: [CodeRow]) -> Text {
  "name,old,new,way\n"
    + codes.map(row => "{row.name},{row.in_old},{row.in_new},{row.way}\n").join("")
}

fn pick<T: Copy>(edit rng: Rng, choices: [T]) -> T { rng.choice(choices) else never }

// The trace is always a matching field, so that most replies get as far as looking for a request.
fn tables(edit rng: Rng) -> (Table, Table) {
  old_numbers = rng.sample(numbers, names.size)
  new_numbers = rng.sample(numbers, names.size)
  var old_rows = List<Field>(), new_rows = List<Field>()
  for i, (name, kind) in names {
    length = match kind {
      :card => 16
      :track => 19
      :signed_amount => rng.between(3, 5)
      else => rng.between(2, 4)
    }

    var old_row = row(edit rng, old_numbers[i], name, kind, length)
    new_kind = if kind is :digits | :text and rng.chance(0.2) {
      pick(edit rng, [Kind.digits, :text])
    } else {
      kind
    }

    new_row =
      row(edit rng, new_numbers[i], name, new_kind, length + pick(edit rng, [-1, 0, 0, 1, 1, 2]))
    is_in_old = name == "trace" or rng.chance(0.9)
    is_in_new = name == "trace" or rng.chance(0.85)
    old_row.role =
      pick(edit rng, [Role.ordinary, :echo, :echo, if is_in_new { :matching } else { :echo }])
    if name == "trace" { old_row.role = :matching }
    if is_in_old { old_rows.push(old_row) }
    if is_in_new { new_rows.push(new_row) }
  }

  (table_of(edit rng, old_rows), table_of(edit rng, new_rows))
}

fn table_of(edit rng: Rng, take rows: List<Field>) -> Table {
  rng.shuffle(edit rows)
  Table {
    type_packing: pick(edit rng, packings(:digits)),
    bitmap_packing: pick(edit rng, packings(:binary)),
    rows,
  }
}

fn packings(kind: Kind) -> List<Packing> {
  match kind {
    :text => [:plain]
    :binary => [:plain, :hex]
    else => [:plain, :bcd, :bcd_f, :bcd_0]
  }
}

fn paddings(kind: Kind) -> List<Padding> {
  match kind {
    :binary => [:unpadded]
    :card | :track => [:unpadded, :spaces, :leading_spaces]
    else => [:unpadded, :zeros, :zeros, :spaces, :leading_spaces]
  }
}

fn row(edit rng: Rng, number: Int, name: Str, kind: Kind, length: Int) -> Field {
  prefix = if rng.chance(0.5) { Prefix.fixed } else { pick(edit rng, Prefix.all) }
  padding = if prefix is :fixed { pick(edit rng, paddings(kind)) } else { Padding.unpadded }
  Field { number, name, kind, length, prefix, packing: pick(edit rng, packings(kind)), padding }
}

fn content(edit rng: Rng, row: Field) -> Text {
  if row.kind is :signed_amount {
    sign = if rng.chance(0.5) { "C" } else { "D" }
    return sign + content(edit rng, model.after_sign(row))
  }

  characters = match row.kind {
    :text => "01 A"
    :binary => "0 \u{0}\u{7f}"
    else => "0019"
  }

  var value = match row.kind {
    :card => if rng.chance(0.1) { "" } else { pick(edit rng, cards) }
    :track => pick(edit rng, cards) + "=27"
    else => ""
  }

  size = if model.is_always_full(row) {
    row.length
  } else if row.kind is :card | :track {
    min(value.size, row.length)
  } else {
    rng.between(if row.kind is :amount { 1 } else { 0 }, row.length)
  }

  while value.size < size { value.push_char(Char(pick(edit rng, characters.bytes))) }
  model.padded(value[..size], row)
}

// Keeps each of the table's fields as it is in `letter`, or else redraws it or leaves it out.
fn redraw(edit rng: Rng, edit letter: Letter, table: Table, chance: fn(Field) -> F64) {
  for row in table.rows {
    if not rng.chance(chance(row)) { continue }
    _ = letter.contents.swap_remove(row.name)
    if rng.chance(if row.name == "trace" { 0.9 } else { 0.5 }) {
      letter.contents[row.name] = content(edit rng, row)
    }
  }
}

// Some requests repeat an earlier one, exactly or nearly.
fn request(edit rng: Rng, table: Table, earlier: [Letter]) -> Letter {
  var letter = Letter { message_type: pick(edit rng, [100, 200, 200, 420, 1200]), contents: Map() }
  var chance = 1.0
  if rng.chance(0.3) and rng.choice(earlier) is some(original) {
    letter = original
    letter.message_type |= rng.below(2)
    chance = pick(edit rng, [0.0, 0.2])
  }

  redraw(edit rng, edit letter, table, _ => chance)
  letter
}

// Gives some of the fields, and often the type, a row or two for each request. Many rows are bad.
fn code_rows(
  edit rng: Rng,
  old_table: Table,
  new_table: Table,
  requests: [Letter],
) -> List<CodeRow> {
  ways: List<Text> = ["", "both", "requests", "replies"]
  var rows = List<CodeRow>()
  for from in old_table.rows {
    if from.kind is :binary or not rng.chance(0.3) { continue }
    to = new_table.row(from.name) else from
    for letter in requests + requests {
      asked = letter.contents.get(from.name) else content(edit rng, from)
      in_old = cell_for(edit rng, asked, from)
      answered = content(edit rng, to)
      in_new = cell_for(edit rng, answered, to)
      rows.push(CodeRow { name: from.name, in_old, in_new, way: pick(edit rng, ways) })
    }
  }

  if rng.chance(0.6) {
    for letter in requests {
      in_old = (if rng.chance(0.9) { letter.message_type } else { 210 }).zero_pad(4)
      in_new = pick(edit rng, [200, 1200, 1200, 1201, 1420, 1804, 1210]).zero_pad(4)
      rows.push(CodeRow { name: "type", in_old, in_new, way: pick(edit rng, ways) })
    }
  }

  rng.shuffle(edit rows)
  rows
}

// A cell may keep some of its padding, and now and then has a character too many.
fn cell_for(edit rng: Rng, code: Str, row: Field) -> Text {
  cell = model.unpadded(code, row, rng.below(4))
  "{cell.trim()}{if rng.chance(0.05) { pick(edit rng, ["0", "A"]) } else { "" }}"
}

// A reply echoes what it can of its request, even of one that was refused. Then it changes or
// leaves out some fields, though seldom a matching one, and takes some codes from the rows.
fn reply(
  edit rng: Rng,
  old_table: Table,
  new_table: Table,
  codes: [CodeRow],
  request: Letter,
) -> Letter {
  sent_type = model.new_type(codes, request.message_type) else request.message_type
  original = if rng.chance(0.1) { 200 } else { sent_type / 2 * 2 }
  var letter = Letter { message_type: original + pick(edit rng, [10, 10, 11]), contents: Map() }
  for from in old_table.rows {
    asked = request.contents.get(from.name) else continue
    to = new_table.row(from.name) else continue
    letter.contents[from.name] = model.coded(codes, "requests", asked, from, to) catch _ {
      continue
    }
  }

  redraw(edit rng, edit letter, new_table, row => {
    if old_table.row(row.name)?.role == Role.matching { 0.05 } else { 0.4 }
  })

  for code in codes {
    to = new_table.row(code.name) else continue
    if rng.chance(0.03) { letter.contents[code.name] = model.padded(code.in_new, to) }
  }

  letter
}
