// A slow, plain model of a whole rehearsal, for any two tables.
//
// It follows README.md and NOTES.md, and shares no function with the program, so that one slip
// can't change both. It knows fields by their names, and writes messages as lines of hex.
import ./field { Field, Kind, Packing }

pub data Table { type_packing: Packing, bitmap_packing: Packing, rows: List<Field> }

// `contents` has each field's content by its name.
pub data Letter { message_type: Int, contents: Map<Text, Text> }

pub fn Table.row(self, name: Str) -> Field? { @rows.first_where(row => row.name == name) }

// The rows of the fields that `letter` has, in the order that they're written.
fn Table.rows_in(self, letter: Letter) -> List<Field> {
  @rows.filter(row => letter.contents.has(row.name)).sorted_by(row => row.number)
}

pub fn Table.line(self, letter: Letter) -> Text {
  rows = @rows_in(letter)
  is_long = rows.any(row => row.number > 64)
  var bits = if is_long { "1" } else { "0" }
  for number in 2..=(if is_long { 128 } else { 64 }) {
    bits.add(if rows.any(row => row.number == number) { "1" } else { "0" })
  }

  bitmap = bits.bytes.chunks(4).map(four => (four.parse_digits(2) else never).hex(1)).join("")
  var line = packed(letter.message_type.zero_pad(4), @type_packing)
  line.add(if @bitmap_packing is :hex { in_hex(bitmap.upper_ascii()) } else { bitmap })
  for row in rows {
    content = letter.contents[row.name]
    signs = if row.kind is :signed_amount { 1 } else { 0 }
    line.add(prefix(row, content.size) + in_hex(content[..signs]))
    line.add(packed(content[signs..], row.packing))
  }

  line.upper_ascii() + "\n"
}

fn in_hex(text: Str) -> Text { text.bytes.map(byte => Int(byte).hex(2)).join("") }

fn packed(content: Str, packing: Packing) -> Text {
  halves = content.replace("=", "D").replace(" ", "F")
  odd = content.size % 2
  match packing {
    :plain => in_hex(content)
    :hex => in_hex(in_hex(content).upper_ascii())
    :bcd => "0".repeat(odd) + halves
    :bcd_f => halves + "F".repeat(odd)
    :bcd_0 => halves + "0".repeat(odd)
  }
}

fn prefix(row: Field, size: Int) -> Text {
  match row.prefix {
    :fixed => ""
    :ll => in_hex(size.zero_pad(2))
    :lll => in_hex(size.zero_pad(3))
    :llll => in_hex(size.zero_pad(4))
    :ll_bcd => size.zero_pad(2)
    :lll_bcd | :llll_bcd => size.zero_pad(4)
    :binary1 => size.hex(2)
    :binary2 => size.hex(4)
  }
}

pub fn is_always_full(row: Field) -> Bool { row.prefix is :fixed and row.padding is :unpadded }

pub fn padded(value: Str, row: Field) -> Text {
  match row.padding {
    :unpadded => value
    :zeros => value.pad_start(row.length, '0')
    :leading_spaces => value.pad_start(row.length, ' ')
    :spaces => value.pad_end(row.length, ' ')
  }
}

// Takes off the padding a character at a time, while there are more than `keep`.
pub fn unpadded(content: Str, row: Field, keep: Int = 0) -> Text {
  if content.size <= keep or (content == "0" and row.padding is :zeros) { return content }
  shorter = match row.padding {
    :unpadded => none
    :zeros => content.strip_prefix("0")
    :leading_spaces => content.strip_prefix(" ")
    :spaces => content.strip_suffix(" ")
  }

  unpadded(shorter else return content, row, keep)
}

// The report's words for why a message wasn't written.
pub data Refused { why: Text }

fn label(row: Field) -> Text { "field {row.number} ({row.name})" }

// The digits after a sign are like an amount in a field that's one shorter.
pub fn after_sign(row: Field) -> Field { Field { ..row, kind: :amount, length: row.length - 1 } }

// The report's lengths count the `signs` that have been taken off.
pub fn carried(content: Str, from: Field, to: Field, signs: Int = 0) -> Text {
  if from.kind is :signed_amount {
    return content[..1] + carried(content[1..], after_sign(from), after_sign(to), signs: 1)
  }

  value = unpadded(content, from, if is_always_full(to) { to.length } else { 0 })
  size = "its length is {value.size + signs}"
  is_spaced = from.kind is :text and to.padding is :spaces | :leading_spaces
  characters = if is_spaced { unpadded(value, to) } else { value }
  problem = if value.size > to.length {
    "is too long: {size}, and there's room for {to.length + signs}"
  } else if (is_always_full(to) and value.size < to.length)
      or (to.padding is :zeros and value == "") {
    "is too short: {size}, and has to be {to.length + signs}"
  } else if to.kind is :amount | :digits | :card | :track
      and characters.bytes.any(c => not c.is_digit() and (c != '=' or to.kind is not :track)) {
    "has a character that the other dialect doesn't allow"
  } else if to.padding is :zeros
      and to.kind is not :amount
      and not is_always_full(from)
      and value.starts_with("0")
      and value != "0" {
    "has a leading zero that the other dialect would take for padding"
  } else {
    return padded(value, to)
  }

  fail Refused { why: "{label(from)} {problem}" }
}

// A row of the code table, as its cells. The message type's name is "type".
pub data CodeRow { name: Text, in_old: Text, in_new: Text, way: Text }

// The row's code and its translation, if it's read for this stream: "requests" or "replies".
fn CodeRow.cells_for(self, stream: Str) -> (Text, Text)? {
  if @way != "" and @way != "both" and @way != stream { return none }
  if stream == "requests" { return (@in_old, @in_new) }
  if @name == "type" { none } else { (@in_new, @in_old) }
}

fn translation_of(codes: [CodeRow], stream: Str, content: Str, from: Field, to: Field) -> Text? {
  for row in codes.filter(row => row.name == from.name) {
    (code, translation) = row.cells_for(stream) else continue
    if padded(code, from) == content { return padded(translation, to) }
  }

  none
}

pub fn coded(codes: [CodeRow], stream: Str, content: Str, from: Field, to: Field) -> Text {
  if not codes.any(row => row.name == from.name) { return carried(content, from, to) }
  translation_of(codes, stream, content, from, to) else {
    code = unpadded(content, from)
    is_shown = 1 <= code.size <= 6 and code.bytes.all(c => c is '0'..='9' | 'A'..='Z' | 'a'..='z')
    what = if is_shown { "the code {code}, which" } else { "a code that" }
    fail Refused { why: "{label(from)} has {what} has no translation" }
  }
}

const type_row = Field { number: 0, name: "type", kind: :digits, length: 4 }

pub fn new_type(codes: [CodeRow], old_type: Int) -> Int? {
  if not codes.any(row => row.name == "type") { return old_type }
  (try translation_of(codes, "requests", old_type.zero_pad(4), type_row, type_row)).to_int()
}

fn is_code(cell: Str, row: Field) -> Bool {
  (row.kind is :text or (row.kind is :digits and cell.bytes.all(c => c.is_digit())))
    and 1 <= cell.size <= row.length
    and (cell.size == row.length or not is_always_full(row))
    and (row.number != 0 or "02468".has(cell[2]))
}

// Whether the row may follow the earlier ones.
pub fn CodeRow.is_good(self, earlier: [CodeRow], old_table: Table, new_table: Table) -> Bool {
  if @name == "type" and @way == "replies" { return false }
  in_old = if @name == "type" { type_row } else { old_table.row(@name) else return false }
  in_new = if @name == "type" { type_row } else { new_table.row(@name) else return false }
  if not is_code(@in_old, in_old) or not is_code(@in_new, in_new) { return false }
  for (stream, from, to) in [("requests", in_old, in_new), ("replies", in_new, in_old)] {
    (code, translation) = @cells_for(stream) else continue
    given = translation_of(earlier, stream, padded(code, from), from, to) else continue
    if given != padded(translation, to) { return false }
  }

  true
}

fn translated(letter: Letter, from: Table, to: Table, codes: [CodeRow], stream: Str) -> Letter {
  var contents = Map<Text, Text>()
  for row in from.rows_in(letter) {
    if to.row(row.name) is some(other) {
      contents[row.name] = coded(codes, stream, letter.contents[row.name], row, other)
    } else if row.kind is :amount | :signed_amount {
      fail Refused { why: "{label(row)} is an amount with nowhere to go" }
    }
  }

  Letter { message_type: letter.message_type, contents }
}

fn card_in(letter: Letter, table: Table, kind: Kind) -> Text? {
  row = try table.rows_in(letter).first_where(row => row.kind == kind)
  number = "{unpadded(letter.contents[row.name], row).cut('=').0}"
  if number == "" { none } else { number }
}

fn card_numbers(letter: Letter, table: Table) -> List<Text> {
  [Kind.card, :track].filter_map(kind => card_in(letter, table, kind))
}

fn heading(stream: Str, position: Int, letter: Letter, table: Table) -> Text {
  name = "{stream} {position} ({letter.message_type.zero_pad(4)}"
  number = card_numbers(letter, table).first() else return "{name})"
  shown = if number.size < 12 { "" } else { number.last_bytes(4) }
  "{name}, card {shown.pad_start(number.size, '*')})"
}

// A request that was written. `original` is the position of the one that it's a copy of, or else
// its own. An original has the positions of the replies that were written for it and its copies,
// and the first of them as the old system got it.
pub data Sent {
  position: Int,
  original: Int,
  in_old: Letter,
  in_new: Letter,
  answered_by: List<Int> = [],
  first_reply: Letter? = none,
}

// The streams are in hex.
pub data Model {
  old_table: Table,
  new_table: Table,
  codes: List<CodeRow>,
  sent: List<Sent> = [],
  requests: Text = "",
  replies: Text = "",
  report: Text = "",
  differing_repeats: Size = 0,
  differing_replies: Size = 0,
}

fn Model.matching_contents(self, letter: Letter) -> List<Text?> {
  @old_table.rows.filter(row => row.role is :matching).map(row => letter.contents.get(row.name))
}

fn Model.has_matching_field(self, letter: Letter) -> Bool {
  @matching_contents(letter).any(content => content is not none)
}

fn Model.in_new(self, request: Letter) -> Letter {
  message_type = new_type(@codes, request.message_type)
    else fail Refused { why: "its type has no translation" }
  translated(Letter { ..request, message_type }, @old_table, @new_table, @codes, "requests")
}

fn Model.originals(self) -> List<Sent> { @sent.filter(sent => sent.original == sent.position) }

fn Model.is_repeat_of(self, earlier: Sent, in_old: Letter, in_new: Letter) -> Bool {
  compared =
    @old_table.rows.filter(row => row.role is not :ordinary or row.kind is :amount | :signed_amount)
  in_card_fields = [in_old, earlier.in_old].filter_map(one => card_in(one, @old_table, :card))
  @has_matching_field(in_old)
    and in_old.message_type == (earlier.in_old.message_type | 1)
    and in_new.message_type / 2 == earlier.in_new.message_type / 2
    and compared.all(row => in_old.contents.get(row.name) == earlier.in_old.contents.get(row.name))
    and Set.of(card_numbers(in_old, @old_table)) == Set.of(card_numbers(earlier.in_old, @old_table))
    and Set.of(in_card_fields).size < 2
}

// Lists how two messages in the old dialect differ, and returns whether they do.
fn Model.compare(edit self, name: Str, later: Letter, earlier_name: Str, earlier: Letter) -> Bool {
  rows = @old_table.rows.filter(row => {
    row.kind is not :binary and later.contents.get(row.name) != earlier.contents.get(row.name)
  })

  for row in rows.sorted_by(row => row.number) {
    @report.add("{name}: differs: {label(row)} isn't what {earlier_name} had\n")
  }

  rows.size > 0
}

pub fn Model.request(edit self, position: Int, request: Letter) {
  name = heading("request", position, request, @old_table)
  in_new = @in_new(request) catch refused {
    @report.add("{name}: refused: {refused.why}\n")
    return
  }

  repeated = @originals().first_where(earlier => @is_repeat_of(earlier, request, in_new))
  @sent.push(Sent { position, original: repeated?.position else position, in_old: request, in_new })
  @requests.add(@new_table.line(in_new))
  for row in @old_table.rows_in(request).filter(row => not in_new.contents.has(row.name)) {
    @report.add(
      if row.role is :echo and @has_matching_field(request) {
        "{name}: held: {label(row)} isn't in the new table, and is kept for the reply\n"
      } else {
        "{name}: dropped: {label(row)} isn't in the other table\n"
      }
    )
  }

  original = repeated else return
  if @compare(name, request, "request {original.position}", original.in_old) {
    @differing_repeats += 1
  }
}

// Returns the index in `sent` of the original that this reply answers.
fn Model.request_for(self, reply: Letter) -> Int {
  if not @has_matching_field(reply) {
    fail Refused { why: "it has none of the fields that match a reply to its request" }
  }

  matching = @old_table.rows_in(reply).filter(row => row.role is :matching)
  fitting = @originals().filter(sent => {
    sent.in_new.message_type / 2 + 5 == reply.message_type / 2
      and matching.all(row => sent.in_new.contents.get(row.name) == reply.contents[row.name])
  })

  sent = fitting.first_where(sent => @matching_contents(sent.in_new) == @matching_contents(reply))
    else fail Refused { why: "it matches no request that was written" }
  if fitting is [first, second, ..] {
    fail Refused { why: "it matches both request {first.position} and request {second.position}" }
  }

  if sent.answered_by.size >= @sent.count(other => other.original == sent.position) {
    fail Refused { why: "reply {sent.answered_by[0]} has already answered its request" }
  }

  asked = Set.of(card_numbers(sent.in_old, @old_table))
  is_swapped = card_in(sent.in_old, @old_table, :card) is some(ours)
    and card_in(reply, @new_table, :card) is some(theirs)
    and ours != theirs
  if is_swapped or (asked.size > 0 and not asked.has_all(Set.of(card_numbers(reply, @new_table)))) {
    fail Refused { why: "it matches request {sent.position}, but names another card" }
  }

  @sent.find_where(other => other.position == sent.position) else never
}

fn Model.answer(edit self, position: Int, reply: Letter, name: Str) {
  edit sent = @sent[@request_for(reply)]
  var own = copy reply, restored = Map<Text, Text>()
  lent = @old_table.rows_in(sent.in_old).filter(row => row.role is not :ordinary)
  for row in lent {
    answered = reply.contents.get(row.name)
    if answered is none or answered == sent.in_new.contents.get(row.name) {
      _ = own.contents.swap_remove(row.name)
      restored[row.name] = sent.in_old.contents[row.name]
    }
  }

  var in_old = translated(own, @new_table, @old_table, @codes, "replies")
  in_old.message_type = (sent.in_old.message_type / 2 + 5) * 2 + reply.message_type % 2
  for field_name, content in restored { in_old.contents[field_name] = content }
  sent.answered_by.push(position)
  @replies.add(@old_table.line(in_old))
  for row in @new_table.rows_in(reply).filter(row => @old_table.row(row.name) is none) {
    @report.add("{name}: dropped: {label(row)} isn't in the other table\n")
  }

  for row in lent.filter(row => in_old.contents[row.name] != sent.in_old.contents[row.name]) {
    @report.add("{name}: changed: {label(row)} isn't what request {sent.position} had\n")
  }

  first = sent.first_reply else in_old
  sent.first_reply = first
  if @compare(name, in_old, "reply {sent.answered_by[0]}", first) { @differing_replies += 1 }
}

pub fn Model.reply(edit self, position: Int, reply: Letter) {
  name = heading("reply", position, reply, @new_table)
  @answer(position, reply, name) catch refused { @report.add("{name}: refused: {refused.why}\n") }
}

// Lists the requests that are still waiting once the replies have ended, and returns their count.
pub fn Model.finish(edit self) -> Int {
  answered = @sent.filter(sent => sent.answered_by.size > 0).map(sent => sent.position)
  waiting = @sent.filter(sent => not answered.has(sent.original))
  for sent in waiting {
    name = heading("request", sent.position, sent.in_old, @old_table)
    @report.add("{name}: unanswered: no reply was written for it\n")
  }

  waiting.size
}
