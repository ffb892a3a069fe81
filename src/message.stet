// Reads and writes one message: its type, a bitmap, and the fields that the bitmap announces.
import cursor { Cursor }
import ./card { CardNumbers }
import ./dialect { Dialect }
import ./field { Field, Kind, Packing, Prefix }
import ./packing
import ./wire { field_bytes, fits, prefix_bytes }

// The four digits are the version, the class, the function and the origin, as in 0200.
pub type MessageType = Int where 0 <= it <= 9999

// A type's third digit is even in a request or an advice, and odd in the reply to one.
pub type RequestType = Int where 0 <= it <= 9999 and it / 10 % 2 == 0

// An odd last digit marks a repeat, so 0201 sends a 0200 again.
pub fn is_repeat(message_type: MessageType) -> Bool { message_type % 2 == 1 }

pub fn without_repeat_mark(message_type: MessageType) -> MessageType {
  if is_repeat(message_type) { message_type - 1 } else { message_type }
}

pub fn with_repeat_mark(message_type: MessageType) -> MessageType {
  without_repeat_mark(message_type) + 1
}

// `fields` has each field's content, by its number in the message's dialect.
pub data Message { message_type: MessageType, fields: Map<Int, List<u8>> }

pub fn Message.card_numbers(self, dialect: Dialect) -> CardNumbers {
  CardNumbers { in_field: @card_in(dialect, :card), in_track: @card_in(dialect, :track) }
}

// A field that's absent or blank has no number.
fn Message.card_in(self, dialect: Dialect, kind: Kind) -> List<u8>? {
  (number, _) = (try @value_of_kind(dialect, kind)).cut('=')
  if number.is_empty() { none } else { number }
}

fn Message.value_of_kind(self, dialect: Dialect, kind: Kind) -> [u8]? {
  for number, content in @fields {
    field = dialect.fields[number]
    if field.kind == kind { return field.value_of(content) }
  }

  none
}

// Returns the numbers of the fields that differ, or that only one message has, in order. A binary
// field is left out, since a MAC is made afresh for each message.
pub fn Message.differing_fields(self, other: Message, dialect: Dialect) -> List<Int> {
  claim every number: Int {
    result.has(number)
      == (@fields.get(number) != other.fields.get(number)
        and dialect.fields.get(number) is some(field)
        and field.kind is not :binary)
  }

  var numbers = @fields.keys() + other.fields.keys().filter(number => not @fields.has(number))
  numbers.retain(number => {
    @fields.get(number) != other.fields.get(number) and dialect.fields[number].kind is not :binary
  })

  numbers.sorted()
}

// Why bytes aren't a message. Each case names a field, and none holds anything that was read.
pub type Damage =
  | cut_short(Field)
  | bad_length(Field)
  | bad_content(Field)
  | unknown_field(Int)
  | trailing_bytes

// Field n is announced by bit n of the bitmap, counting from 1 at the top of its first byte. Bit 1
// announces a second bitmap, for fields 65 to 128.
fn bitmap_byte(number: Int) -> Int { (number - 1) / 8 }
fn bitmap_mask(number: Int) -> u8 { u8(0x80) >> ((number - 1) % 8) }

pub fn decode(dialect: Dialect, bytes: [u8]) -> Message {
  claim never panics
  claim every message: Message {
    if wire.spells(dialect, message, bytes) { succeeds and result == message }
  }

  var input = cursor.new(bytes)
  digits = read_field(edit input, dialect.message_type)
  message_type = digits.parse_digits(10) else panic("the message type's field holds four digits")
  var bitmap = read_field(edit input, dialect.bitmap)
  if bitmap[0] & bitmap_mask(1) != 0 { bitmap.extend(read_field(edit input, dialect.bitmap)) }

  var fields = Map<Int, List<u8>>()
  for number in 2..8 * bitmap.size + 1 {
    invariant every earlier, _ in fields { 2 <= earlier < number }
    invariant every message: Message {
      if wire.spells(dialect, message, bytes) {
        message.message_type == message_type
          and wire.announces(bitmap, message.fields)
          and wire.all_fit(dialect, message.fields)
          and input.rest == wire.fields_from(dialect, message.fields, number)
          and every earlier in 2..number { fields.get(earlier) == message.fields.get(earlier) }
      }
    }

    if bitmap[bitmap_byte(number)] & bitmap_mask(number) == 0 { continue }

    // Without its length, nothing after an unknown field can be found either.
    field = dialect.fields.get(number) else fail Damage.unknown_field(number)
    fields[number] = read_field(edit input, field)
  }

  prove every message: Message {
    if wire.spells(dialect, message, bytes) { input.rest.size == 0 }
  } by {
    wire.absent_fields_are_skipped(dialect, message.fields, 8 * bitmap.size + 1, 129)
  }

  if not input.is_at_end() { fail Damage.trailing_bytes }
  Message { message_type, fields }
}

// Each of the message's fields has to be in the dialect, and able to hold its content.
pub fn encode(dialect: Dialect, message: Message) -> List<u8> {
  claim wire.spells(dialect, message, result)

  numbers = message.fields.keys().sorted()
  bitmap = bitmap_of(numbers)
  prove wire.announces(bitmap, message.fields)
  var output = List<u8>()
  write_field(edit output, dialect.message_type, message.message_type.zero_pad(4))
  write_field(edit output, dialect.bitmap, bitmap[..8])
  if bitmap.size > 8 { write_field(edit output, dialect.bitmap, bitmap[8..]) }
  spec whole = output + wire.fields_from(dialect, message.fields, 2)
  spec var next = 2
  for at, number in numbers {
    invariant output + wire.fields_from(dialect, message.fields, next) == whole
    invariant next == if at == 0 { 2 } else { numbers[at - 1] + 1 }
    invariant every done in numbers[..at] {
      dialect.fields.get(done) is some(field) and fits(field, message.fields[done])
    }

    proof wire.absent_fields_are_skipped(dialect, message.fields, next, number)
    write_field(edit output, dialect.fields[number], message.fields[number])
    spec next = number + 1
  }

  proof wire.absent_fields_are_skipped(dialect, message.fields, next, 129)
  prove wire.spells_with(dialect, message, bitmap, output)
  output
}

fn bitmap_of(numbers: [Int]) -> List<u8> {
  require every number in numbers { 2 <= number <= 128 }
  claim never panics
  claim result.size == (if wire.is_set(result, 1) { 16 } else { 8 })
  claim every number in numbers { number <= 8 * result.size }
  claim every number in 2..=8 * result.size { wire.is_set(result, number) == numbers.has(number) }

  has_second_bitmap = numbers.any(number => number > 64)
  var bitmap = List.filled(if has_second_bitmap { 16 } else { 8 }, u8(0))
  if has_second_bitmap { set_bit(edit bitmap, 1) }
  for at, number in numbers {
    invariant every bit in 2..=8 * bitmap.size {
      wire.is_set(bitmap, bit) == numbers[..at].has(bit)
    }

    set_bit(edit bitmap, number)
  }

  bitmap
}

fn set_bit(edit bitmap: [u8], number: Int) {
  require 1 <= number <= 8 * bitmap.size
  claim every bit in 1..=8 * bitmap.size {
    wire.is_set(bitmap, bit) == (bit == number or wire.is_set(old bitmap, bit))
  }

  bitmap[bitmap_byte(number)] |= bitmap_mask(number)
}

// How a prefix writes a length.
type Counter = absent | decimal(Packing, Size) | bytes(Size)

table counter(prefix: Prefix) -> Counter {
  :fixed    => :absent
  :ll       => :decimal(:plain, 2)
  :lll      => :decimal(:plain, 3)
  :llll     => :decimal(:plain, 4)
  :ll_bcd   => :decimal(:bcd, 2)
  :lll_bcd  => :decimal(:bcd, 3)
  :llll_bcd => :decimal(:bcd, 4)
  :binary1  => :bytes(1)
  :binary2  => :bytes(2)
}

fn read_field(edit input: Cursor, field: Field) -> List<u8> {
  claim if succeeds { field.can_hold(result) }
  claim every content: List<u8> {
    if fits(field, content) and (old input.rest).starts_with(field_bytes(field, content)) {
      succeeds and result == content and old input.rest == field_bytes(field, content) + input.rest
    }
  }

  {
    length = read_length(edit input, field) else fail Damage.bad_length(field)
    if length > field.length { fail Damage.bad_length(field) }
    sign = input.bytes(field.sign_size(length))
    body =
      read_packed(edit input, field.packing, length - sign.size) else fail Damage.bad_content(field)
    content = if sign.is_empty() { body } else { sign + body }
    if not field.can_hold(content) { fail Damage.bad_content(field) }
    content
  } catch cursor.Error(_) {
    fail Damage.cut_short(field)
  }
}

fn read_length(edit input: Cursor, field: Field) -> Size? {
  claim every size: Size {
    if size <= field.prefix.max_length
        and (size == field.length or not field.is_fixed())
        and (old input.rest).starts_with(prefix_bytes(field.prefix, size)) {
      succeeds
        and result == size
        and old input.rest == prefix_bytes(field.prefix, size) + input.rest
    }
  }

  match counter(field.prefix) {
    :absent => field.length
    :decimal(packed_as, count) =>
      Size.of(try read_packed(edit input, packed_as, count)?.parse_digits(10))
    :bytes(count) => Size(input.be_uint(count))
  }
}

fn read_packed(edit input: Cursor, packed_as: Packing, count: Size) -> List<u8>? {
  claim every content: List<u8> {
    if content.size == count
        and packing.can_be_packed(packed_as, content)
        and (old input.rest).starts_with(packing.packed(packed_as, content)) {
      succeeds
        and result == content
        and old input.rest == packing.packed(packed_as, content) + input.rest
    }
  }

  packing.unpack(packed_as, input.bytes(packing.packed_size(packed_as, count)), count)
}

// Callers don't prove that the content fits, so it's checked at each write, and a bug stops the run
// before a damaged message is saved.
// allow(slow-guard): it's one pass over bytes that are about to be packed anyway
fn write_field(edit output: List<u8>, field: Field, content: [u8]) {
  require field.can_hold(content)
  claim if field.length <= field.prefix.max_length {
    fits(field, content) and output == old output + field_bytes(field, content)
  }

  match counter(field.prefix) {
    :absent => {}
    :decimal(packed_as, count) =>
      output.extend(packing.pack(packed_as, content.size.zero_pad(count)))
    :bytes(count) => output.extend(u16(content.size).be_bytes().last_items(count))
  }

  output.extend(field.sign_of(content))
  output.extend(packing.pack(field.packing, field.body_of(content)))
}

// A field that's written reads back as the same content, and the reader stops just at its end.
//
// Nothing calls this, since it's here for its claim. It can't be a `proof fn`, because the writer
// and the reader edit their arguments.
pub fn field_reads_back(field: Field, content: [u8], following: [u8]) -> Bool {
  require field.length <= field.prefix.max_length
  claim succeeds and result

  var bytes = List<u8>()
  write_field(edit bytes, field, content)
  bytes.extend(following)
  var input = cursor.new(bytes)
  read_field(edit input, field) == content and input.rest == following
}

// A message that's written reads back with the same type, and the same content in each field.
pub proof fn message_reads_back(dialect: Dialect, message: Message) {
  claim if encode(dialect, message) returns bytes {
    decode(dialect, bytes) returns found and found == message
  }
}
