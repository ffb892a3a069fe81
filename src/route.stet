// Translates a message from one dialect to the other. Fields are paired by name, so a field may
// have different numbers in the two.
import ./carry { Misfit }
import ./codes { Codebook, suits }
import ./dialect { Dialect }
import ./field { Field }
import ./message { Message }

// `counterparts` has the field of `to` for each number of `from` that has one.
pub type Route {
  pub readonly from: Dialect,
  pub readonly to: Dialect,
  pub readonly counterparts: Map<Int, Field>,
  pub readonly codes: Codebook,
}
  // A field is paired with the one of the same name, and with no other.
  claim every number, field in @from.fields {
    every _, other in @to.fields {
      if other.name == field.name { @counterparts.get(number) == other }
    }
  }
  claim every number, other in @counterparts {
    @from.fields.get(number) is some(field)
      and field.name == other.name
      and @to.fields.get(other.number) == other
  }
  claim suits(@codes, @from, @to)

pub fn Route.new(from: Dialect, to: Dialect, codes: Codebook = Map()) -> Route {
  proved require suits(codes, from, to)
  claim identical(result.from, from) and identical(result.to, to) and identical(result.codes, codes)

  var counterparts = Map<Int, Field>()
  for number, field in from.fields {
    for _, other in to.fields {
      if other.name == field.name { counterparts[number] = other }
    }
  }

  Route { from, to, counterparts, codes }
}

// `left_behind` has the numbers of the fields that the other dialect has no place for.
pub data Translation { message: Message, left_behind: List<Int> }

// A code that a report may show. It's too short to give away a card number that's in the wrong
// field.
pub type ShortCode = List<u8> where 1 <= it.size <= 6 and it.all(c => c.is_letter() or c.is_digit())

// Why a message can't cross. A misfit has the field that the value is in, and then its counterpart.
pub type Obstacle =
  | misfit(Field, Field, Misfit)
  | stranded_amount(Field)
  | unknown_code(Field, ShortCode?)

// Returns what `to` gets for a content of `from`.
pub fn Route.convert(self, content: [u8], from: Field, to: Field) -> List<u8> {
  claim succeeds == @can_convert(content, from, to)
  claim if succeeds { @converts(content, from, result, to) }

  if @codes.get(from.number) is some(rows) {
    rows.get(content) else fail Obstacle.unknown_code(from, ShortCode.of(from.value_of(content)))
  } else {
    carry.carry(content, from, to) catch misfit { fail Obstacle.misfit(from, to, misfit) }
  }
}

pub fn Route.translate(self, message: Message) -> Translation {
  // A message is stopped just by a value that doesn't fit, a code with no row, or an amount with no
  // place.
  claim succeeds == @can_cross(message)

  // Each value goes to the field of its name, and no field is made up.
  claim if succeeds { @is_translation(message, result.message) }

  // What's listed is just what has no place.
  claim if succeeds {
    every number: Int {
      result.left_behind.has(number) == has_no_place(@from, message, number, @to)
    }
  }

  // No field is listed twice.
  claim if succeeds {
    result.message.fields.size + result.left_behind.size == message.fields.size
  }

  // The type is left for the bridge to translate.
  claim if succeeds { result.message.message_type == message.message_type }

  var fields = Map<Int, List<u8>>(), left_behind = List<Int>()
  for number, content in message.fields {
    // Each field so far has arrived, and each that has arrived has a source.
    invariant every done, value in message.fields {
      _rest.has(done) or @arrives(done, value, Message { ..message, fields })
    }

    invariant every target, carried in fields { @comes_from(message, target, carried) }

    invariant every done, _ in message.fields {
      _rest.has(done)
        or @counterparts.has(done)
        or (left_behind.has(done)
          and @from.fields.get(done) is some(field)
          and not field.kind.is_amount())
    }

    // This makes the proof much quicker.
    invariant every listed in left_behind { has_no_place(@from, message, listed, @to) }

    from = @from.fields[number]
    if @counterparts.get(number) is some(to) {
      if fields.has(to.number) {
        panic("names are unique, so no two fields share a counterpart")
      }

      fields[to.number] = @convert(content, from, to)
    } else {
      if from.kind.is_amount() { fail Obstacle.stranded_amount(from) }
      left_behind.push(number)
    }
  }

  Translation { message: Message { message_type: message.message_type, fields }, left_behind }
}

// Whether `after` is what the row for `before` gives, or the same value if its field has no rows.
pub spec fn Route.converts(self, before: [u8], from: Field, after: [u8], to: Field) -> Bool {
  match @codes.get(from.number) {
    some(rows) => rows.get(before) is some(translation) and translation == after
    none => carry.is_carried(before, from, after, to)
  }
}

// Whatever the code table holds, an amount or a card number crosses just as it would without one.
pub proof fn codes_spare_amounts_and_cards(way: Route, number: Int, before: [u8], after: [u8]) {
  claim if way.from.fields.get(number) is some(from) and way.counterparts.get(number) is some(to) {
    if [from.kind, to.kind].any(kind => kind is :amount | :signed_amount | :card | :track) {
      way.converts(before, from, after, to) == carry.is_carried(before, from, after, to)
    }
  }
}

pub spec fn Route.can_convert(self, content: [u8], from: Field, to: Field) -> Bool {
  match @codes.get(from.number) {
    some(rows) => rows.has(content)
    none => carry.carry(content, from, to) succeeds
  }
}

// Whether `after` has just those fields of `before` that the other dialect has names for.
pub spec fn Route.is_translation(self, before: Message, after: Message) -> Bool {
  (every number, content in before.fields { @arrives(number, content, after) })
    and (every number, content in after.fields { @comes_from(before, number, content) })
}

// Whether a field's content is carried into `after` under the same name, if `to` has that name.
pub spec fn Route.arrives(self, number: Int, content: [u8], after: Message) -> Bool {
  @from.fields.get(number) is some(field) and every target, other in @to.fields {
    if other.name == field.name {
      after.fields.get(target) is some(carried) and @converts(content, field, carried, other)
    }
  }
}

// Whether a field's content was carried from the field of `before` that has the same name.
pub spec fn Route.comes_from(self, before: Message, target: Int, carried: [u8]) -> Bool {
  @to.fields.get(target) is some(other) and any number, content in before.fields {
    @from.fields.get(number) is some(field)
      and field.name == other.name
      and @converts(content, field, carried, other)
  }
}

pub spec fn has_no_place(from: Dialect, message: Message, number: Int, to: Dialect) -> Bool {
  message.fields.has(number)
    and from.fields.get(number) is some(field)
    and not to.has_name(field.name)
}

pub spec fn Route.can_cross(self, message: Message) -> Bool {
  every number, content in message.fields { @lets_through(number, content) }
}

// Whether a value has its row or fits the field of its name, and has such a field if it's an
// amount.
pub spec fn Route.lets_through(self, number: Int, content: [u8]) -> Bool {
  @from.fields.get(number) is some(field)
    and (field.kind is not :amount | :signed_amount or @to.has_name(field.name))
    and every _, other in @to.fields {
      if other.name == field.name { @can_convert(content, field, other) }
    }
}
