// Translates a message from one dialect to the other. Fields are paired by name, so a field may
// have different numbers in the two.
import ./carry { Misfit }
import ./dialect { Dialect }
import ./field { Field, Kind }
import ./message { Message }

// `counterparts` has the field of `to` for each number of `from` that has one.
pub type Route {
  pub readonly from: Dialect,
  pub readonly to: Dialect,
  pub readonly counterparts: Map<Int, Field>,
}
  // A field is paired with the one of the same name, and with no other.
  claim every number, field in @from.fields {
    every _, other in @to.fields {
      if other.name == field.name { @counterparts.get(number) == other }
    }
  }
  claim every number, other in @counterparts {
    @from.fields.get(number) is some(field)
      and field.name == other.name
      and @to.fields.get(other.number) == other
  }

pub fn Route.new(from: Dialect, to: Dialect) -> Route {
  claim identical(result.from, from) and identical(result.to, to)

  var counterparts = Map<Int, Field>()
  for number, field in from.fields {
    for _, other in to.fields {
      if other.name == field.name { counterparts[number] = other }
    }
  }

  Route { from, to, counterparts }
}

// Why two tables can't be used together. Each case has the old table's field, if there is one.
pub type Mismatch =
  | kinds_differ(Field)
  | roles_differ(Field)
  | cannot_match(Field)
  | role_only_in_new(Field)

pub Mismatch is Shown {
  fn text(self) -> Text {
    match self {
      :kinds_differ(field) => "{field.label()} is of another kind in the new table"
      :roles_differ(field) => "{field.label()} has another role in the new table"
      :cannot_match(field) => "{field.label()} matches replies, but the new table doesn't have it"
      :role_only_in_new(field) =>
        "{field.label()} has a role in the new table, but the old table doesn't have it"
    }
  }
}

// Checks the route from the old dialect to the new. The old table gives the roles, and the new one
// may repeat them.
pub fn Route.check_tables(self) {
  for number, field in @from.fields {
    other = @counterparts.get(number) else {
      if field.role is :matching { fail Mismatch.cannot_match(field) }
      continue
    }

    if not are_compatible(field.kind, other.kind) { fail Mismatch.kinds_differ(field) }
    if other.role is not :ordinary and other.role != field.role {
      fail Mismatch.roles_differ(field)
    }
  }

  for _, field in @to.fields {
    if field.role is not :ordinary
        and not @from.fields.any((_, other) => other.name == field.name) {
      fail Mismatch.role_only_in_new(field)
    }
  }
}

fn are_compatible(a: Kind, b: Kind) -> Bool {
  a == b or (a is :digits | :text and b is :digits | :text)
}

// `left_behind` has the numbers of the fields that the other dialect has no place for.
pub data Translation { message: Message, left_behind: List<Int> }

// Why a message can't cross. A misfit has the field that the value is in, and then its counterpart.
pub type Obstacle = misfit(Field, Field, Misfit) | stranded_amount(Field)

pub fn Route.translate(self, message: Message) -> Translation {
  // Every field is carried to its counterpart or listed, and an amount is always carried.
  claim if succeeds {
    every number, content in message.fields {
      @from.fields.get(number) is some(from) and match @counterparts.get(number) {
        some(to) => result.message.fields.get(to.number) is some(after)
          and carry.is_same_value(content, from, after, to)
        none => result.left_behind.has(number) and from.kind is not :amount | :signed_amount
      }
    }
  }

  // No field is made up.
  claim if succeeds {
    result.message.fields.size + result.left_behind.size == message.fields.size
  }

  // No value goes into a field of another name, and what's listed is just what has no place.
  claim if succeeds { is_translation(@from, message, @to, result.message) }
  claim if succeeds {
    every number: Int {
      result.left_behind.has(number) == has_no_place(@from, message, number, @to)
    }
  }

  // Nothing stops a message but a value that doesn't fit, or an amount with no place.
  claim if can_cross(@from, message, @to) { succeeds }

  var fields = Map<Int, List<u8>>(), left_behind = List<Int>()
  for number, content in message.fields {
    // Each field so far has arrived, and each that has arrived has a source.
    invariant every done, value in message.fields {
      _rest.has(done) or arrives(@from, done, value, @to, Message { ..message, fields })
    }

    invariant every target, carried in fields { comes_from(@from, message, @to, target, carried) }

    // This makes the proof much quicker.
    invariant every listed in left_behind { has_no_place(@from, message, listed, @to) }

    from = @from.fields[number]
    if @counterparts.get(number) is some(to) {
      if fields.has(to.number) {
        panic("names are unique, so no two fields share a counterpart")
      }

      fields[to.number] = carry.carry(content, from, to) catch misfit {
        fail Obstacle.misfit(from, to, misfit)
      }
    } else {
      if from.kind.is_amount() { fail Obstacle.stranded_amount(from) }
      left_behind.push(number)
    }
  }

  Translation { message: Message { message_type: message.message_type, fields }, left_behind }
}

// Whether `after` has just those fields of `before` that `to` has names for.
pub spec fn is_translation(from: Dialect, before: Message, to: Dialect, after: Message) -> Bool {
  after.message_type == before.message_type
    and (every number, content in before.fields { arrives(from, number, content, to, after) })
    and (every number, content in after.fields { comes_from(from, before, to, number, content) })
}

// Whether a field's content is carried into `after` under the same name, if `to` has that name.
pub spec fn arrives(
  from: Dialect,
  number: Int,
  content: [u8],
  to: Dialect,
  after: Message,
) -> Bool {
  from.fields.get(number) is some(field) and every target, other in to.fields {
    if other.name == field.name {
      after.fields.get(target) is some(carried) and carry.is_carried(content, field, carried, other)
    }
  }
}

// Whether a field's content was carried from the field of `before` that has the same name.
pub spec fn comes_from(
  from: Dialect,
  before: Message,
  to: Dialect,
  target: Int,
  carried: [u8],
) -> Bool {
  to.fields.get(target) is some(other) and any number, content in before.fields {
    from.fields.get(number) is some(field)
      and field.name == other.name
      and carry.is_carried(content, field, carried, other)
  }
}

pub spec fn has_no_place(from: Dialect, message: Message, number: Int, to: Dialect) -> Bool {
  message.fields.has(number)
    and from.fields.get(number) is some(field)
    and not to.has_name(field.name)
}

// Whether each value fits the field of its name, and each amount has such a field.
pub spec fn can_cross(from: Dialect, message: Message, to: Dialect) -> Bool {
  every number, content in message.fields {
    from.fields.get(number) is some(field)
      and (field.kind is not :amount | :signed_amount or to.has_name(field.name))
      and every _, other in to.fields {
        if other.name == field.name { carry.carry(content, field, other) succeeds }
      }
  }
}
