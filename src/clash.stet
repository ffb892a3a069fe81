// Checks that two tables can be used together.
//
// There are two checks, so that the code table can be read between them. `check_names` comes first,
// or a slip in a coded field's name would be blamed on the code table.
import ./dialect { Dialect }
import ./field { Field }

// Why two tables can't be used together. Each case has the old table's field, if there is one, and
// a slip then has the new table's.
pub type Clash =
  | slip(Field, Field)
  | kinds_differ(Field)
  | roles_differ(Field)
  | cannot_match(Field)
  | role_only_in_new(Field)

pub Clash is Shown {
  fn text(self) -> Text {
    match self {
      :slip(in_old, in_new) =>
        "{in_old.label()} seems to be the new table's {in_new.label()}, but their names differ"
      :kinds_differ(field) => "{field.label()} is of another kind in the new table"
      :roles_differ(field) => "{field.label()} has another role in the new table"
      :cannot_match(field) => "{field.label()} matches replies, but the new table doesn't have it"
      :role_only_in_new(field) =>
        "{field.label()} has a role in the new table, but the old table doesn't have it"
    }
  }
}

// A slip would leave a field out of every message, as if the other system had no use for it.
pub fn check_names(old_dialect: Dialect, new_dialect: Dialect) {
  claim fails == has_slip(old_dialect, new_dialect)

  only_in_new = fields_only_in(new_dialect, old_dialect)
  for in_old in fields_only_in(old_dialect, new_dialect) {
    if only_in_new.first_where(other => seem_alike(in_old, other)) is some(in_new) {
      fail Clash.slip(in_old, in_new)
    }
  }
}

// The old table gives the roles, and the new one may repeat them.
pub fn check_kinds_and_roles(old_dialect: Dialect, new_dialect: Dialect) {
  claim fails == not kinds_and_roles_agree(old_dialect, new_dialect)

  in_new = new_dialect.fields.values()
  for _, field in old_dialect.fields {
    other = in_new.first_where(candidate => candidate.name == field.name) else {
      if field.role is :matching { fail Clash.cannot_match(field) }
      continue
    }

    if not are_compatible(field, other) { fail Clash.kinds_differ(field) }
    if other.role is not :ordinary and other.role != field.role { fail Clash.roles_differ(field) }
  }

  for field in fields_only_in(new_dialect, old_dialect) {
    if field.role is not :ordinary { fail Clash.role_only_in_new(field) }
  }
}

fn seem_alike(a: Field, b: Field) -> Bool {
  (a.kind is :card | :track and b.kind == a.kind) or a.name.bytes.equals_no_case_ascii(b.name)
}

fn are_compatible(a: Field, b: Field) -> Bool {
  a.kind == b.kind or (a.kind is :digits | :text and b.kind is :digits | :text)
}

fn fields_only_in(ours: Dialect, theirs: Dialect) -> List<Field> {
  claim every field: Field {
    result.has(field)
      == (ours.fields.get(field.number) == field and not theirs.has_name(field.name))
  }

  ours.fields.values()
    .filter(field => not theirs.fields.any((_, other) => other.name == field.name))
}

// Whether a field that only one table has, and one that only the other has, look like the same one.
pub spec fn has_slip(old_dialect: Dialect, new_dialect: Dialect) -> Bool {
  any _, field in old_dialect.fields {
    not new_dialect.has_name(field.name) and any _, other in new_dialect.fields {
      not old_dialect.has_name(other.name)
        and ((field.kind is :card | :track and other.kind == field.kind)
          or field.name.bytes.equals_no_case_ascii(other.name))
    }
  }
}

// If two tables pass both checks, a card or a track is never left behind when the other has a place
// for one.
pub proof fn cards_and_tracks_are_paired(old_dialect: Dialect, new_dialect: Dialect) {
  require not has_slip(old_dialect, new_dialect), kinds_and_roles_agree(old_dialect, new_dialect)
  claim every _, field in old_dialect.fields {
    every _, other in new_dialect.fields {
      if field.kind is :card | :track and other.kind == field.kind { other.name == field.name }
    }
  }
}

// Whether the new table has every matching field, gives no role that the old one doesn't, and gives
// each field the same kind, but for digits and text.
pub spec fn kinds_and_roles_agree(old_dialect: Dialect, new_dialect: Dialect) -> Bool {
  (every _, field in old_dialect.fields {
    field.role is not :matching or new_dialect.has_name(field.name)
  })
    and every _, other in new_dialect.fields {
      (other.role is :ordinary or old_dialect.has_name(other.name))
        and every _, field in old_dialect.fields {
          if field.name == other.name {
            (other.role is :ordinary or other.role == field.role)
              and (other.kind == field.kind
                or (field.kind is :digits | :text and other.kind is :digits | :text))
          }
        }
    }
}
