// What became of a message, and the words for it in the report.
//
// These types hold nothing from a message but its type, sizes, a masked card and a short code. Keep
// it so: a card number can turn up in any field, most of all in a message that was read with the
// wrong table.
import ./card { MaskedCard }
import ./carry { Misfit }
import ./field { Field }
import ./memory { NoMatch }
import ./message { Damage, MessageType }
import ./route { Obstacle }

pub type Direction = request | reply

// Tells a reader which message is meant. One that couldn't be read has only its position.
pub data Heading {
  direction: Direction,
  position: Size,
  message_type: MessageType? = none,
  card: MaskedCard? = none,
}

// Why a message wasn't written.
pub type Refusal =
  | cut_off
  | not_hex
  | damaged(Damage)
  | wrong_stream
  | unknown_type
  | blocked(Obstacle)
  | too_large(Size)
  | no_matching_fields
  | unmatched(NoMatch)

// Something to know about a message that was written. A size is the position of the message that
// it was compared with.
pub type Remark =
  | dropped(Field)
  | held(Field)
  | changed(Field, Size)
  | differs(Field, Direction, Size)

pub Heading is Shown {
  fn text(self) -> Text {
    name = "{@direction} {@position}"
    message_type = @message_type else return name
    card = if @card is some(masked) { ", card {masked}" } else { "" }
    "{name} ({message_type.zero_pad(4)}{card})"
  }
}

pub Refusal is Shown {
  fn text(self) -> Text {
    match self {
      :cut_off => "the stream ends inside this message"
      :not_hex => "the line isn't pairs of hex digits"
      :damaged(damage) => describe_damage(damage)
      :wrong_stream => "its type belongs in the other stream"
      :unknown_type => "its type has no translation"
      :blocked(:misfit(from, to, misfit)) => "{from.label()} {describe_misfit(misfit, to)}"
      :blocked(:stranded_amount(field)) => "{field.label()} is an amount with nowhere to go"
      :blocked(:unknown_code(field, some(code))) =>
        "{field.label()} has the code {code.utf8_lossy()}, which has no translation"
      :blocked(:unknown_code(field, none)) => "{field.label()} has a code that has no translation"
      :too_large(size) => "it would take {size} bytes, which is more than a message can"
      :no_matching_fields => "it has none of the fields that match a reply to its request"
      :unmatched(:unknown) => "it matches no request that was written"
      :unmatched(:ambiguous(first, second)) =>
        "it matches both request {first} and request {second}"
      :unmatched(:answered(reply)) => "reply {reply} has already answered its request"
      :unmatched(:other_card(request)) => "it matches request {request}, but names another card"
    }
  }
}

pub Remark is Shown {
  fn text(self) -> Text {
    match self {
      :dropped(field) => "dropped: {field.label()} isn't in the other table"
      :held(field) => "held: {field.label()} isn't in the new table, and is kept for the reply"
      :changed(field, request) => "changed: {field.label()} isn't what request {request} had"
      :differs(field, direction, earlier) =>
        "differs: {field.label()} isn't what {direction} {earlier} had"
    }
  }
}

fn describe_damage(damage: Damage) -> Text {
  match damage {
    :cut_short(field) => "it ends inside {field.label()}"
    :bad_length(field) => "{field.label()} has an unreadable length, or one above {field.length}"
    :bad_content(field) => "{field.label()} has a character that its table doesn't allow"
    :unknown_field(number) => "its bitmap has field {number}, which isn't in its table"
    :trailing_bytes => "it has bytes after its last field"
  }
}

fn describe_misfit(misfit: Misfit, to: Field) -> Text {
  match misfit {
    :too_long(size) => "is too long: its length is {size}, and there's room for {to.length}"
    :too_short(size) => "is too short: its length is {size}, and has to be {to.length}"
    :leading_zeros => "has a leading zero that the other dialect would take for padding"
    :wrong_characters => "has a character that the other dialect doesn't allow"
  }
}
