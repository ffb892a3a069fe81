// The report: what it says about each message, its totals, and the words for all of them.
//
// These types hold nothing from a message but its type, sizes, a masked card and a short code. Keep
// it so: a card number can turn up in any field, most of all in a message that was read with the
// wrong table.
import ./card { MaskedCard }
import ./carry { Misfit }
import ./field { Field }
import ./memory { NoMatch }
import ./message { Damage, MessageType }
import ./route { Obstacle }
import ./stream { Span }

pub type Direction = request | reply

// Tells a reader which message is meant.
pub data Heading { direction: Direction, position: Size, summary: Summary }

// A message that couldn't be read has no type or card to show, and its bytes count as unread.
pub type Summary = unread | decoded(MessageType, MaskedCard?)

// Why a message wasn't written.
pub type Refusal =
  | cut_off
  | not_hex
  | damaged(Damage)
  | wrong_stream
  | unknown_type
  | blocked(Obstacle)
  | too_large(Size)
  | no_matching_fields
  | unmatched(NoMatch)

// Something to know about a message that was written. A size is the position of the message that
// it was compared with.
pub type Remark =
  | dropped(Field)
  | held(Field)
  | changed(Field, Size)
  | differs(Field, Direction, Size)

// The bytes of a counted stream's messages that couldn't be read.
pub data Unread { size: Size, first_offset: Size }

// The counts for one stream. `differing` counts the written messages that are listed as differing
// from an earlier one.
pub data Tally { written: Size = 0, refused: Size = 0, differing: Size = 0, unread: Unread? = none }

// The report is its `lines` and then its totals. Those leave out the replies if none were given.
pub data Report {
  has_replies: Bool,
  lines: Text = "",
  requests: Tally = Tally {},
  replies: Tally = Tally {},
  unanswered: Size = 0,
}

pub inline fn Report.add_written(edit self, heading: Heading, remarks: [Remark]) {
  for remark in remarks { @lines.add("{heading}: {remark}\n") }

  edit tally = @tally(heading.direction)
  tally.written += 1
  if remarks.any(remark => remark is :differs(_, _, _)) { tally.differing += 1 }
}

// Only a message in a counted stream has a span.
pub inline fn Report.add_refused(edit self, heading: Heading, refusal: Refusal, span: Span?) {
  @lines.add("{heading}: refused: {refusal}\n")

  edit tally = @tally(heading.direction)
  tally.refused += 1
  if heading.summary is :unread and span is some(lost) {
    before = tally.unread else Unread { size: 0, first_offset: lost.offset }
    tally.unread = Unread { ..before, size: before.size + lost.size }
  }
}

pub fn Report.add_unanswered(edit self, request: Heading) {
  @lines.add("{request}: unanswered: no reply was written for it\n")
  @unanswered += 1
}

fn Report.tally(self, direction: Direction) -> edit Tally {
  if direction is :request { @requests } else { @replies }
}

pub fn Report.totals(self) -> Text {
  var totals = "requests: {@requests}\n"
  if @has_replies {
    totals.add("replies: {@replies}\nunanswered requests: {@unanswered}\n")
  }

  if @requests.differing > 0 { totals.add("differing repeats: {@requests.differing}\n") }
  if @replies.differing > 0 { totals.add("differing replies: {@replies.differing}\n") }
  if @requests.unread is some(unread) { totals.add("unread bytes in requests: {unread}\n") }
  if @replies.unread is some(unread) { totals.add("unread bytes in replies: {unread}\n") }
  totals
}

// Whether nothing was refused or left unanswered.
pub fn Report.all_went_well(self) -> Bool {
  @requests.refused == 0 and @replies.refused == 0 and @unanswered == 0
}

pub Tally is Shown {
  fn text(self) -> Text { "{@written} written, {@refused} refused" }
}

pub Unread is Shown {
  fn text(self) -> Text { "{@size}, first at offset {@first_offset}" }
}

pub Heading is Shown {
  fn text(self) -> Text {
    name = "{@direction} {@position}"
    :decoded(message_type, first_card) = @summary else return name
    card = if first_card is some(masked) { ", card {masked}" } else { "" }
    "{name} ({message_type.zero_pad(4)}{card})"
  }
}

pub Refusal is Shown {
  fn text(self) -> Text {
    match self {
      :cut_off => "the stream ends inside this message"
      :not_hex => "the line isn't pairs of hex digits"
      :damaged(damage) => describe_damage(damage)
      :wrong_stream => "its type belongs in the other stream"
      :unknown_type => "its type has no translation"
      :blocked(:misfit(from, to, misfit)) => "{from.label()} {describe_misfit(misfit, to)}"
      :blocked(:stranded_amount(field)) => "{field.label()} is an amount with nowhere to go"
      :blocked(:unknown_code(field, some(code))) =>
        "{field.label()} has the code {code.utf8_lossy()}, which has no translation"
      :blocked(:unknown_code(field, none)) => "{field.label()} has a code that has no translation"
      :too_large(size) => "it would take {size} bytes, which is more than a message can"
      :no_matching_fields => "it has none of the fields that match a reply to its request"
      :unmatched(:unknown) => "it matches no request that was written"
      :unmatched(:ambiguous(first, second)) =>
        "it matches both request {first} and request {second}"
      :unmatched(:answered(reply)) => "reply {reply} has already answered its request"
      :unmatched(:other_card(request)) => "it matches request {request}, but names another card"
    }
  }
}

pub Remark is Shown {
  fn text(self) -> Text {
    match self {
      :dropped(field) => "dropped: {field.label()} isn't in the other table"
      :held(field) => "held: {field.label()} isn't in the new table, and is kept for the reply"
      :changed(field, request) => "changed: {field.label()} isn't what request {request} had"
      :differs(field, direction, earlier) =>
        "differs: {field.label()} isn't what {direction} {earlier} had"
    }
  }
}

fn describe_damage(damage: Damage) -> Text {
  match damage {
    :cut_short(field) => "it ends inside {field.label()}"
    :bad_length(field) => "{field.label()} has an unreadable length, or one above {field.length}"
    :bad_content(field) => "{field.label()} has a character that its table doesn't allow"
    :unknown_field(number) => "its bitmap has field {number}, which isn't in its table"
    :trailing_bytes => "it has bytes after its last field"
  }
}

fn describe_misfit(misfit: Misfit, to: Field) -> Text {
  match misfit {
    :too_long(size) => "is too long: its length is {size}, and there's room for {to.length}"
    :too_short(size) => "is too short: its length is {size}, and has to be {to.length}"
    :leading_zeros => "has a leading zero that the other dialect would take for padding"
    :wrong_characters => "has a character that the other dialect doesn't allow"
  }
}
