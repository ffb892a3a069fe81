// Runs the traffic over a bridge, and collects the translated streams and the report.
import ./bridge { Bridge }
import ./outcome { Direction, Heading }
import ./stream { Framing, Span }

// The bytes of a counted stream's messages that couldn't be read.
pub data Unread { size: Size, first_offset: Size }

pub Unread is Shown {
  fn text(self) -> Text { "{@size}, first at offset {@first_offset}" }
}

// `differing` counts the written messages that are listed as differing from an earlier one.
pub data Output {
  bytes: List<u8> = [],
  written: Size = 0,
  refused: Size = 0,
  differing: Size = 0,
  unread: Unread? = none,
}

// `unanswered` counts the written requests that are listed as having no written reply, and
// `spare_copies` those that were answered without a reply of their own.
pub data Rehearsal {
  requests: Output,
  replies: Output? = none,
  unanswered: Size = 0,
  spare_copies: Size = 0,
  report: Text,
} where replies is none or replies?.written == requests.written - unanswered - spare_copies

// There are no `replies` in a first run, whose requests have yet to reach the new system.
pub fn rehearse(
  take bridge: Bridge,
  framing: Framing,
  requests: [u8],
  replies: [u8]?,
) -> Rehearsal {
  // No request comes too late to make a reply ambiguous.
  claim before Bridge.cross(_, direction, _, _) {
    direction is :reply or not Bridge.cross(_, :reply, _, _) called
  }

  var report = "", written = List<Heading>()
  sent = cross_all(edit bridge, :request, framing, requests, edit report, heading => {
    if replies is not none { written.push(heading) }
  })

  input = replies else return Rehearsal { requests: sent, report }

  bridge.end_requests()
  returned = cross_all(edit bridge, :reply, framing, input, edit report, _ => {})
  unanswered = bridge.unanswered(written)
  for heading in unanswered {
    report.add("{heading}: unanswered: no reply was written for it\n")
  }

  spare_copies = bridge.spare_copies()
  Rehearsal { requests: sent, replies: returned, unanswered: unanswered.size, spare_copies, report }
}

fn cross_all(
  edit bridge: Bridge,
  direction: Direction,
  framing: Framing,
  input: [u8],
  edit report: Text,
  on_written: fn(Heading),
) -> Output {
  var output = Output {}
  stream.each_frame(framing, input, (position, frame, span) => {
    (heading, outcome) = bridge.cross(direction, position, frame)
    match outcome {
      :crossed(bytes, remarks) => {
        stream.append(framing, edit output.bytes, bytes)
        output.written += 1
        if remarks.any(remark => remark is :differs(_, _, _)) { output.differing += 1 }
        for remark in remarks { report.add("{heading}: {remark}\n") }
        on_written(heading)
      }
      :refused(refusal) => {
        output.refused += 1
        if heading.message_type is none and span is some(lost) { output.add_unread(lost) }
        report.add("{heading}: refused: {refusal}\n")
      }
    }
  })

  output
}

fn Output.add_unread(edit self, span: Span) {
  before = @unread else Unread { size: 0, first_offset: span.offset }
  @unread = Unread { ..before, size: before.size + span.size }
}

fn Output.totals(self) -> Text { "{@written} written, {@refused} refused" }

pub fn Rehearsal.summary(self) -> Text {
  var summary = "requests: {@requests.totals()}\n"
  if @replies is some(replies) {
    summary.add("replies: {replies.totals()}\nunanswered requests: {@unanswered}\n")
  }

  if @requests.differing > 0 { summary.add("differing repeats: {@requests.differing}\n") }
  if @replies is some(replies) and replies.differing > 0 {
    summary.add("differing replies: {replies.differing}\n")
  }

  if @requests.unread is some(unread) { summary.add("unread bytes in requests: {unread}\n") }
  if @replies?.unread is some(unread) { summary.add("unread bytes in replies: {unread}\n") }
  summary
}

// Whether nothing was refused or left unanswered.
pub fn Rehearsal.is_complete(self) -> Bool {
  @requests.refused == 0 and (@replies?.refused else 0) == 0 and @unanswered == 0
}
