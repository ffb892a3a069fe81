// Runs the traffic over a bridge, and collects the translated streams and the report.
import ./bridge { Bridge }
import ./outcome { Direction }
import ./stream { Framing }

pub data Output { bytes: List<u8> = [], written: Size = 0, refused: Size = 0 }
pub data Rehearsal { requests: Output, replies: Output?, report: Text }

// There are no `replies` in a first run, whose requests have yet to reach the new system.
pub fn rehearse(
  take bridge: Bridge,
  framing: Framing,
  requests: [u8],
  replies: [u8]?,
) -> Rehearsal {
  // No request comes too late to make a reply ambiguous.
  claim before Bridge.cross(_, direction, _, _) {
    direction is :reply or not Bridge.cross(_, :reply, _, _) called
  }

  var report = ""
  sent = cross_all(edit bridge, :request, framing, requests, edit report)
  returned = replies.map(input => cross_all(edit bridge, :reply, framing, input, edit report))
  Rehearsal { requests: sent, replies: returned, report }
}

fn cross_all(
  edit bridge: Bridge,
  direction: Direction,
  framing: Framing,
  input: [u8],
  edit report: Text,
) -> Output {
  var output = Output {}
  stream.each_frame(framing, input, (position, frame) => {
    (heading, outcome) = bridge.cross(direction, position, frame)
    match outcome {
      :crossed(bytes, remarks) => {
        stream.append(framing, edit output.bytes, bytes)
        output.written += 1
        for remark in remarks { report.add("{heading}: {remark}\n") }
      }
      :refused(refusal) => {
        output.refused += 1
        report.add("{heading}: refused: {refusal}\n")
      }
    }
  })

  output
}

fn Output.totals(self) -> Text { "{@written} written, {@refused} refused" }

pub fn Rehearsal.summary(self) -> Text {
  var summary = "requests: {@requests.totals()}\n"
  if @replies is some(replies) { summary.add("replies: {replies.totals()}\n") }
  summary
}

pub fn Rehearsal.has_refusals(self) -> Bool {
  @requests.refused > 0 or (@replies is some(replies) and replies.refused > 0)
}
