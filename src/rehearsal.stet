// Runs the traffic over a bridge, and collects the translated streams and the report.
import ./bridge { Bridge }
import ./report { Direction, Heading, Report }
import ./stream { Framing }

// There are no `replies` in a first run, whose requests have yet to reach the new system.
pub data Rehearsal { requests: List<u8>, replies: List<u8>?, report: Report }

pub fn rehearse(
  take bridge: Bridge,
  framing: Framing,
  requests: [u8],
  replies: [u8]?,
) -> Rehearsal {
  // No request comes too late to make a reply ambiguous.
  claim before Bridge.cross(_, direction, _, _) {
    direction is :reply or not Bridge.cross(_, :reply, _, _) called
  }

  var report = Report { has_replies: replies is not none }, written = List<Heading>()
  sent = cross_all(edit bridge, :request, framing, requests, edit report, heading => {
    if replies is not none { written.push(heading) }
  })

  input = replies else return Rehearsal { requests: sent, replies: none, report }

  bridge.end_requests()
  returned = cross_all(edit bridge, :reply, framing, input, edit report, _ => {})
  for heading in bridge.unanswered(written) { report.add_unanswered(heading) }
  check_totals(report, bridge.copies_sharing_a_reply())
  Rehearsal { requests: sent, replies: returned, report }
}

// Returns the translated stream.
fn cross_all(
  edit bridge: Bridge,
  direction: Direction,
  framing: Framing,
  input: [u8],
  edit report: Report,
  on_written: fn(Heading),
) -> List<u8> {
  var output = List<u8>()
  stream.each_frame(framing, input, (position, frame, span) => {
    (heading, outcome) = bridge.cross(direction, position, frame)
    match outcome {
      :crossed(bytes, remarks) => {
        stream.append(framing, edit output, bytes)
        report.add_written(heading, remarks)
        on_written(heading)
      }
      :refused(refusal) => report.add_refused(heading, refusal, span)
    }
  })

  output
}

// Each written request has a reply of its own, shares one with a copy, or is listed as unanswered.
// No proof covers these counts, so this stops the run before it saves a report that has lost one.
fn check_totals(report: Report, copies_sharing_a_reply: Size) {
  if report.requests.written
      != report.replies.written + copies_sharing_a_reply + report.unanswered {
    panic("the totals don't account for every written request")
  }
}
