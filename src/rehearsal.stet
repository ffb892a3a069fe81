// Runs the traffic over a bridge, and collects the translated streams and the report.
import ./bridge { Bridge }
import ./stream { Framing }

pub data Output { bytes: List<u8> = [], written: Size = 0, refused: Size = 0 }
pub data Rehearsal { requests: Output, report: Text }

pub fn rehearse(bridge: Bridge, framing: Framing, requests: [u8]) -> Rehearsal {
  var output = Output {}, report = ""
  stream.each_frame(framing, requests, (position, frame) => {
    (heading, outcome) = bridge.cross(position, frame)
    match outcome {
      :crossed(bytes, remarks) => {
        stream.append(framing, edit output.bytes, bytes)
        output.written += 1
        for remark in remarks { report.add("{heading}: {remark}\n") }
      }
      :refused(refusal) => {
        output.refused += 1
        report.add("{heading}: refused: {refusal}\n")
      }
    }
  })

  Rehearsal { requests: output, report }
}

pub fn Rehearsal.summary(self) -> Text {
  "requests: {@requests.written} written, {@requests.refused} refused\n"
}

pub fn Rehearsal.has_refusals(self) -> Bool { @requests.refused > 0 }
