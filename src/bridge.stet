// Decides what becomes of each message: it's translated whole, or it's refused.
import ./card
import ./dialect { Dialect }
import ./message { Message, MessageType }
import ./outcome { Direction, Heading, Refusal, Remark }
import ./route { Route, Translation }
import ./stream { Frame }

pub type Bridge { forward: Route }

pub type Outcome = crossed(List<u8>, List<Remark>) | refused(Refusal)

pub fn Bridge.new(old_dialect: Dialect, new_dialect: Dialect) -> Bridge {
  forward = Route(old_dialect, new_dialect)
  forward.check_tables()
  Bridge { forward }
}

pub fn Bridge.cross(self, position: Size, frame: Frame) -> (Heading, Outcome) {
  dialect = @forward.from
  received = read_frame(dialect, frame) catch refusal {
    return (Heading { direction: :request, position }, :refused(refusal))
  }

  heading = Heading {
    direction: :request,
    position,
    message_type: received.message_type,
    card: received.card_number(dialect).map(number => card.mask(number)),
  }

  if direction_of(received.message_type) != heading.direction {
    return (heading, :refused(:wrong_stream))
  }

  (heading, @cross_request(received) catch refusal { :refused(refusal) })
}

fn Bridge.cross_request(self, request: Message) -> Outcome {
  sent = translate(@forward, request)
  bytes = encode(@forward.to, sent.message)
  :crossed(bytes, sent.left_behind.map(number => Remark.dropped(@forward.from.fields[number])))
}

// A type's third digit is even in a request or an advice, and odd in the reply to one.
fn direction_of(message_type: MessageType) -> Direction {
  if message_type / 10 % 2 == 0 { :request } else { :reply }
}

fn read_frame(dialect: Dialect, frame: Frame) -> Message {
  match frame {
    :whole(bytes) => message.decode(dialect, bytes) catch damage { fail Refusal.damaged(damage) }
    :cut_off => fail Refusal.cut_off
    :not_hex => fail Refusal.not_hex
  }
}

fn translate(route: Route, received: Message) -> Translation {
  route.translate(received) catch obstacle { fail Refusal.blocked(obstacle) }
}

fn encode(dialect: Dialect, translated: Message) -> List<u8> {
  bytes = message.encode(dialect, translated)
  if bytes.size > stream.max_message_bytes { fail Refusal.too_large(bytes.size) }
  bytes
}
