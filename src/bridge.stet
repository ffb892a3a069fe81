// Decides what becomes of each message: it's translated whole, or it's refused.
part bridge_rules

import ./card { CardNumbers }
import ./carry
import ./clash
import ./codes { Codes, TypeRows, suits }
import ./dialect { Dialect }
import ./key { Key }
import ./memory { Memory, Reply, Request }
import ./message {
  Message, MessageType, RequestType, is_repeat, with_repeat_mark, without_repeat_mark,
}
import ./report { Direction, Heading, Refusal, Remark }
import ./route { Route, Translation }
import ./stream { Frame }
import ./wire

// `matching_numbers` has the new dialect's numbers for the fields that match replies to requests.
pub type Bridge {
  forward: Route,
  backward: Route,
  types: TypeRows,
  matching_numbers: List<Int>,
  memory: Memory,
}
  claim identical(@backward.from, @forward.to) and identical(@backward.to, @forward.from)
  claim every number: Int {
    @matching_numbers.has(number) == is_matching(@forward.from, @forward.to, number)
  }
  // Without rows for the type, a request is remembered under the type that answers its own.
  claim if @types.is_empty() {
    every key: Key {
      every request in @memory.sent_with(key) { fits_reply_type(request.message_type, key) }
    }
  }
  // Only `new` chooses the tables.
  claim every method { identical(self, Bridge { ..old self, memory: @memory }) }

pub type Outcome = crossed(List<u8>, List<Remark>) | refused(Refusal)

pub fn Bridge.new(old_dialect: Dialect, new_dialect: Dialect, codes: Codes = Codes {}) -> Bridge {
  proved require suits(codes.forward, old_dialect, new_dialect)
  proved require suits(codes.backward, new_dialect, old_dialect)
  proved require not clash.has_slip(old_dialect, new_dialect)
  proved require clash.kinds_and_roles_agree(old_dialect, new_dialect)

  claim identical(result.forward.from, old_dialect) and identical(result.forward.to, new_dialect)
  claim identical(result.types, codes.types)
    and identical(result.forward.codes, codes.forward)
    and identical(result.backward.codes, codes.backward)

  claim every key: Key {
    result.memory.sent_with(key).size == 0 and not result.memory.is_answered(key)
  }

  forward = Route(old_dialect, new_dialect, codes.forward)
  matching_numbers = old_dialect.fields.filter_map((number, field) => {
    if field.role is :matching { forward.counterparts[number].number } else { none }
  })

  backward = Route(new_dialect, old_dialect, codes.backward)
  Bridge { forward, backward, types: codes.types, matching_numbers, memory: Memory() }
}

// Every request has to cross before any reply, or a reply could miss a second request that it fits.
// This is called in between.
pub fn Bridge.end_requests(edit self) {
  claim memory.has_same_traffic(old @memory, @memory)

  @memory.end_requests()
}

pub fn Bridge.cross(
  edit self,
  direction: Direction,
  position: Size,
  frame: Frame,
) -> (Heading, Outcome) {
  // A refused request lends nothing, and a refused reply doesn't use up its request.
  claim if result.1 is :refused(_) { identical(self, old self) }

  claim if direction is :request and result.1 is :crossed(bytes, remarks) {
    frame is :whole(input)
      and message.decode(@forward.from, input) returns request
      and is_request(request)
      and is_sent(
        old self,
        self,
        position,
        input,
        request,
        request.card_numbers(@forward.from),
        bytes,
        remarks,
      )
  }

  claim if direction is :reply and result.1 is :crossed(bytes, remarks) {
    frame is :whole(input)
      and message.decode(@backward.from, input) returns reply
      and not is_request(reply)
      and is_returned(
        old self,
        self,
        position,
        reply,
        reply.card_numbers(@backward.from),
        bytes,
        remarks,
      )
  }

  // Nobody is charged or paid another sum, or none, because a message crossed.
  claim if result.1 is :crossed(bytes, _) {
    way = if direction is :request { @forward } else { @backward }
    frame is :whole(input)
      and message.decode(way.from, input) returns received
      and delivers_amounts(way, received, bytes)
  }

  // A good message is only refused if it outgrows a frame.
  claim if frame is :whole(input) and (old self).is_good(direction, input) {
    result.1 is :crossed(_, _) | :refused(:too_large(_))
  }

  dialect = if direction is :request { @forward.from } else { @backward.from }
  input = bytes_in(frame) catch refusal {
    return (Heading { direction, position, summary: :unread }, :refused(refusal))
  }

  received = message.decode(dialect, input) catch damage {
    return (Heading { direction, position, summary: :unread }, :refused(:damaged(damage)))
  }

  card_numbers = received.card_numbers(dialect)
  masked_card = card_numbers.first().map(number => card.mask(number))
  heading = Heading { direction, position, summary: :decoded(received.message_type, masked_card) }
  if direction_of(received.message_type) != direction { return (heading, :refused(:wrong_stream)) }
  outcome = {
    match direction {
      :request => @cross_request(position, input, received, card_numbers)
      :reply => @cross_reply(position, received, card_numbers)
    }
  } catch refusal {
    Outcome.refused(refusal)
  }

  (heading, outcome)
}

// Returns those of the written requests that no written reply has answered.
pub fn Bridge.unanswered(self, written: [Heading]) -> List<Heading> {
  claim result == written.filter(request => not @memory.has_answer_to(request.position))

  answered = @memory.answered_positions()
  written.filter(request => not answered.has(request.position))
}

// This is only for a rehearsal's check that its totals add up.
pub fn Bridge.copies_sharing_a_reply(self) -> Size { @memory.copies_sharing_a_reply() }

fn Bridge.cross_request(
  edit self,
  position: Size,
  input: [u8],
  request: Message,
  take card_numbers: CardNumbers,
) -> Outcome {
  proved require is_request(request)
  claim if fails { identical(self, old self) }
  claim if succeeds {
    result is :crossed(bytes, remarks)
      and is_sent(old self, self, position, input, request, old card_numbers, bytes, remarks)
  }

  claim if succeeds {
    result is :crossed(bytes, _) and delivers_amounts(@forward, request, bytes)
  }

  claim if @can_send(request) { succeeds or fails Refusal.too_large(_) }

  new_type = @new_type_of(request.message_type) else fail Refusal.unknown_type
  var sent = translate(@forward, request)
  sent.message.message_type = new_type
  bytes = encode(@forward.to, sent.message)

  // This comes after every refusal, since the new system can't answer what it never received.
  key = @key_of(sent.message)
  var remarks = @remark_on_losses(sent.left_behind, can_be_answered: key is not none)
  if key is some(known) {
    @remember(known, position, input, request, card_numbers, edit remarks)
  }

  proof translation_keeps_amounts(@forward, request, sent.message, remarks)
  :crossed(bytes, remarks)
}

// An echo that's left behind is held for the reply, if the request can have one.
fn Bridge.remark_on_losses(self, left_behind: [Int], can_be_answered: Bool) -> List<Remark> {
  claim every number in left_behind {
    @forward.from.fields.get(number) is some(field)
      and (result.has(:dropped(field)) or (field.role is :echo and result.has(:held(field))))
  }

  claim every remark in result {
    remark is :dropped(_) or (can_be_answered and remark is :held(_))
  }

  left_behind.map(number => {
    field = @forward.from.fields[number]
    if field.role is :echo and can_be_answered { Remark.held(field) } else { Remark.dropped(field) }
  })
}

// Keeps a written request for its reply, and remarks on how it differs if it's a copy.
fn Bridge.remember(
  edit self,
  key: Key,
  position: Size,
  input: [u8],
  request: Message,
  take card_numbers: CardNumbers,
  edit remarks: List<Remark>,
) {
  proved require is_request(request) and lists_no_difference(remarks)
  proved require if @types.is_empty() { fits_reply_type(request.message_type, key) }
  claim is_remembered(old self, self, key, position, input, request, old card_numbers, remarks)
  claim every remark in old remarks { remarks.has(remark) }

  entry = Request {
    position,
    message_type: request.message_type,
    card_numbers,
    echoes: echoes_in(@forward.from, request),
    other_amounts: other_amounts_in(@forward.from, request),
    bytes: input,
  }

  if @memory.original_of(key, entry) is some(original) {
    remarks += remark_on_differences(@forward.from, request, original.bytes, original.position)
  }

  @memory.remember(key, entry)
}

fn Bridge.cross_reply(
  edit self,
  position: Size,
  take reply: Message,
  card_numbers: CardNumbers,
) -> Outcome {
  proved require not is_request(reply)
  claim if fails { identical(self, old self) }
  claim if succeeds {
    result is :crossed(bytes, remarks)
      and is_returned(old self, self, position, old reply, card_numbers, bytes, remarks)
  }

  claim if succeeds {
    result is :crossed(bytes, _) and delivers_amounts(@backward, old reply, bytes)
  }

  claim if (old self).awaits(old reply, card_numbers) { succeeds or fails Refusal.too_large(_) }

  key = @key_of(reply) else fail Refusal.no_matching_fields
  request = @memory.find(key, card_numbers) catch why { fail Refusal.unmatched(why) }
  var answer = @answer_for(request, reply)
  bytes = encode(@backward.to, answer.message)
  if @memory.first_reply(key) is some(first) {
    answer.remarks += remark_on_differences(
      @backward.to, answer.message, first.bytes, first.position,
    )
  }

  @memory.mark_answered(key, Reply { position, bytes })
  :crossed(bytes, answer.remarks)
}

// A reply in the old dialect, with the remarks on what it has lost and changed.
data Answer { message: Message, remarks: List<Remark> }

inline fn Bridge.answer_for(self, request: Request, take reply: Message) -> Answer {
  claim if succeeds {
    @is_answer(request, old reply, result.message)
      and answers_type(request, old reply, result.message)
      and keeps_amounts(@backward, old reply, result.message)
  }

  claim if succeeds {
    lists_losses(@backward, old reply, result.remarks)
      and lists_changes(@forward.from, request, result.message, result.remarks)
      and lists_no_difference(result.remarks)
  }

  claim if @can_return(request, old reply) { succeeds }

  @remove_echoes(request, edit reply)
  var back = translate(@backward, reply)
  spec own = back.message
  var remarks = back.left_behind.map(number => Remark.dropped(@backward.from.fields[number]))
  remarks += restore_echoes(@forward.from, request, edit back.message.fields)
  back.message.message_type = answering_type(request.message_type, reply.message_type)

  proof echoes_have_places(self, request, old reply, reply, remarks)
  proof filling_gives_answer(self, request, old reply, reply, own, back.message)
  proof answer_keeps_amounts(self, request, old reply, back.message, remarks)
  Answer { message: back.message, remarks }
}

// An echo isn't carried back, since it's restored even where the old field would refuse it, or its
// code has no row for replies.
fn Bridge.remove_echoes(self, request: Request, edit reply: Message) {
  claim is_without_echoes(self, request, old reply, reply)

  reply.fields.retain((number, content) => not @is_echo(request, number, content))
}

// Fills the gaps in a reply's fields from its request, and remarks on those that it has changed.
inline fn restore_echoes(
  old_dialect: Dialect,
  request: Request,
  edit fields: Map<Int, List<u8>>,
) -> List<Remark> {
  claim every number: Int {
    fields.get(number) == ((old fields).get(number) else request.echoes.get(number))
  }

  claim every number, field in old_dialect.fields {
    result.has(:changed(field, request.position)) == is_changed(request, fields, number)
  }

  claim every remark in result { remark is :changed(_, _) }

  var remarks = List<Remark>()
  for number, asked in request.echoes {
    invariant every target, field in old_dialect.fields {
      remarks.has(:changed(field, request.position))
        == (not _rest.has(target) and is_changed(request, fields, target))
    }

    match fields.get(number) {
      none => fields[number] = asked
      some(own) => if own != asked {
        remarks.push(:changed(old_dialect.fields[number], request.position))
      }
    }
  }

  remarks
}

// Compares a message with the bytes of an earlier one in its stream, which was at this position.
fn remark_on_differences(
  old_dialect: Dialect,
  later: Message,
  bytes: [u8],
  position: Size,
) -> List<Remark> {
  claim lists_differences(old_dialect, later, bytes, position, result)
  claim every remark in result { remark is :differs(_, _, _) }

  earlier = message.decode(old_dialect, bytes) catch _ {
    panic("only a message that can be read is remembered")
  }

  direction = direction_of(later.message_type)
  later.differing_fields(earlier, old_dialect).map(number => {
    Remark.differs(old_dialect.fields[number], direction, position)
  })
}

fn Bridge.new_type_of(self, old_type: MessageType) -> MessageType? {
  if @types.is_empty() { old_type } else { try @types.get(old_type) }
}

fn Bridge.is_echo(self, request: Request, number: Int, content: [u8]) -> Bool {
  claim result == @is_echo_of(request, number, content)

  in_old = @backward.counterparts.get(number) else return false
  asked = request.echoes.get(in_old.number) else return false
  sent = @forward.convert(asked, in_old, @backward.from.fields[number]) catch _ {
    panic("a request is only remembered once it has crossed")
  }

  content == sent
}

// Returns the key of a request or a reply in the new dialect. A type alone is too little to go by,
// so a message with no matching field has none.
fn Bridge.key_of(self, in_new_dialect: Message) -> Key? {
  claim (result is not none) == @has_key(in_new_dialect)
  claim if result is some(key) { @is_key_of(in_new_dialect, key) }
  claim every other: Key {
    if result is some(key) and @is_key_of(in_new_dialect, other) { other == key }
  }

  values: List<List<u8>?> = @matching_numbers.map(number => in_new_dialect.fields.get(number))
  if values.all(value => value is none) { return none }
  Key { reply_type: reply_type(in_new_dialect.message_type), values }
}

fn echoes_in(old_dialect: Dialect, request: Message) -> Map<Int, List<u8>> {
  claim are_echoes_of(old_dialect, request, result)

  var echoes = Map<Int, List<u8>>()
  for number, content in request.fields {
    if old_dialect.fields[number].role is :echo | :matching { echoes[number] = content }
  }

  echoes
}

fn other_amounts_in(old_dialect: Dialect, request: Message) -> Map<Int, List<u8>> {
  claim are_other_amounts_of(old_dialect, request, result)

  var amounts = Map<Int, List<u8>>()
  for number, content in request.fields {
    field = old_dialect.fields[number]
    if field.role is :ordinary and field.kind.is_amount() { amounts[number] = content }
  }

  amounts
}

// A repeat is answered like its original, so 0200 and 0201 are both answered by 0210.
fn reply_type(message_type: MessageType) -> MessageType {
  unmarked = without_repeat_mark(message_type)
  if direction_of(message_type) is :request { unmarked + 10 } else { unmarked }
}

// Returns the type that answers what the old system `sent`. It's a repeat if it `arrived` as one.
fn answering_type(sent: RequestType, arrived: MessageType) -> MessageType {
  if is_repeat(arrived) { with_repeat_mark(reply_type(sent)) } else { reply_type(sent) }
}

fn direction_of(message_type: MessageType) -> Direction {
  if RequestType.of(message_type) is not none { :request } else { :reply }
}

fn bytes_in(frame: Frame) -> [u8] {
  claim if fails Refusal.too_large(_) { frame is :whole(bytes) and bytes.size > 65_535 }

  match frame {
    :whole(bytes) if bytes.size > stream.max_message_bytes => fail Refusal.too_large(bytes.size)
    :whole(bytes) => bytes
    :cut_off => fail Refusal.cut_off
    :not_hex => fail Refusal.not_hex
  }
}

fn translate(route: Route, received: Message) -> Translation {
  route.translate(received) catch obstacle { fail Refusal.blocked(obstacle) }
}

fn encode(dialect: Dialect, translated: Message) -> List<u8> {
  claim fails == (message.encode(dialect, translated).size > 65_535)

  bytes = message.encode(dialect, translated)
  if bytes.size > stream.max_message_bytes { fail Refusal.too_large(bytes.size) }
  bytes
}
