// Remembers the requests that were sent, and finds the one that a reply answers.
import ./card { CardNumbers }
import ./key { Doubts, Key, doubts_among }
import ./message { MessageType, RequestType, is_repeat, with_repeat_mark, without_repeat_mark }

// A request as the old system sent it. `echoes` has the fields that a reply may borrow, and
// `other_amounts` the amounts that it may not. The rest is only needed if a copy comes, so it's
// kept as `bytes`, which take the least room.
pub data Request {
  position: Size,
  message_type: RequestType,
  card_numbers: CardNumbers,
  echoes: Map<Int, List<u8>>,
  other_amounts: Map<Int, List<u8>>,
  bytes: List<u8>,
}

// Whether this is an earlier request with the same key, sent again. The key isn't enough, since a
// trace number can be used twice, and the codes can make two types or two terminals alike.
fn Request.repeats(self, original: Request) -> Bool {
  claim result == @is_copy_of(original)

  @message_type == with_repeat_mark(original.message_type)
    and @card_numbers.as_pair() == original.card_numbers.as_pair()
    and @echoes == original.echoes
    and @other_amounts == original.other_amounts
}

// Whether it's marked as a repeat of the original's type, and has its cards, echoes and amounts.
pub spec fn Request.is_copy_of(self, original: Request) -> Bool {
  @message_type % 2 == 1
    and @message_type / 2 == original.message_type / 2
    and (@card_numbers == CardNumbers {}) == (original.card_numbers == CardNumbers {})
    and @covers(original.card_numbers)
    and original.covers(@card_numbers)
    and @echoes == original.echoes
    and @other_amounts == original.other_amounts
}

// What `repeats` compares, in a form that can be looked up. `copies_are_alike` proves that the two
// agree, and speed needs both. Nearly every copy is of its key's first request, and `repeats`
// checks that in place, where making a likeness would copy and sort the fields. But a key can have
// any number of later originals, and trying `repeats` on each would take quadratic time.
data Likeness {
  type_without_mark: MessageType,
  cards: (List<u8>?, List<u8>?),
  echoes: List<(Int, List<u8>)>,
  other_amounts: List<(Int, List<u8>)>,
}

fn Request.likeness(self) -> Likeness {
  (in_field, in_track) = @card_numbers.as_pair()
  Likeness {
    type_without_mark: without_repeat_mark(@message_type),
    cards: (in_field, in_track),
    echoes: in_order(@echoes),
    other_amounts: in_order(@other_amounts),
  }
}

proof fn copies_are_alike(repeat: Request, original: Request) {
  claim repeat.is_copy_of(original)
    == (repeat.message_type % 2 == 1 and repeat.likeness() == original.likeness())

  order_is_fixed(repeat.echoes, original.echoes)  // A likeness has each map as a list.
  order_is_fixed(repeat.other_amounts, original.other_amounts)  // The same goes for these.
}

fn in_order(fields: Map<Int, List<u8>>) -> List<(Int, List<u8>)> {
  fields.keys().sorted().map(number => (number, fields[number]))
}

proof fn order_is_fixed(a: Map<Int, List<u8>>, b: Map<Int, List<u8>>) {
  claim (in_order(a) == in_order(b)) == (a == b)

  if a == b {
    same_members_sorted(a.keys().sorted(), b.keys().sorted(), (x, y) => x < y)
  }
}

// Whether these are one request and its copies.
pub spec fn is_one_request(sent: [Request]) -> Bool {
  sent.size > 0 and every i in 1..sent.size { sent[i].is_copy_of(sent[0]) }
}

// Whether a reply with these card numbers names no other card. Any will do if the request had none.
pub spec fn Request.covers(self, card_numbers: CardNumbers) -> Bool {
  named = [@card_numbers.in_field, @card_numbers.in_track]
  is_named = every number in [card_numbers.in_field, card_numbers.in_track] {
    number is none or named.has(number)
  }

  is_swapped = @card_numbers.in_field is some(asked)
    and card_numbers.in_field is some(answered)
    and answered != asked
  named == [none, none] or (is_named and not is_swapped)
}

// Why a reply can't borrow. The numbers are positions: of requests, and after `answered` of a
// reply.
pub type NoMatch = unknown | ambiguous(Size, Size) | answered(Size) | other_card(Size)

// A reply as it was written for the old system.
pub data Reply { position: Size, bytes: List<u8> }

// The replies that were written for a request and its copies.
data Answers { first: Reply, count: Size }

// A key's requests that are no copies of its first. It has the earliest of each likeness, as its
// index among the key's requests, in the order that they came.
type LaterOriginals = Map<Likeness, Size>

// Only a key that has later originals is in `later_originals`. `doubts` is none until the requests
// have ended.
pub type Memory {
  requests: Map<Key, List<Request>>,
  later_originals: Map<Key, LaterOriginals>,
  doubts: Doubts?,
  answers: Map<Key, Answers>,
}
  claim every _, sent in @requests { sent.size > 0 }
  claim every key: Key {
    @later_originals.has(key) == (@requests.get(key) is some(sent) and not is_one_request(sent))
  }
  claim every key, later in @later_originals {
    later.size > 0 and @requests.get(key) is some(sent) and every likeness, index in later {
      index < sent.size and sent[index].likeness() == likeness
    }
  }
  claim every key, sent in @requests {
    every i in 1..sent.size {
      sent[i].is_copy_of(sent[0])
        or (@later_originals.get(key) is some(later)
          and later.get(sent[i].likeness()) is some(index)
          and index <= i)
    }
  }
  // A request and its repeats never get more replies than there are copies.
  claim every key, written in @answers {
    @requests.get(key) is some(sent) and 1 <= written.count <= sent.size
  }
  claim if @doubts is some(doubts) {
    every key, _ in @requests { doubts.has(key) == has_rival(@requests, key) }
  }

spec fn has_rival(requests: Map<Key, List<Request>>, key: Key) -> Bool {
  any other, _ in requests { other != key and key.could_answer(other) }
}

pub fn Memory.new() -> Memory {
  claim every key: Key {
    result.sent_with(key).size == 0 and not result.is_answered(key)
  }

  Memory { requests: Map(), later_originals: Map(), doubts: none, answers: Map() }
}

pub spec fn Memory.sent_with(self, key: Key) -> [Request] { @requests.get(key) else [] }

// Whether a reply with this key could answer no request that has another.
pub spec fn Memory.is_certain(self, key: Key) -> Bool {
  every other: Key {
    if key.could_answer(other) and @sent_with(other).size > 0 { other == key }
  }
}

pub spec fn Memory.reply_count(self, key: Key) -> Int { @answers.get(key)?.count else 0 }

pub spec fn Memory.is_answered(self, key: Key) -> Bool { @reply_count(key) > 0 }

// Whether the key has fewer written replies than written requests.
pub spec fn Memory.has_room(self, key: Key) -> Bool { @reply_count(key) < @sent_with(key).size }

pub spec fn Memory.has_answer_to(self, position: Int) -> Bool {
  any key: Key {
    @is_answered(key) and any request in @sent_with(key) { request.position == position }
  }
}

// Whether `after` is `before` with one more request under this key, and no other change.
pub spec fn adds_request(before: Memory, after: Memory, key: Key, request: Request) -> Bool {
  identical(after.sent_with(key), before.sent_with(key) + [request])
    and (every other: Key {
      other == key or identical(after.sent_with(other), before.sent_with(other))
    })
    and identical(after.answers, before.answers)
}

// Whether `after` is `before` with one more reply to this key, which had room for it, and no other
// change.
pub spec fn marks_answered(before: Memory, after: Memory, key: Key) -> Bool {
  before.has_room(key) and identical(after.requests, before.requests) and every other: Key {
    after.reply_count(other) == before.reply_count(other) + (if other == key { 1 } else { 0 })
  }
}

// Whether this reply has become the key's first if it had none, and no other first reply has
// changed.
pub spec fn keeps_first_replies(
  before: Memory,
  after: Memory,
  key: Key,
  position: Int,
  bytes: [u8],
) -> Bool {
  after.first_reply(key) is some(first)
    and (if before.is_answered(key) {
      before.first_reply(key) == first
    } else {
      first.position == position and first.bytes == bytes
    })
    and every other: Key {
      other == key or after.first_reply(other) == before.first_reply(other)
    }
}

pub spec fn has_same_traffic(before: Memory, after: Memory) -> Bool {
  identical(after.requests, before.requests) and identical(after.answers, before.answers)
}

pub fn Memory.remember(edit self, key: Key, take request: Request) {
  // A request never takes the place of another.
  claim adds_request(old self, self, key, old request)

  @doubts = none
  edit sent = @requests.get_or_insert(key, [])
  if sent is [first, ..] and not request.repeats(first) {
    edit later = @later_originals.get_or_insert(key, Map())
    _ = later.get_or_insert(request.likeness(), sent.size)
  }

  sent.push(request)
}

// Returns the earliest request that a new one with this key is a copy of.
pub fn Memory.original_of(self, key: Key, request: Request) -> read Request? {
  claim identical(result, @sent_with(key).first_where(earlier => request.is_copy_of(earlier)))

  if not is_repeat(request.message_type) { return none }
  sent = try @requests.get(key)
  if request.repeats(sent[0]) { return sent[0] }
  found = (try @later_originals.get(key)).get(request.likeness())
  prove every i in 0..sent.size {
    if request.is_copy_of(sent[i]) { found is some(earliest) and earliest <= i }
  } by {
    copies_are_alike(request, sent[i])
    copies_are_alike(request, sent[0])
    copies_are_alike(sent[i], sent[0])
  }

  index = try found
  proof copies_are_alike(request, sent[index])
  sent[index]
}

// This has to come between the last `remember` and the first `find`.
pub fn Memory.end_requests(edit self) {
  claim has_same_traffic(old self, self)

  var keys = List<read Key>()
  for key, _ in @requests { keys.push(key) }
  @doubts = doubts_among(keys)
}

// Returns the original that a reply with this key and these cards may borrow from.
pub fn Memory.find(self, key: Key, card_numbers: CardNumbers) -> read Request {
  claim if succeeds {
    is_one_request(@sent_with(key)) and identical(result, @sent_with(key)[0])
  }

  // A reply that could answer two requests borrows from neither.
  claim if succeeds { @is_certain(key) }

  // Whichever copy it was meant for, the old system gets that copy's own fields and type of reply,
  // and hears of no other card.
  claim if succeeds {
    every sent in @sent_with(key) {
      sent.echoes == result.echoes
        and sent.message_type / 2 == result.message_type / 2
        and sent.covers(card_numbers)
    }
  }

  // Where nothing is marked as a repeat, a reply needs exactly one request, with no reply yet.
  claim if succeeds and every sent in @sent_with(key) { sent.message_type % 2 == 0 } {
    @sent_with(key).size == 1 and not @is_answered(key)
  }

  // One cardholder's fields never go into another's reply, and no copy gets two replies.
  claim if succeeds { result.covers(card_numbers) }
  claim if not @has_room(key) { fails }

  // The old system never gets back another number in the card field than the one that it sent.
  claim if succeeds
      and result.card_numbers.in_field is some(asked)
      and card_numbers.in_field is some(answered) {
    answered == asked
  }

  // Nothing else stops a reply.
  claim if is_one_request(@sent_with(key))
      and @is_certain(key)
      and @has_room(key)
      and @sent_with(key)[0].covers(card_numbers) {
    succeeds
  }

  copies = @requests.get(key) else fail NoMatch.unknown
  doubts = @doubts else panic("a reply is only looked up once the requests have ended")
  if doubts.get(key) is some(fitting) {
    positions = fitting.flat_map(one => @first_originals(one)).sorted()
    fail NoMatch.ambiguous(positions[0], positions[1])
  }

  request = copies[0]
  if @second_original(key) is some(second) { fail NoMatch.ambiguous(request.position, second) }
  if @answers.get(key) is some(written) and written.count == copies.size {
    fail NoMatch.answered(written.first.position)
  }

  if names_other_card(card_numbers, request.card_numbers) {
    fail NoMatch.other_card(request.position)
  }

  request
}

// Returns the position of the key's earliest request that's no copy of its first.
fn Memory.second_original(self, key: Key) -> Size? {
  index = (try @later_originals.get(key)).value_at(0)
  @requests[key][index].position
}

// Returns the positions of the key's first original, and of any second.
fn Memory.first_originals(self, key: Key) -> List<Size> {
  first = @requests[key][0].position
  if @second_original(key) is some(second) { [first, second] } else { [first] }
}

fn names_other_card(reply: CardNumbers, request: CardNumbers) -> Bool {
  if reply.in_field is some(answered) and request.in_field is some(asked) and answered != asked {
    return true
  }

  request.first() is not none
    and (is_foreign(reply.in_field, request) or is_foreign(reply.in_track, request))
}

fn is_foreign(number: List<u8>?, request: CardNumbers) -> Bool {
  number is not none and number != request.in_field and number != request.in_track
}

pub fn Memory.first_reply(self, key: Key) -> read Reply? {
  claim (result is not none) == @is_answered(key)

  (try @answers.get(key)).first
}

pub fn Memory.mark_answered(edit self, key: Key, take reply: Reply) {
  proved require @has_room(key)
  claim marks_answered(old self, self, key)
  claim keeps_first_replies(old self, self, key, old reply.position, old reply.bytes)

  @answers.get_or_insert(key, Answers { first: reply, count: 0 }).count += 1
}

pub fn Memory.answered_positions(self) -> Set<Size> {
  claim every position: Size { result.has(position) == @has_answer_to(position) }

  var positions = Set<Size>()
  for key, sent in @requests {
    invariant every position in positions { @has_answer_to(position) }
    invariant every done, those in @requests {
      if not _rest.has(done) and @is_answered(done) {
        every request in those { positions.has(request.position) }
      }
    }

    if @answers.has(key) { add_positions(edit positions, sent) }
  }

  positions
}

fn add_positions(edit positions: Set<Size>, sent: [Request]) {
  claim every position: Size {
    positions.has(position)
      == ((old positions).has(position) or any request in sent { request.position == position })
  }

  for request in sent { positions.add(request.position) }
}

// Counts the copies that were answered without a reply of their own.
pub fn Memory.copies_sharing_a_reply(self) -> Size {
  var count = 0
  for key, sent in @requests {
    if sent.size > 1 and @answers.get(key) is some(written) { count += sent.size - written.count }
  }

  count
}
