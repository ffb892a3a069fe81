// Remembers the requests that were sent, and finds the one that a reply answers.

// What a reply and its request have in common. `values` has the content of each matching field in
// the new dialect, since the new system can't tell apart two requests that reach it alike.
pub data Key { reply_type: Int, values: List<List<u8>?> }

// `echoes` has the fields that a reply may borrow, by their numbers in the old dialect.
pub data Request { position: Size, card_number: List<u8>?, echoes: Map<Int, List<u8>> }

// Why a reply can't borrow. The numbers are positions: of requests, and after `answered` of a
// reply.
pub type NoMatch = unknown | ambiguous(Size, Size) | answered(Size) | other_card(Size)

pub type Memory { requests: Map<Key, List<Request>>, answered_by: Map<Key, Size> }

pub fn Memory.new() -> Memory { Memory { requests: Map(), answered_by: Map() } }

pub fn Memory.remember(edit self, key: Key, take request: Request) {
  @requests.get_or_insert(key, []).push(request)
}

// Returns the request that a reply with this key and card may borrow from.
pub fn Memory.find(self, key: Key, card_number: [u8]?) -> read Request {
  candidates = @requests.get(key) else fail NoMatch.unknown
  if candidates.size > 1 {
    fail NoMatch.ambiguous(candidates[0].position, candidates[1].position)
  }

  if @answered_by.get(key) is some(reply) { fail NoMatch.answered(reply) }

  request = candidates[0]
  if request.card_number is some(asked) and card_number is some(answered) and asked != answered {
    fail NoMatch.other_card(request.position)
  }

  request
}

pub fn Memory.mark_answered(edit self, key: Key, reply_position: Size) {
  @answered_by[key] = reply_position
}
