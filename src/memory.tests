fn key(trace_number: Str, reply_type: Int = 210) -> Key {
  Key { reply_type, values: [copy trace_number.bytes, none] }
}

const no_card = CardNumbers {}

fn card(number: Str) -> CardNumbers { CardNumbers { in_field: copy number.bytes } }

fn request(position: Size, card_number: Str) -> Request {
  card_numbers = card(card_number)
  Request {
    position,
    message_type: 200,
    card_numbers,
    echoes: Map(),
    other_amounts: Map(),
    bytes: [],
  }
}

fn repeat(position: Size, card_number: Str) -> Request {
  Request { ..request(position, card_number), message_type: 201 }
}

fn memory_of_two() -> Memory {
  var memory = Memory()
  memory.remember(key("01"), request(1, "41"))
  memory.remember(key("02"), request(2, "42"))
  memory.end_requests()
  memory
}

test "a reply finds the request with its whole key" {
  memory = memory_of_two()
  expect memory.find(key("02"), no_card).position == 2
  expect memory.find(key("01"), card("41")).position == 1
  expect memory.find(key("1"), no_card) fails NoMatch.unknown
  expect memory.find(key("01", 110), no_card) fails NoMatch.unknown
}

test "requests that share a key lend nothing, even if they're alike" {
  var memory = memory_of_two()
  memory.remember(key("01"), request(3, each("41", "43")))
  memory.end_requests()
  expect memory.find(key("01"), card("41")) fails NoMatch.ambiguous(1, 3)
  expect memory.find(key("02"), no_card).position == 2
}

test "a doubt names the earliest two, and needs a request with just the reply's key" {
  with_acquirer = Key { ..key("01"), values: [copy "01".bytes, copy "7".bytes] }
  var memory = Memory()
  for position in [1, 2] { memory.remember(with_acquirer, request(position, "41")) }
  memory.end_requests()
  expect memory.find(key("01"), no_card) fails NoMatch.unknown

  memory.remember(key("01"), request(3, "42"))
  memory.end_requests()
  expect memory.find(key("01"), card("42")) fails NoMatch.ambiguous(1, 2)
}

test "a doubt names originals, and never their repeats" {
  with_acquirer = Key { ..key("01"), values: [copy "01".bytes, copy "7".bytes] }
  other_key = each(key("01"), with_acquirer)
  var memory = Memory()
  memory.remember(key("01"), request(1, "41"))
  memory.remember(key("01"), repeat(2, "41"))
  memory.remember(other_key, request(3, "42"))
  memory.remember(other_key, repeat(4, "42"))
  memory.end_requests()
  expect memory.find(key("01"), no_card) fails NoMatch.ambiguous(1, 3)
}

test "a reply about another card borrows nothing" {
  expect memory_of_two().find(key("01"), card("42")) fails NoMatch.other_card(1)
}

test "a request is answered once" {
  var memory = memory_of_two()
  memory.mark_answered(key("01"), Reply { position: 7, bytes: [] })
  expect memory.find(key("01"), no_card) fails NoMatch.answered(7)
  expect memory.find(key("02"), no_card).position == 2
}

test "each copy makes room for a reply, and one too many is told of the first" {
  var memory = memory_of_two()
  memory.remember(key("01"), repeat(3, "41"))
  memory.end_requests()
  for position in [7, 8] {
    expect memory.find(key("01"), card("42")) fails NoMatch.other_card(1)
    expect memory.find(key("01"), no_card).position == 1
    memory.mark_answered(key("01"), Reply { position, bytes: [] })
  }

  expect memory.find(key("01"), no_card) fails NoMatch.answered(7)
}

test "a repeat's original is the earliest that's like it, wherever that is under its key" {
  var memory = memory_of_two()
  for sent in [request(3, "41"), repeat(4, "43"), request(5, "43"), repeat(6, "43")] {
    memory.remember(key("01"), sent)
  }

  expect memory.original_of(key("01"), repeat(7, "41"))?.position == 1
  expect memory.original_of(key("01"), repeat(7, "43"))?.position == 4
  expect memory.original_of(key("01"), request(7, "43")) is none
  expect memory.original_of(key(each("02", "03")), repeat(7, "43")) is none
}
