// What ties a reply to a request, and the search for keys that tie it to more than one.

// What a reply and its request have in common. `values` has the content of each matching field in
// the new dialect, since the new system can't tell apart two requests that reach it alike.
pub data Key { reply_type: Int, values: List<List<u8>?> }

// Whether a reply with this key agrees with a request in its type and each matching field it has.
pub spec fn Key.could_answer(self, request: Key) -> Bool {
  @reply_type == request.reply_type
    and @values.size == request.values.size
    and @agrees_from(0, request)
}

spec fn Key.agrees_from(self, first: Int, request: Key) -> Bool {
  every i in first..@values.size {
    @values.get(i) is some(value) and (value is none or request.values.get(i) == some(value))
  }
}

// Has each key that could answer some other key too, with the first two that it could answer.
pub type Doubts = Map<Key, List<Key>>

pub fn doubts_among(keys: [read Key]) -> Doubts {
  claim every key in keys {
    result.has(key) == any other in keys { other != key and key.could_answer(other) }
  }

  var doubts = Doubts()
  groups = keys.group_by(key => (key.reply_type, key.values.size))
  prove every shared, alike in groups {
    every key: Key {
      alike.has(key) == (keys.has(key) and (key.reply_type, key.values.size) == shared)
    }
  }

  for _, alike in groups {
    invariant every key: Key {
      doubts.has(key)
        == (keys.has(key)
          and not _rest.has((key.reply_type, key.values.size))
          and any other in keys { other != key and key.could_answer(other) })
    }

    find_doubts(alike, alike, 0, edit doubts)
  }

  doubts
}

// The replies agree with all of the requests in the fields before `at`. Both are split a field at a
// time, so no two keys are compared once a field has told them apart.
fn find_doubts(replies: [read Key], requests: [read Key], at: Size, edit doubts: Doubts) {
  proved require every reply in replies { requests.has(reply) }
  proved require every key in requests {
    at <= key.values.size and key.values.size == requests[0].values.size
  }

  claim every key: Key {
    doubts.has(key)
      == ((old doubts).has(key) or (replies.has(key) and is_doubtful(key, requests, at)))
  }

  if requests.size < 2 { return }
  if at == requests[0].values.size {
    for reply in replies {
      if requests.any(other => other != reply) { doubts[reply] = [requests[0], requests[1]] }
    }

    return
  }

  requests_with = split(requests, at)
  replies_with = split(replies, at)
  for value, alike in replies_with {
    invariant every key: Key {
      doubts.has(key)
        == ((old doubts).has(key)
          or (replies.has(key)
            and not _rest.has(key.values[at])
            and is_doubtful(key, requests, at)))
    }

    fitting = if value is none { requests } else { requests_with[value] }
    prove every key in alike {
      is_doubtful(key, requests, at) == is_doubtful(key, fitting, at + 1)
    } by {
      narrowing_keeps_doubt(key, requests, fitting, at)
    }

    find_doubts(alike, fitting, at + 1, edit doubts)
  }
}

fn split(keys: [read Key], at: Size) -> Map<List<u8>?, List<read Key>> {
  proved require every key in keys { at < key.values.size }
  claim every key in keys { result.has(key.values[at]) }
  claim every _, alike in result { alike.size > 0 }
  claim every value, alike in result {
    every key: Key {
      alike.has(key) == (keys.has(key) and key.values[at] == value)
    }
  }

  keys.group_by(key => key.values[at])
}

spec fn is_doubtful(reply: Key, requests: [read Key], at: Int) -> Bool {
  any other in requests { other != reply and reply.agrees_from(at, other) }
}

proof fn narrowing_keeps_doubt(reply: Key, requests: [read Key], fitting: [read Key], at: Size) {
  require at < reply.values.size
  require every key: Key {
    fitting.has(key)
      == (requests.has(key)
        and (reply.values[at] is none or key.values.get(at) == some(reply.values[at])))
  }

  claim is_doubtful(reply, requests, at) == is_doubtful(reply, fitting, at + 1)
}
