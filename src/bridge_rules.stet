// What the claims in bridge.stet mean by a message that has crossed. Fields are known by their
// names in the two tables, and what's written is known by its bytes.
part of bridge

// Whether `bytes` are the translation of the request that was read from `input`, its losses and its
// differences from any original are listed, and it's now remembered.
spec fn is_sent(
  before: Bridge,
  after: Bridge,
  position: Int,
  input: [u8],
  request: Message,
  card_numbers: CardNumbers,
  bytes: [u8],
  remarks: [Remark],
) -> Bool {
  any sent: Message {
    is_sent_as(before, after, position, input, request, card_numbers, sent, remarks)
      and wire.spells(before.forward.to, sent, bytes)
  }
}

spec fn is_sent_as(
  before: Bridge,
  after: Bridge,
  position: Int,
  input: [u8],
  request: Message,
  card_numbers: CardNumbers,
  sent: Message,
  remarks: [Remark],
) -> Bool {
  before.forward.is_translation(request, sent)
    and is_request(sent)
    and (if before.types.is_empty() {
      sent.message_type == request.message_type
    } else {
      before.types.get(request.message_type) is some(new_type) and sent.message_type == new_type
    })
    and lists_losses(before.forward, request, remarks)
    and if before.has_key(sent) {
      any key: Key {
        before.is_key_of(sent, key)
          and is_remembered(before, after, key, position, input, request, card_numbers, remarks)
      }
    } else {
      identical(after.memory, before.memory)
        and not remarks.any(remark => remark is :held(_))
        and lists_no_difference(remarks)
    }
}

// Whether the request is now under this key, and its differences from any original are listed.
spec fn is_remembered(
  before: Bridge,
  after: Bridge,
  key: Key,
  position: Int,
  input: [u8],
  request: Message,
  card_numbers: CardNumbers,
  remarks: [Remark],
) -> Bool {
  any entry: Request {
    entry.position == position
      and entry.message_type == request.message_type
      and entry.card_numbers == card_numbers
      and are_echoes_of(before.forward.from, request, entry.echoes)
      and are_other_amounts_of(before.forward.from, request, entry.other_amounts)
      and entry.bytes == input
      and memory.adds_request(before.memory, after.memory, key, entry)
      and match before.memory.sent_with(key).first_where(other => entry.is_copy_of(other)) {
        some(original) => lists_differences(
          before.forward.from, request, original.bytes, original.position, remarks,
        )
        none => lists_no_difference(remarks)
      }
  }
}

// Whether the reply could answer just one request and its copies, which have its key and had room
// for one more reply, `bytes` have the fields of the reply and the original, and the reply's losses
// and changes are listed, as are its differences from any first reply.
spec fn is_returned(
  before: Bridge,
  after: Bridge,
  position: Size,
  reply: Message,
  card_numbers: CardNumbers,
  bytes: [u8],
  remarks: [Remark],
) -> Bool {
  before.has_key(reply) and lists_losses(before.backward, reply, remarks) and any key: Key {
    before.is_key_of(reply, key)
      and before.memory.sent_with(key) is [request, ..]
      and memory.is_one_request(before.memory.sent_with(key))
      and before.memory.is_certain(key)
      and request.covers(card_numbers)
      and memory.marks_answered(before.memory, after.memory, key)
      and memory.keeps_first_replies(before.memory, after.memory, key, position, bytes)
      and any written: Message {
        before.is_answer(request, reply, written)
          and answers_type(request, reply, written)
          and (if before.types.is_empty() { written.message_type == reply.message_type })
          and lists_changes(before.forward.from, request, written, remarks)
          and wire.spells(before.backward.to, written, bytes)
          and match before.memory.first_reply(key) {
            some(first) =>
              lists_differences(before.backward.to, written, first.bytes, first.position, remarks)
            none => lists_no_difference(remarks)
          }
      }
  }
}

spec fn is_request(received: Message) -> Bool { received.message_type / 10 % 2 == 0 }

// Whether the key has the type that answers this request's, with no mark of a repeat.
spec fn fits_reply_type(request_type: Int, key: Key) -> Bool {
  key.reply_type == request_type / 2 * 2 + 10
}

// Whether a message can be read, is in its own stream, fits the other table, and is awaited if it's
// a reply.
spec fn Bridge.is_good(self, direction: Direction, input: [u8]) -> Bool {
  way = if direction is :request { @forward } else { @backward }
  message.decode(way.from, input) returns received
    and is_request(received) == (direction is :request)
    and match direction {
      :request => @can_send(received)
      :reply => @awaits(received, received.card_numbers(way.from))
    }
}

spec fn Bridge.can_send(self, request: Message) -> Bool {
  (@types.is_empty() or @types.has(request.message_type)) and @forward.can_cross(request)
}

// Whether the reply has just one request, which has fewer replies than copies and isn't about
// another card, and its fields can return.
spec fn Bridge.awaits(self, reply: Message, card_numbers: CardNumbers) -> Bool {
  @has_key(reply) and any key: Key {
    @is_key_of(reply, key)
      and @memory.sent_with(key) is [request, ..]
      and memory.is_one_request(@memory.sent_with(key))
      and @memory.is_certain(key)
      and @memory.has_room(key)
      and request.covers(card_numbers)
      and @can_return(request, reply)
  }
}

// Whether each of the reply's fields is an echo or can cross.
spec fn Bridge.can_return(self, request: Request, reply: Message) -> Bool {
  every number, content in reply.fields {
    @is_echo_of(request, number, content) or @backward.lets_through(number, content)
  }
}

// Whether the written type is a reply's, answers the one that the old system sent, and is marked as
// a repeat just if the reply was.
spec fn answers_type(request: Request, reply: Message, written: Message) -> Bool {
  not is_request(written)
    and written.message_type / 2 == request.message_type / 2 + 5
    and written.message_type % 2 == reply.message_type % 2
}

spec fn Bridge.is_answer(self, request: Request, reply: Message, written: Message) -> Bool {
  // Each field that's written is the reply's own, or else this request's.
  (every number, content in written.fields {
    request.echoes.get(number) == content or @backward.comes_from(reply, number, content)
  })
    // The old system gets every field that it expects.
    and (every number, _ in request.echoes { written.fields.has(number) })
    // The request's field takes the place of the reply's own only where they're the same.
    and (every number, content in reply.fields {
      if @is_echo_of(request, number, content) {
        @backward.counterparts.get(number) is some(in_old)
          and written.fields.get(in_old.number) == request.echoes.get(in_old.number)
      } else {
        @backward.arrives(number, content, written)
      }
    })
}

// Whether a reply's field is one that its request lends, just as the new system received it.
spec fn Bridge.is_echo_of(self, request: Request, number: Int, content: [u8]) -> Bool {
  @backward.from.fields.get(number) is some(in_new)
    and @backward.counterparts.get(number) is some(in_old)
    and request.echoes.get(in_old.number) is some(asked)
    and @forward.converts(asked, in_old, content, in_new)
}

// Whether whoever reads `bytes` finds each amount that was received, under its name and with the
// same worth and sign.
spec fn delivers_amounts(way: Route, received: Message, bytes: [u8]) -> Bool {
  any written: Message {
    keeps_amounts(way, received, written) and wire.spells(way.to, written, bytes)
  }
}

spec fn keeps_amounts(way: Route, received: Message, written: Message) -> Bool {
  every number, before in received.fields {
    way.from.fields.get(number) is some(field)
      and if field.kind is :amount | :signed_amount {
        any target, after in written.fields {
          way.to.fields.get(target) is some(other)
            and other.name == field.name
            and carry.is_same_amount(field.kind, before, after)
        }
      }
  }
}

// Whether each field that has no place in the other table is listed, and none is an amount.
spec fn lists_losses(way: Route, received: Message, remarks: [Remark]) -> Bool {
  every number, _ in received.fields {
    way.from.fields.get(number) is some(field)
      and if not way.to.has_name(field.name) {
        field.kind is not :amount | :signed_amount
          and (remarks.has(:dropped(field)) or (field.role is :echo and remarks.has(:held(field))))
      }
  }
}

// Whether a field is listed as changed just if it is.
spec fn lists_changes(
  old_dialect: Dialect,
  request: Request,
  written: Message,
  remarks: [Remark],
) -> Bool {
  every number, field in old_dialect.fields {
    remarks.has(:changed(field, request.position)) == is_changed(request, written.fields, number)
  }
}

// Whether the request lends this field, and the old system gets back something other than it sent.
spec fn is_changed(request: Request, written: Map<Int, List<u8>>, number: Int) -> Bool {
  request.echoes.get(number) is some(asked) and written.get(number) != asked
}

// Whether a field is listed as differing just if it isn't binary, and isn't the same in `later` as
// in the message that has these bytes and this position in the same stream.
spec fn lists_differences(
  old_dialect: Dialect,
  later: Message,
  bytes: [u8],
  position: Size,
  remarks: [Remark],
) -> Bool {
  direction = if is_request(later) { Direction.request } else { :reply }
  message.decode(old_dialect, bytes) returns earlier and every number, field in old_dialect.fields {
    remarks.has(:differs(field, direction, position))
      == (field.kind is not :binary and later.fields.get(number) != earlier.fields.get(number))
  }
}

spec fn lists_no_difference(remarks: [Remark]) -> Bool {
  every remark in remarks { remark is not :differs(_, _, _) }
}

// Whether `echoes` are just the request's echoed and matching fields, as the old system wrote them.
spec fn are_echoes_of(old_dialect: Dialect, request: Message, echoes: Map<Int, List<u8>>) -> Bool {
  every number: Int {
    is_lent = old_dialect.fields.get(number) is some(field) and field.role is not :ordinary
    echoes.get(number) == if is_lent { request.fields.get(number) } else { none }
  }
}

// Whether `amounts` are just the request's amounts that aren't among its echoes.
spec fn are_other_amounts_of(
  old_dialect: Dialect,
  request: Message,
  amounts: Map<Int, List<u8>>,
) -> Bool {
  every number: Int {
    is_other_amount = old_dialect.fields.get(number) is some(field)
      and field.role is :ordinary
      and field.kind is :amount | :signed_amount
    amounts.get(number) == if is_other_amount { request.fields.get(number) } else { none }
  }
}

// Whether the old table gives the role `matching` to the new table's field of this number.
spec fn is_matching(old_dialect: Dialect, new_dialect: Dialect, number: Int) -> Bool {
  new_dialect.fields.get(number) is some(other)
    and any _, field in old_dialect.fields { field.name == other.name and field.role is :matching }
}

spec fn Bridge.has_key(self, in_new_dialect: Message) -> Bool {
  any number, _ in in_new_dialect.fields { is_matching(@forward.from, @forward.to, number) }
}

spec fn Bridge.is_key_of(self, in_new_dialect: Message, key: Key) -> Bool {
  key.reply_type
      == in_new_dialect.message_type / 2 * 2 + (if is_request(in_new_dialect) { 10 } else { 0 })
    and key.values.size == @matching_numbers.size
    and every i, number in @matching_numbers { key.values[i] == in_new_dialect.fields.get(number) }
}

// A request and a reply have the same key just if their types correspond, and each matching field
// is the same in both or absent from both.
pub proof fn keys_agree(
  bridge: Bridge,
  sent: Message,
  reply: Message,
  sent_key: Key,
  reply_key: Key,
) {
  require is_request(sent), bridge.is_key_of(sent, sent_key)
  require not is_request(reply), bridge.is_key_of(reply, reply_key)
  claim (sent_key == reply_key)
    == (reply.message_type / 2 == sent.message_type / 2 + 5 and every number: Int {
      if is_matching(bridge.forward.from, bridge.forward.to, number) {
        sent.fields.get(number) == reply.fields.get(number)
      }
    })
}

// A reply could answer a request just if their types correspond, and the request has the same
// content in each matching field that the reply has.
pub proof fn keys_fit(
  bridge: Bridge,
  sent: Message,
  reply: Message,
  sent_key: Key,
  reply_key: Key,
) {
  require is_request(sent), bridge.is_key_of(sent, sent_key)
  require not is_request(reply), bridge.is_key_of(reply, reply_key)
  claim reply_key.could_answer(sent_key)
    == (reply.message_type / 2 == sent.message_type / 2 + 5
      and every number, content in reply.fields {
        if is_matching(bridge.forward.from, bridge.forward.to, number) {
          sent.fields.get(number) == content
        }
      })
}

// A request for another sum never passes for a copy, whatever role the table gives its amounts.
pub proof fn copies_have_same_amounts(
  old_dialect: Dialect,
  first: Message,
  second: Message,
  original: Request,
  repeat: Request,
) {
  require are_echoes_of(old_dialect, first, original.echoes)
  require are_echoes_of(old_dialect, second, repeat.echoes)
  require are_other_amounts_of(old_dialect, first, original.other_amounts)
  require are_other_amounts_of(old_dialect, second, repeat.other_amounts)
  require repeat.is_copy_of(original)
  claim every number, field in old_dialect.fields {
    if field.kind is :amount | :signed_amount {
      first.fields.get(number) == second.fields.get(number)
    }
  }
}

proof fn translation_keeps_amounts(way: Route, request: Message, sent: Message, remarks: [Remark]) {
  require way.is_translation(request, sent), lists_losses(way, request, remarks)
  claim keeps_amounts(way, request, sent)
}

proof fn answer_keeps_amounts(
  bridge: Bridge,
  request: Request,
  reply: Message,
  written: Message,
  remarks: [Remark],
) {
  require bridge.is_answer(request, reply, written), lists_losses(bridge.backward, reply, remarks)
  claim keeps_amounts(bridge.backward, reply, written)
}

spec fn is_without_echoes(bridge: Bridge, request: Request, reply: Message, rest: Message) -> Bool {
  rest.message_type == reply.message_type
    and (every number, content in rest.fields { reply.fields.get(number) == content })
    and every number, content in reply.fields {
      rest.fields.has(number) != bridge.is_echo_of(request, number, content)
    }
}

proof fn echoes_have_places(
  bridge: Bridge,
  request: Request,
  reply: Message,
  rest: Message,
  remarks: [Remark],
) {
  require is_without_echoes(bridge, request, reply, rest),
    lists_losses(bridge.backward, rest, remarks)
  claim lists_losses(bridge.backward, reply, remarks)
}

// Translating all of a reply but its echoes, and filling the gaps from its request, gives its
// answer.
proof fn filling_gives_answer(
  bridge: Bridge,
  request: Request,
  reply: Message,
  rest: Message,
  own: Message,
  written: Message,
) {
  require is_without_echoes(bridge, request, reply, rest)
  require bridge.backward.is_translation(rest, own)
  require every number: Int {
    written.fields.get(number) == (own.fields.get(number) else request.echoes.get(number))
  }

  claim bridge.is_answer(request, reply, written)

  prove every number, content in own.fields { bridge.backward.comes_from(reply, number, content) }

  prove every number, content in reply.fields {
    if bridge.is_echo_of(request, number, content) {
      bridge.backward.counterparts.get(number) is some(in_old) and not own.fields.has(in_old.number)
    }
  }
}
