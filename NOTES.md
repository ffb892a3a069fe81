# Notes

## Rules that must always hold
1. An amount, signed or not, keeps its worth and its sign, and a message never crosses without an amount that it had.
2. Unless its field has rows in the code table, a value gains or loses only what the tables call padding. It keeps its leading zeros, and if it's too long it's refused, never cut short.
3. A code is never guessed or let through: what's written is what its row gives, or an echo of its request's own. No code table can alter an amount or a card number.
4. A reply borrows fields only from the one request that it answers, and its type answers the one that the old system sent. If it could answer two, it borrows from neither. A request and its copies count as one.
5. No report or error message shows a whole card number from the traffic.
6. Nothing is lost in silence. Every message, copy or not, is written or listed as refused, and every field that's left behind is listed.
7. Given replies, every written request is either answered by a written reply, to it or to one of its copies, or listed as unanswered, never both. A request and its copies never get more written replies than one for each.
8. A copy never differs from its original, nor a later written reply to them from the first, outside `binary` fields without a line in the report.

## Other rules
**Values**
- A leading zero counts toward a value's length unless its own table calls it padding. So an unpadded amount of 000000012500 is too long for a field of 10.
- A value that's too short for an unpadded fixed field is refused. But such a field can be paired with a longer padded one, and its length then says how much of the other is padding. So 000123 goes out as 000000000123 and comes back as 000123.
- Any other value with a leading zero of its own is refused by a zero-padded field, where 0123 and 123 would become the same. An amount isn't, since it's worth the same.
- An empty value is never padded into 0. An amount with no digit is damage, and so are a sign other than C or D, and a wrong filler in an odd count of packed digits.
- A sign is one ASCII byte, before any padding. The digits after it are treated as an amount in a field that's one shorter.
- Spaces at the edge of a text, or a text of nothing else, may merge with the other field's padding, even if that field is `digits`. They still count toward the text's length, unless its own table calls them padding. Text is otherwise carried byte for byte, in whatever character set.

**Codes**
- An empty or blank value can have no row, so in a field that has rows it refuses its message.
- A cell loses the spaces around it, and is then only ever padded, so 0007 doesn't fit a zero-padded field of 3. Capitals and small letters differ.
- Rows are compared once they're padded, and of two that clash, the later is the bad one.
- A request with no row for its type is refused for that, whatever its fields hold.
- The report gives the type that a message arrived with.

**Messages**
- A field that's in a bitmap but not in its own table refuses the message, since nothing after it can be found.
- A type whose third digit is even is a request, and a message in the wrong stream is refused.

**Matching**
- A matching field that's absent matches only one that's absent. A request with none of them is sent, but has no copies and can't be answered.
- If a reply could answer several requests, the report names the earliest two, leaving out their copies. They needn't include the one with exactly its matching fields. No card number, earlier answer or order of the requests breaks the tie.
- A refused request was never sent, so it lends nothing, makes no other request ambiguous and isn't listed as unanswered.
- When a reply is refused as already answered, the report names the first that was written.

**Repeats**
- A request that isn't marked as a repeat is never a copy, even if it's identical to an earlier one.
- A copy's old type is its original's but for that mark. So 0401 is no copy of 0420, even if both are sent as 1420.
- Their echoed and matching fields and amounts are compared as the old system wrote them, and one that only one of them has is a difference.
- A copy may have its one card in the card field, the track or both, but can't swap two cards between them.
- A repeat that's no copy can have copies of its own. If several requests could be a repeat's original, the earliest is.
- A copy's differences are listed even if no reply to it could be told from another request's. Padding counts, and so does a field that the new table lacks or that the codes make alike. The old table says which fields are `binary`.
- When replies are compared, what they've borrowed counts, and a field that the old table lacks doesn't.

**Echoes and cards**
- An echoed or matching field that comes back as it was sent is restored exactly as the old system wrote it, even if the same value would be refused as a reply's own.
- An echoed code that a reply has changed is translated, and is listed only if the result isn't the request's.
- A reply that changes the currency and has no amount regains its request's amount, and only the currency is listed.
- An echoed field that only the reply has isn't listed, even a currency or an amount.
- A message names the cards in its `card` field and at the start of its `track`, and the report shows the first. If a reply and its request both have a number in the card field, it has to be the same one.
- A table has at most one `card` and one `track`. A number of fewer than 12 digits is masked completely.

**Running**
- The new table has to have every matching field. It may repeat the old one's roles, but can't give others, even to a field that only it has.
- A slip in a name is reported first, then an error in the code table, and then any other clash between the tables. Only one is named at a time. The message type and the bitmap are paired by number, so their names may differ.
- An option that's given twice stops the run, so a second file of traffic can't take the first one's place.
