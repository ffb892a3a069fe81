# Notes

## Open questions
None.

## Rules that must always hold
1. An amount, signed or not, keeps its worth and its sign, and a message never crosses without an amount that it had.
2. Unless its field has rows in the code table, a value keeps its leading zeros. Only what the tables call padding is added or removed.
3. A value that's too long for its new field is refused, unless a row translates it. It's never cut short.
4. A reply borrows fields only from the one request that it answers. If it could answer two, it borrows from neither. A request and its copies count as one.
5. No report or error message shows a whole card number from the traffic.
6. Nothing is lost in silence. Every message is written or listed as refused, and every field that's left behind is listed.
7. Given replies, every written request is either answered by a written reply, to it or to one of its copies, or listed as unanswered, never both.
8. A code is never guessed or let through: what's written is what its row gives, or an echo of its request's own.
9. A written reply's type answers the request that the old system sent.
10. No code table can alter an amount or a card number.
11. A request and its repeats never get more written replies than there are written copies, counting the original.
12. Being a copy changes nothing in the stream of requests.
13. A copy never differs from its original, nor a later written reply to them from the first, outside `binary` fields without a line in the report.

## Other rules
**Values**
- Every leading zero counts unless the field's own table calls it padding. An amount in a zero-padded field of 12 digits can go to one of 16 and back, or to a variable field without its padding. But an unpadded amount of 000000012500 is too long for a field of 10.
- A value that's too short for an unpadded fixed field is refused.
- An unpadded fixed field can be paired with a longer padded one. Its length then says how much of the other is padding, so 000123 goes out as 000000000123 and comes back as 000123.
- Any other value with a leading zero of its own is refused by a zero-padded field, where 0123 and 123 would become the same. An amount isn't, since it's worth the same.
- An empty value is never padded into 0, and an empty amount is damage. So is a wrong filler in an odd count of packed digits.
- A signed amount is C or D and then at least one digit, and anything else is damage. Its sign is one ASCII byte, which comes before any padding and counts in every length. The digits are treated as an amount in a field that's one shorter, and every rule for amounts covers it.
- Spaces at the edge of a text may merge with the other field's padding, even if that field is `digits`. They still count toward the text's length, unless its own table calls them padding. Text is otherwise carried byte for byte, and its length counts bytes.
- Message types, response codes and currencies cross unchanged unless the code table has rows for them. Character sets are never converted.

**Codes**
- A field that has any row crosses only by its rows, in both directions, even if they're all for one way. An empty or blank value can have no row, so it refuses its message.
- A cell loses the spaces around it, and is then padded as its own table says. Padding is only added, so 0007 doesn't fit a zero-padded field of 3. Capitals and small letters differ.
- Two rows clash only if, once they're padded, they give one code two translations in one direction. The later row is the bad one.
- A refusal shows a code, without its padding, only if it's one to six ASCII letters or digits. That's too short to be a real card's number, even with the four digits that a mask shows.
- Amounts and card numbers are known by their kinds. One that a table declares as `digits` or `text` can be given rows.
- A row for the type is read only from old to new, and a repeat needs its own. A request with no row for its type is refused for that, whatever its fields hold.
- A reply is written with the type that answers what the old system sent. It's marked as a repeat just if it arrived as one.
- The report gives the type that a message arrived with.

**Messages**
- A message crosses without a field that has no place in the other table, and the field is listed. If it's an amount, the message is refused.
- A field that's in a bitmap but not in its own table refuses the message, since nothing after it can be found.
- A type whose third digit is even is a request, and one in the wrong stream is refused. A repeat is answered like its original, so 0430 answers 0420 or 0421.

**Matching**
- A reply needs a request with exactly its matching fields, and is refused without one. They and the type are compared as the new system sees them, so requests that the codes make alike can't be told apart. A field that's absent matches only one that's absent. A request with none of them is sent, but can't be answered.
- Even then, the reply is refused if another written request of the corresponding type agrees in every matching field that the reply has. The report names the earliest two that it could answer, leaving out their copies. They needn't include the exact one. No card number, earlier answer or order of the requests breaks the tie.
- A refused request was never sent, so it lends nothing, makes no other request ambiguous and isn't listed as unanswered.
- A request and all of its copies are answered by their first reply that's written. Once there's a written reply for each, later ones are refused, and the report names the first.
- With `--replies`, even an empty file, each written request or copy that no written reply answers is listed as unanswered, and makes the exit code 1. That includes one whose reply was refused, or that has no matching field.

**Repeats**
- A request is marked as a repeat if the last digit of its old type is odd. One that isn't is never a copy, even if it's identical to an earlier request.
- A repeat is a copy of an earlier written request whose old type is the same but for that mark, and whose new type has the same reply. So 0401 is no copy of 0420, even if both are sent as 1420.
- They also need the same echoed and matching fields and the same amounts, as the old system wrote them. One that only one of them has is a difference.
- They have to name the same cards, and have the same number if both have one in the card field. So a repeat may leave out an ordinary track whose card is in the card field.
- A repeat that's no copy is a request of its own, and later repeats can be copies of it. If several requests could be its original, the earliest is.
- A request with no matching field has no copies.
- A copy is compared with its original even if no reply to them could be told from another request's. Padding counts, and so does a field that the new table lacks or that the codes make alike. The old table says which fields are `binary`.
- A reply borrows from the original, and its lines in the report name the original.
- A reply is compared with the first that was written, and never with a refused one. What it has borrowed counts, and a field that the old table lacks doesn't.

**Echoes and cards**
- An echoed or matching field that comes back as it was sent is restored exactly as the old system wrote it, even if the same value would be refused as a reply's own, or has a row that gives another code.
- A reply may change an echoed field, as a partial approval changes the amount. Its own value stands, translated if it's a code, and is listed if the result isn't the request's. If it changes the currency and has no amount, it regains its request's amount, and only the currency is listed.
- An echoed field that only the reply has isn't listed, even a currency or an amount.
- A message names the cards in its `card` field and at the start of its `track`, and the report shows the first. If a request names any, its reply may name only those. If both have a number in the card field, it has to be the same one.
- A table has at most one `card` and one `track`. A number of fewer than 12 digits is masked completely.

**Running**
- The new table may repeat the old one's roles, but can't give others, even to a field that only it has.
- A slip in a name is reported before any other clash between the tables, and before the code table is read. Only one is named at a time. The message type and the bitmap are paired by number, so their names may differ.
- An option that's given twice stops the run, so a second file of traffic can't take the first one's place.
- Every error in saving names the output folder.
