# Notes

## Open questions
None. The owner has settled the earlier ones, which are among the rules below.

## Rules that must always hold
1. An amount, signed or not, keeps its worth and its sign, and a message never crosses without an amount that it had.
2. A value keeps its leading zeros. Only what the tables call padding is added or removed.
3. A value that's too long for its new field is refused, and never cut short.
4. A reply borrows fields only from the one request that it answers. If it could answer two, it borrows from neither.
5. No report or error message shows a whole card number from the traffic.
6. Nothing is lost in silence. Every message is written or listed as refused, and every field that's left behind is listed.
7. Given replies, every written request either has one written reply or is listed as unanswered, never both.

## Other rules
**Values**
- Every leading zero counts unless the field's own table calls it padding. An amount in a zero-padded field of 12 digits can go to one of 16 and back, or to a variable field without its padding. But an unpadded amount of 000000012500 is too long for a field of 10.
- A value that's too short for an unpadded fixed field is refused.
- An unpadded fixed field can be paired with a longer padded one. Its length then says how much of the other is padding, so 000123 goes out as 000000000123 and comes back as 000123.
- Any other value with a leading zero of its own is refused by a zero-padded field, where 0123 and 123 would become the same. An amount isn't, since it's worth the same.
- An empty value is never padded into 0, and an empty amount is damage. So is a wrong filler in an odd count of packed digits.
- A signed amount is C or D and then at least one digit, and anything else is damage. Its sign is one ASCII byte, which comes before any padding and counts in every length. The digits are treated as an amount in a field that's one shorter, and every rule for amounts covers it.
- Spaces at the edge of a text may merge with the new field's padding. Text is otherwise carried byte for byte, and its length counts bytes.
- The dialects differ only in layout, so message types, response codes, currencies and character sets cross unchanged.

**Messages**
- A message crosses without a field that has no place in the other table, and the field is listed. If it's an amount, the message is refused.
- A field that's in a bitmap but not in its own table refuses the message, since nothing after it can be found.
- A type whose third digit is even is a request, and one in the wrong stream is refused. A repeat is answered like its original, so 0430 answers 0420 or 0421.

**Matching**
- A reply needs a request with exactly its matching fields, and is refused without one. They're compared as the new system sees them, and one that's absent matches only one that's absent. A request with none of them is sent, but can't be answered.
- Even then, the reply is refused if another written request of the corresponding type agrees in every matching field that the reply has. The report names the earliest two that it could answer, which needn't include the exact one. No card number, earlier answer or order of the requests breaks the tie.
- A repeated request (0201 after 0200) is another request. Both are sent, and a reply that fits both is refused, even if they're identical.
- A refused request was never sent, so it lends nothing, makes no other request ambiguous and isn't listed as unanswered.
- A request is answered by its first reply that's written, and later ones are refused.
- With `--replies`, even an empty file, each written request for which no reply was written is listed as unanswered, and makes the exit code 1. That includes one whose reply was refused, or that has no matching field.

**Echoes and cards**
- An echoed or matching field that comes back as it was sent is restored exactly as the old system wrote it, even if the same value would be refused as a reply's own.
- A reply may change an echoed field, as a partial approval changes the amount. Its own value stands, and the difference is listed. If it changes the currency and has no amount, it regains its request's amount, and only the currency is listed.
- An echoed field that only the reply has isn't listed, even a currency or an amount.
- A message names the cards in its `card` field and at the start of its `track`, and the report shows the first. If a request names any, its reply may name only those. If both have a number in the card field, it has to be the same one.
- A table has at most one `card` and one `track`. A number of fewer than 12 digits is masked completely.

**Running**
- The new table may repeat the old one's roles, but can't give others, even to a field that only it has.
- An option that's given twice stops the run, so a second file of traffic can't take the first one's place.
- Every error in saving names the output folder.
