# Notes

## Open questions
SPEC.md is a brief, so these are decisions that the owner may want to overturn.

- **May a reply leave out a matching field?** It's taken to answer a request that lacked the field too. So if two requests differ only in that one has an acquirer, and the new system leaves the acquirer out of its reply to that one, the reply gets the other's card and amount, with no remark. Only a card number in the reply would stop it. Refusing a reply that could be either's is safer, but the request without the field could then never be answered. Until this is settled, give the role `matching` only to fields that the new system always echoes.
- **Which leading zeros have to be preserved?** All that the field's own table doesn't call padding. An amount in a zero-padded field of 12 digits can go to one of 16 and back, or to a variable field without its padding. To have every zero count, give the field the padding `unpadded`.
- **Should a message cross if one of its fields has no place in the other table?** It crosses without that field, which is listed. If the field is an amount, the message is refused.
- **What becomes of a reply without exactly one request?** It's refused, since the old system expects fields that nobody can supply.
- **Is a repeated request (0201 after 0200) the same request?** Not here. Both are sent, and a reply that fits both is refused, even if they're identical. The two streams have no common clock, so the order of the requests doesn't break a tie either.
- **May a reply change an echoed field,** as a partial approval changes the amount? Yes. Its own value stands, and the difference is listed. A reply that names another card is refused. If it changes the currency and has no amount, it regains its request's amount, and only the currency is listed.
- **Should an echoed field be listed if only the reply has it?** It isn't, since a reply often gives the card number for a request that had only a track. A currency or an amount that the request lacked goes unlisted too.
- **Are there signed amounts?** A field such as C00000300 has to be declared as text, and then the rules for amounts don't protect it. It's dropped and listed if the other table lacks it, and a zero-padded field puts zeros before its sign. The alternative is a kind for signed amounts.
- **Should a request with no reply be listed?** It isn't, so a file of replies that ends early, between two messages, shows only in the totals, and the exit code is 0.
- **Do the dialects differ in their codes as well as their layout?** The brief names only layout, so message types, response codes, currencies and character sets cross unchanged.

## Rules that must always hold
1. An amount is never changed, and a message never crosses without an amount that it had.
2. A value keeps its leading zeros. Only what the tables call padding is added or removed.
3. A value that's too long for its new field is refused, and never cut short.
4. A reply borrows fields only from the one request that it answers. If there could be two, it borrows from neither.
5. No report or error message shows a whole card number from the traffic.
6. Nothing is lost in silence. Every message is written or listed as refused, and every field that's left behind is listed.

## Other rules
- A value that's too short for an unpadded fixed field is refused.
- An unpadded fixed field can be paired with a longer padded one. Its length then says how much of the other is padding, so 000123 goes out as 000000000123 and comes back as 000123.
- Any other value with a leading zero of its own is refused by a zero-padded field, where 0123 and 123 would become the same. An amount isn't, since it's worth the same.
- An empty value is never padded into 0, and an empty amount is damage. So is a wrong filler in an odd count of packed digits.
- Spaces at the edge of a text may merge with the new field's padding. Text is otherwise carried byte for byte, and its length counts bytes.
- A field that's in a bitmap but not in its own table refuses the message, since nothing after it can be found.
- A type whose third digit is even is a request, and one in the wrong stream is refused. A repeat is answered like its original, so 0430 answers 0420 or 0421.
- Matching fields are compared as the new system sees them, and one that's absent matches only one that's absent. A request with none of them is sent, but can't be answered.
- A refused request was never sent, so it lends nothing and makes no other request ambiguous.
- A request is answered by its first reply that's written, and later ones are refused.
- An echoed or matching field that comes back as it was sent is restored exactly as the old system wrote it, even if the same value would be refused as a reply's own.
- A message names the cards in its `card` field and at the start of its `track`, and the report shows the first. If a request names any, its reply may name only those. A table has at most one `card` and one `track`. A number of fewer than 12 digits is masked completely.
- The new table may repeat the old one's roles, but can't give others, even to a field that only it has.
- An option that's given twice stops the run, so a second file of traffic can't take the first one's place.
