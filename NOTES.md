# Notes

## Open questions
SPEC.md is a brief, so these are decisions that the owner may want to overturn.

- **Which leading zeros have to be preserved?** All that the field's own table doesn't call padding. An amount in a zero-padded field of 12 digits can go to one of 16 and back, or to a variable field without its padding. To have every zero count, give the field the padding `none`.
- **Should a message cross if one of its fields has no place in the other table?** It crosses without that field, which is listed. If the field is an amount, the message is refused.
- **What becomes of a reply without exactly one request?** It's refused, since the old system expects fields that nobody can supply.
- **Is a repeated request (0201 after 0200) the same request?** Not here. Both are sent, and a reply that fits both is refused, even if they're identical. The two streams have no common clock, so the order of the requests doesn't break a tie either.
- **May a reply change an echoed field,** as a partial approval changes the amount? Yes. Its own value stands, and the difference is listed. A reply that names another card is refused.
- **Do the dialects differ in their codes as well as their layout?** The brief names only layout, so message types, response codes, currencies and character sets cross unchanged.

## Rules that must always hold
1. An amount is never changed, and a message never crosses without an amount that it had.
2. A value keeps its leading zeros. Only what the tables call padding is added or removed.
3. A value that's too long for its new field is refused, and never cut short.
4. A reply borrows fields only from the one request that it answers. If there could be two, it borrows from neither.
5. No report or error message shows a whole card number.
6. Nothing is lost in silence. Every message is written or listed as refused, and every field that's left behind is listed.
