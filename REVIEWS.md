# Reviews

## 2027-01-07, of a8a9c4b

**No bug found.**

### What was tried
- 10,000 small invented days in random layouts, with repeats, code tables and both framings, against a separate model. Both streams, the exit code and the messages that each report line names all agreed. The same traffic with damaged bytes gave no panic and showed no card number.
- Tables as a spreadsheet might save them, such as with a byte order mark, quotes, doubled columns, short rows or Latin-1. Each was read or stopped the run with a reason.
- Input through links and pipes, cut short, in the wrong stream or framing, and fed back in. An output folder that exists or is a link, four runs saving to one folder, and an interrupted run.
- Messages at and just over 65,535 bytes, a stream of 2.4 GB (4 s), a million pairs with half a million repeats (6 s), and 200,000 pairs with 12 optional matching fields (2 s).

### For the owner to decide
These all follow README.md or NOTES.md, but could hurt. Each was seen with example/old.csv and example/new.csv, changed only as it says. The first six exit with 0.

1. **A repeat can differ in where the money goes, and still count as a copy.** Send a 0200 for account 111 and a 0201 for account 222, alike in all else. One 0210 answers both, and the report has only the totals. The same goes for currencies 504 and 978, if the currency's role is `ordinary`. Should only the MAC be allowed to differ? This is the open question in NOTES.md.
2. **Replies to copies can disagree without a remark.** A 0200 and its 0201 get an approval (00) and a decline (51), or two approvals with different approval codes, which may be a double charge. Both replies are written, and the report has only the totals. Should a later reply that differs be listed?
3. **An amount can end up in another currency.** A request for 125.00 in 504 gets a reply with 978 and no amount. The old system is told 125.00 in 978, which neither system said, and only the currency is listed as changed. If the request had no currency, nothing is listed. And if the new table has no currency of that name, the amount crosses without one, which is listed as held. Should these be refused?
4. **Only the kinds `card`, `track`, `amount` and `signed_amount` are protected.** If both tables declare the card number as `digits`, a reply with another card is written with this request's amount, and listed as changed. Another card in a `text` field, such as track 1, isn't listed at all. An amount that's declared as `digits` can be turned from 12500 into 1 by a code row.
5. **A reply's own echo stands, however unlikely it is.** An empty card field reaches the old system empty, and isn't restored. An approval of 9,999.99 for a request of 125.00 is written. Each is listed as changed.
6. **A reply to a request that names no card may name any,** and nothing is listed.
7. **A repeat with a fresh transmission time isn't a copy.** In the example, where the time is `matching`, the reply answers only the one with its time, and the other is listed as unanswered. If the time is an `echo`, the reply is refused as matching both, which is the loss that the ticket on repeats set out to end. Does the old system write the time afresh?
8. **A reply that leaves out a matching field is refused,** even if only one request fits it. So is the reply to a request with no acquirer, if another request differs only by having one. Both cases are listed.

## 2027-01-07, of 0ec2710

**No bug found.** This review looked where the one above didn't.

### What was tried
- Each kind in every pair of paddings, with lengths of 2 to 4, and digits paired with text: 1,674 pairs and 77,748 values, sent out and back in an `ordinary` field. Those that crossed came back exactly, apart from spaces at the edge of a text, an amount's leading zeros, and item 2 below.
- Every value of every byte of a field, and every cut, in 524 layouts of kind, prefix, packing and padding. A separate decoder agreed on all 564,125 messages, both in which were refused and in the bytes that were written.
- Code tables with CR or mixed line ends, stray quotes, cells of two lines, semicolons or UTF-16, and ones that are empty or pasted twice. Each was read or stopped the run with a reason, and any line that it named was right.
- Paths that are empty or `-`, or have `..`, links, Arabic or Latin-1. Closed standard streams, a umask of 0, and a limit on file size. A run that was killed while saving left only a private hidden folder, which the next run removed.
- 200,000 pairs with up to 16 optional matching fields before the one that tells them apart, or with keys of 900 bytes (about 2 s), and 50,000 pairs with 127 matching fields (3 s). A stream of 130 MB of zeros gave a whole report of 4.2 GB (11 s).
- The 24 given cases, for their exit codes and what they print.

### For the owner to decide
None of these breaks README.md or NOTES.md, but they could hurt. Each was seen with small tables in plain packing. Items 3 to 8 exit with 0.

1. **One wrong size in a counted stream hides how much was lost.** Of 1,000 good requests, make the tenth's size one too large. The totals say `9 written, 5 refused`, and the other 986 are neither counted nor named, since five false frames swallow them. The exit code is 1. Should the report give a refused frame's offset and size?
2. **A value can go out and be unable to come back.** Let an `ordinary` account be `digits` of 10 padded with `spaces` in the old table, and `text` of 10 with a blank padding cell in the new. 12345 goes out with its five spaces. A reply with those very bytes is refused, as it "has a character that the other dialect doesn't allow", though the old field holds them. It crosses if the field is an `echo`, or the new table says `spaces`. Should it always?
3. **A slip in a name can send every purchase without its card.** With `card number` in the old table and `Card number` in the new, the request is written with no card, and its reply regains it. The report lists it as held, but the printed totals and the exit code are those of a perfect run. Should a card with nowhere to go be refused, as an amount is? Should the totals count remarks?
4. **A code table with only its header is accepted,** and every code then crosses untranslated, with no remark. So a response code of 51 reaches the old system as 51, whatever it means in the new one. Should a table with no rows stop the run?
5. **A code table can send a repeat as a fresh purchase.** With rows from both 0200 and 0201 to 1200, the new system gets two identical 1200s, and may charge twice. Both approvals are written, with no remark. The ticket allows such a row. Should two approvals then be listed?
6. **A request may name two cards,** one in its card field and another in its track, and nothing is listed. Its reply may then have the second card's track, and regains the first card's number beside it.
7. **A matching field counts even if it's blank.** A request whose only matching field is all padding lends its card and amount to a reply that's just as blank, though a reply with no such field is refused.
8. **A reply can turn a debit into a credit.** A request for D 125.00 whose reply has C 125.00 is written, with the same remark `changed` as a partial approval.
9. **Some ordinary traffic always fails.** A notification such as 0440, which expects no reply, is listed as unanswered. A plain track with `D` for its separator is refused as damage. A repeat that's earlier in the file than its original makes their reply ambiguous. Does the old system's traffic have any of these?
