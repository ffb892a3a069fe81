# Reviews

## 2027-01-07, of a8a9c4b

**No bug found.**

### What was tried
- 10,000 small invented days in random layouts, with repeats, code tables and both framings, against a separate model. Both streams, the exit code and the messages that each report line names all agreed. The same traffic with damaged bytes gave no panic and showed no card number.
- Tables as a spreadsheet might save them, such as with a byte order mark, quotes, doubled columns, short rows or Latin-1. Each was read or stopped the run with a reason.
- Input through links and pipes, cut short, in the wrong stream or framing, and fed back in. An output folder that exists or is a link, four runs saving to one folder, and an interrupted run.
- Messages at and just over 65,535 bytes, a stream of 2.4 GB (4 s), a million pairs with half a million repeats (6 s), and 200,000 pairs with 12 optional matching fields (2 s).

### For the owner to decide
These all follow README.md or NOTES.md, but could hurt. Each was seen with example/old.csv and example/new.csv, changed only as it says. The first six exit with 0.

1. **A repeat can differ in where the money goes, and still count as a copy.** Send a 0200 for account 111 and a 0201 for account 222, alike in all else. One 0210 answers both, and the report has only the totals. The same goes for currencies 504 and 978, if the currency's role is `ordinary`. Should only the MAC be allowed to differ? This is the open question in NOTES.md.
2. **Replies to copies can disagree without a remark.** A 0200 and its 0201 get an approval (00) and a decline (51), or two approvals with different approval codes, which may be a double charge. Both replies are written, and the report has only the totals. Should a later reply that differs be listed?
3. **An amount can end up in another currency.** A request for 125.00 in 504 gets a reply with 978 and no amount. The old system is told 125.00 in 978, which neither system said, and only the currency is listed as changed. If the request had no currency, nothing is listed. And if the new table has no currency of that name, the amount crosses without one, which is listed as held. Should these be refused?
4. **Only the kinds `card`, `track`, `amount` and `signed_amount` are protected.** If both tables declare the card number as `digits`, a reply with another card is written with this request's amount, and listed as changed. Another card in a `text` field, such as track 1, isn't listed at all. An amount that's declared as `digits` can be turned from 12500 into 1 by a code row.
5. **A reply's own echo stands, however unlikely it is.** An empty card field reaches the old system empty, and isn't restored. An approval of 9,999.99 for a request of 125.00 is written. Each is listed as changed.
6. **A reply to a request that names no card may name any,** and nothing is listed.
7. **A repeat with a fresh transmission time isn't a copy.** In the example, where the time is `matching`, the reply answers only the one with its time, and the other is listed as unanswered. If the time is an `echo`, the reply is refused as matching both, which is the loss that the ticket on repeats set out to end. Does the old system write the time afresh?
8. **A reply that leaves out a matching field is refused,** even if only one request fits it. So is the reply to a request with no acquirer, if another request differs only by having one. Both cases are listed.
