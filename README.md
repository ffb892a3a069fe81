# card-bridge

Rehearses a change of card system. It translates bitmap-led payment messages (in the style of ISO 8583) from an old dialect into a new one, and translates the replies back, restoring the fields that the old system expects to see echoed. It writes both streams, and a report of whatever couldn't cross.

## Running it

    stet build
    tmp/main --old example/old.csv --new example/new.csv --framing hex \
      --requests example/requests.hex --replies example/replies.hex --out tmp/rehearsal

This creates the folder tmp/rehearsal, which mustn't exist yet, with requests.hex, replies.hex and report.txt. The example has some bad traffic on purpose, so its report has lines such as these, and ends with the totals, which are also printed:

    reply 4 (0210): refused: it matches both request 6 and request 8
    reply 6 (0110): dropped: field 44 (risk score) isn't in the other table
    request 6 (0200, card ************2233): unanswered: no reply was written for it
    requests: 4 written, 1 refused
    replies: 2 written, 2 refused
    unanswered requests: 2

If the new system hasn't replied yet, leave out `--replies`. Send it the translated requests, and then run again with the same requests and its replies.

| The report says | Meaning |
|-|-|
| refused | The message wasn't written. |
| dropped | It was written without a field that the other table doesn't have. |
| held | The same, but the request's reply will regain the field. |
| changed | An echoed field came back with another value than its request had, and that value was kept. |
| differs | A copy of a request isn't like its original in this field, or a later reply to them isn't like the first. That includes a field that only one of the two has. |
| unanswered | The request was written, and no reply was written for it or any of its copies. These come last, and only with `--replies`. |

The report shows the last four digits of a card number and a short code that has no translation, and no other field's value. The streams hold card numbers in full, so only you can read the folder.

The exit code is 0 if all went well, 1 if any message was refused or any request is listed as unanswered, 2 if an option, a table or a file couldn't be used, and 3 if the folder couldn't be saved, in which case the error begins with its path.

All the traffic is held in memory. A million short purchases and their replies, half with an acquirer, took 5 to 6 seconds and 1.2 GB. A million with a differing repeat and two differing replies each took 13 seconds and 2.5 GB. 200,000 pairs with 50,000 rows of renumbered terminals took one second.

## Streams

By default, each message follows a two-byte size, high byte first, and the output files end in .bin. The report numbers the messages from 1. With `--framing hex`, each line is a message in hex, with any spaces and `#` comments, and the report gives line numbers. A line ends with LF, CR LF or CR. Either way, a message has at most 65,535 bytes.

If a counted stream has messages that can't be read, whose lines show no type, the totals end with the sum of their bytes. That includes their sizes and any stub at the end. The offset, from 0, is where the first one's size begins:

    unread bytes in requests: 47568, first at offset 432
    unread bytes in replies: 1, first at offset 90

The program doesn't guess where the next message starts, so **after a wrong size, later messages may be miscounted.** One refusal can then stand for hundreds of them.

## Tables

A table is a CSV file with a row for each field, as in [example/old.csv](example/old.csv). It needs these columns, and may have others. A blank cell means the first choice in the last four.

| Column | Holds |
|-|-|
| field | Its number, up to 128. Row 0 is the message type (4 digits), and row 1 is the bitmap (8 bytes, and as many again for fields above 64). |
| name | Fields with the same name in both tables are the same field, whatever their numbers. |
| kind | `amount`, `signed_amount` (C or D and then digits, of which only the digits are packed and padded), `digits`, `card`, `track` (track 2: digits and `=`, which packs as D), `text` or `binary`. The tables have to agree, except that digits can pair with text. |
| length | The count of digits, characters or bytes before packing, including any sign. It's a maximum if there's a prefix. |
| prefix | `fixed`, or how the length is written: `ll`, `lll` or `llll` in ASCII, `ll_bcd`, `lll_bcd` or `llll_bcd` packed, or `binary1` or `binary2` in bytes. |
| packing | `plain` (ASCII, or bytes as they are), `hex` (for binary), or two digits to a byte: `bcd` fills an odd count with a 0 first, `bcd_f` with an F last, and `bcd_0` with a 0 last. |
| padding | For a fixed field: `unpadded`, `zeros` before the value, `spaces` after it, or `leading_spaces`. In a packed field, a space is an F. Text that crosses to space-padded `digits` may have spaces at the padded edge, or be all spaces, and they become padding. |
| role | In the old table: `ordinary`, `echo` (a reply that lacks it regains it from its request) or `matching`. |

A field that only one table has is left behind, so **a likely slip in a name stops the run,** and the error gives both names. That's when a field that only the old table has, and one that only the new has, are both of the kind `card`, are both `track`, or have names that differ only in ASCII capitals. A table needn't have a card field.

A reply answers the request that has the corresponding type, such as 0200 for 0210, and the same values in all the `matching` fields, as the new system sees them. It's refused if another request of that type agrees in every matching field that the reply has.

That sets a limit. If two requests differ only in that the first lacks a matching field, such as the acquirer, **the first can't be answered,** since a reply without the field could be either's. A reply with it still answers the second.

## Repeats

When the old system hears nothing in time, it sends a request again with an odd last digit in its type: 0421 after 0420, or 0201 after 0200. Such a repeat counts as a copy of the earlier written request that it repeats. If that one is missing or was refused, the first written repeat takes its place.

- **Every copy is written and counted,** like any request.
- **One written reply answers all the copies.** With none, each is listed as unanswered.
- **Each copy may get a reply,** counting the original. Any more are refused as already answered. A reply borrows from the original, and its lines in the report name the original.
- **A copy has its original's echoed and matching fields, amounts and cards.** Other `ordinary` fields may differ, so give that role to the MAC. A repeat that differs in more is a request of its own, and a reply that fits both is refused.
- **Each field in which a copy differs from its original is listed,** as the old system wrote them, with or without `--replies`. So is each in which a later written reply differs from the first, as both are written for the old system. Types and `binary` fields, such as a MAC, aren't compared. These lines follow the message's others, and change neither the streams nor the exit code.
- **The old type says whether it's a repeat,** whatever the code table sends it as. But if that type has another reply than its original's, the two stay separate.

So a repeat for another account, and a decline after an approval, get these lines:

    request 2 (0201, card ************7899): differs: field 102 (account) isn't what request 1 had
    reply 2 (0210): differs: field 39 (response code) isn't what reply 1 had

The program can't tell which differences matter, so **harmless ones, such as a fresh time, are listed too.** The totals count the messages with such lines, as `differing repeats` and `differing replies`, where there are any.

## Codes

If the two systems use different message types or codes, give a table of them with `--codes`:

    tmp/main --old example/old.csv --new example/coded/new.csv --codes example/coded/codes.csv \
      --framing hex --requests example/requests.hex --replies example/coded/replies.hex --out tmp/coded

[example/coded/codes.csv](example/coded/codes.csv) has rows such as these:

    name,old,new,way,meaning
    message type,0200,1200,,purchase
    response code,51,116,,not enough funds
    response code,96,909,,system fault
    response code,96,911,replies,issuer timed out
    terminal,CASA01,T1,requests,renumbered

So the first purchase goes out as a 1200 from T1, and its 1210 with 116 comes back as a 0210 with 51, for CASA01. The other reply has a code with no row:

    reply 4 (1110): refused: field 39 (response code) has the code 118, which has no translation

The table needs these columns, and may have others.

| Column | Holds |
|-|-|
| name | The old table's name for its row 0, or for a `digits` or `text` field that's in both tables. |
| old, new | The code in each dialect. It's padded as that dialect's table says, so 7 and 007 are one code in a zero-padded field, and two in a variable one. |
| way | `both`, which a blank means, `requests` (old to new) or `replies` (new to old). |

- **A field that has any row crosses only by its rows,** in both directions. A value with no row for its direction refuses its message, and is shown only if it's one to six ASCII letters or digits.
- **A row for the type pairs two request types,** and is read only from old to new. If there's any, every request's type needs one, even a repeat's. A reply needs none: it gets the type that answers what the old system sent, and stays a repeat if it's marked as one.
- **An echoed or matching field that comes back as it was sent** regains its request's own code, and needs no row for replies. Requests that the codes make alike can't be told apart, so their replies are refused.
- **A bad row stops the run,** and the error gives its line. That includes one that gives a code a second translation in the same direction, and a code that doesn't fit its field, as when a spreadsheet turns 00 into 0.

[NOTES.md](NOTES.md) has the finer rules.

## What's proved

The proofs follow one message at a time, from the bytes that are read to the bytes that are written for it, with any tables. Reading the tables, and putting each result in a stream or the report, are [only tested](#whats-only-tested).

Here an amount is a field of the kind `amount` or `signed_amount`, and a card number is in a `card` or a `track`. **One that's declared as `digits` or `text` isn't protected as an amount or a card,** and a currency is a field like any other. The rules that compare cards are proved of the numbers that were found in a message. Finding them is only tested.

**Values,** in fields that have no rows in the code table
- A value that crosses differs only by the padding that each table names. It's never cut, and its new field can hold it.
- Between unpadded fields, every value that fits crosses exactly, leading zeros included.
- A value that crosses from a `digits` field to a `digits` or `text` one, however they're padded, can be carried back to exactly what it was.
- Text crosses to space-padded `digits` just if it isn't too long, and is digits with no spaces but at the padded edge.
- A message that crosses keeps every amount, under the same name and with the same number and sign.
- An amount isn't refused if a padded or variable field has room for it, counting any sign and any leading zeros that aren't padding.

**Codes and types**
- In a field that has rows, what's written is what the value's row gives for that direction or, in a reply, what its own request had.
- No code table can alter an amount or a card number.
- If the type has rows, a request is written with the request type that its row gives. If it has none, every type is unchanged.
- A written reply's type answers the request that the old system sent. It's marked as a repeat just if it arrived as one.

**Messages**
- Two tables are refused for a slip in a name just if they have one, as described above. So if both have a card field, or both a track, it's the same field.
- A field goes to the field of the same name and to no other. If there's none, a message that crosses gets the remark `dropped` or `held` for it.
- A message that's written reads back as the same, in every packing and with every prefix. It's laid out as [src/wire.stet](src/wire.stet) says.
- No bytes can crash the reading of a message.
- A message isn't refused if it can be read, is in its own stream, fits the other table, has the code rows that it needs, and takes at most 65,535 bytes before and after. A reply also has to meet the rules on borrowing and repeats below. Its type needs no row, and a field that comes back as it was sent needn't fit or have one.

**Borrowing.** Here a request and its copies count as one.
- A reply is compared with every written request that has a matching field, and with no other. A refused message has no effect on the rest.
- A reply is written only if it has a matching field, and exactly one request has the corresponding type and the same matching fields, as the new system sees them. A field that both lack counts as the same.
- It's refused if another request of that type agrees in every matching field that the reply has.
- If its request names any cards, it may name only those. If both have a number in the card field, it has to be the same one.
- A written reply has all of its request's echoed and matching fields, and borrows nothing else. The request's value replaces the reply's own only if it came back as it was sent.
- One of those fields gets the remark `changed` just if the old system gets back something other than it sent. No other field gets it.

**Repeats**
- Of the requests that one reply would answer, a later one is a copy of the first just if its old type is the first's, marked as a repeat, and it has the same echoed and matching fields, amounts and cards. Nothing else decides it, so an `ordinary` account or currency may differ.
- A copy gets the remark `differs` for a field just if it isn't `binary`, and isn't what the earliest request that it's a copy of had, as the old system wrote them. So does a later written reply against the first, as both are written for the old system. No other message gets it.
- A reply gets the same fields and type whichever copy it was meant for.
- A request and its copies never get more written replies than one for each. So without repeats, a request gets at most one.
- A repeat is translated by the same rules as any other request, and is never refused for being a copy.

**The report**
- A request counts as answered just if a reply was written for it or one of its copies. That all the others are listed as unanswered is only tested.
- A masked card number shows at most its last four digits. That no whole one reaches the report is only tested.

## What's checked as it runs

A message's fields have to be in the table that it's written with, and able to hold their contents. That's checked at each write. Given replies, the written ones, the unanswered requests and the copies that were answered without a reply of their own have to add up to the written requests, which is checked before saving. If a bug broke either rule, the run would stop with nothing saved. Apart from reading a message, the proofs don't rule out such a stop.

## What's only tested

- **That no whole card number reaches the report,** that a `differs` line shows no value, and finding a message's card numbers. The tests put one in every field, reach every remark, change its hidden digits, damage each byte of each request and reply, and use the wrong tables. Which untranslated codes are shown is tested too.
- **That every message and remark reaches a stream or the report,** and the report's words. A plain model gives both streams and the whole report for invented tables, which vary in numbering, packing, prefixes, padding, roles and codes, and for traffic with repeats.
- **That every unanswered request is listed,** the exit code, and which requests or earlier reply a refused reply's line names. The model checks the lines, also for traffic that often leaves out matching fields, and for traffic that's mostly repeats.
- **The order of a message's lines, and the totals** of differing messages and unread bytes. The model checks the lines and those counts, and invented counted streams with wrong sizes, junk and stubs check the unread bytes.
- **Which values fit where either field is padded,** apart from amounts and text that crosses to space-padded digits. The proofs would let such a value be refused without need. The same model checks each refusal.
- **Reading a table's cells, refusing tables that disagree in kinds or roles, and splitting and joining streams.** So is what becomes of bytes that the program wouldn't write itself, such as damage or lowercase hex.
- **Reading the code table:** that each row is filed under the right field, code and direction, and which rows are bad. The model checks both for invented rows.
- **That src/wire.stet describes the usual layout,** against bytes that were worked out by hand.
- **Saving the folder whole or not at all,** under simulated crashes and disk faults, and that an error in saving names the folder.
