# card-bridge

This command helps a bank rehearse a change of card system with invented traffic. The old system and the new one both use payment messages in the style of ISO 8583, which have a type, a bitmap that says which numbered fields follow, and then those fields. But each system has its own field numbers, lengths and packing, which we call its *dialect*.

The command translates the old system's requests into the new dialect, and the new system's replies back into the old. It remembers each request, so that the reply can regain fields that the old system expects and the new one left out. Whatever it can't carry across is listed in a report.

## A first rehearsal

Build the program, and run it on the example, from the top of this project:

    stet build
    tmp/main --old example/old.csv --new example/new.csv --framing hex \
      --requests example/requests.hex --replies example/replies.hex --out tmp/rehearsal

`--old` and `--new` name the [tables](#tables) that describe the two dialects. `--requests` and `--replies` name the two [streams](#streams) of messages, which here have a line of hex for each. The command prints these totals, and exits with 1, because the example has some bad traffic on purpose:

    requests: 4 written, 1 refused
    replies: 2 written, 2 refused
    unanswered requests: 2

It also creates the folder tmp/rehearsal, which mustn't exist yet. There, requests.hex has the requests for the new system, and replies.hex has the replies for the old one. report.txt has lines such as these, and ends with the totals:

    reply 4 (0210): refused: it matches both request 6 and request 8
    reply 6 (0110): dropped: field 44 (risk score) isn't in the other table
    request 6 (0200, card ************2233): unanswered: no reply was written for it

With your own traffic, leave out `--replies` at first. Send the translated requests to the new system, and then run the command again with the same requests, those replies and a new folder.

### Reading the report

| The report says | What happened |
|-|-|
| refused | The message wasn't written. |
| dropped | The message was written without a field that the other table doesn't have. If that field is an amount, the message is refused instead. |
| held | The request was written without such a field, but its reply will regain it. |
| changed | The old system expects this field back as it sent it, but the reply has another value, and that value was kept. |
| differs | A request that was [sent again](#repeats) isn't like its original in this field, or a later reply to them isn't like the first. |
| unanswered | The request was written, but no reply was written for it. These lines come last, and only with `--replies`, even if that file is empty. |

The report shows the last four digits of a card number, and a short code that has no translation, but no other field's value. The streams hold card numbers in full, so only you can read the folder.

| Exit code | What it means |
|-|-|
| 0 | Nothing was refused or left unanswered. |
| 1 | A message was refused, or a request is listed as unanswered. |
| 2 | An option, a table or a file couldn't be used, and nothing was saved. |
| 3 | The folder couldn't be saved. The error begins with its path. |
| 101 | The run would have exited with 0, but couldn't print its totals. Its folder is still saved. A [bug](#what-is-checked-as-it-runs) also gives this code, and then nothing is saved. |
| 141 | The totals were printed into a pipe that had closed. The folder is still saved. |

## Tables

A table is a CSV file with a row for each field, as in [example/old.csv](example/old.csv). It needs the columns below, and may have others. In the last four, a blank cell means the first choice.

| Column | What it holds |
|-|-|
| field | The field's number, up to 128. Row 0 is the message type (4 digits), and row 1 is the bitmap (8 bytes, and as many again for fields above 64). |
| name | Fields with the same name in both tables are the same field, whatever their numbers. |
| kind | `amount`, `signed_amount` (C or D and then digits, of which only the digits are packed and padded), `digits`, `card`, `track` (track 2: digits and `=`, which packs as D), `text` or `binary`. The tables have to agree, except that digits can pair with text. |
| length | The count of digits, characters or bytes before packing, including any sign. It's a maximum if there's a prefix. |
| prefix | `fixed`, or how the length is written: `ll`, `lll` or `llll` in ASCII, `ll_bcd`, `lll_bcd` or `llll_bcd` packed, or `binary1` or `binary2` in bytes. |
| packing | `plain` (ASCII, or bytes as they are), `hex` (for binary), or two digits to a byte: `bcd` fills an odd count with a 0 first, `bcd_f` with an F last, and `bcd_0` with a 0 last. |
| padding | For a fixed field: `unpadded`, `zeros` before the value, `spaces` after it, or `leading_spaces`. In a packed field, a space is an F. |
| role | `ordinary`, `echo` or `matching`, as the old table gives it. |

The role says what a field has to do with replies:

- An **ordinary** field is only translated.
- An **echoed** field, such as the amount, is one that the old system expects back. A reply that lacks it regains it from its request.
- A **matching** field, such as the trace number, is echoed too, and also tells which request a reply belongs to.

A reply answers the request that has the corresponding type, such as 0200 for 0210, and the same values in all the matching fields, as the new system sees them. The reply is refused if another request of that type agrees in every matching field that the reply has.

A field that only one table has is left behind, so **a likely slip in a name stops the run,** and the error gives both names. The program sees a slip when a field that only the old table has, and one that only the new has, are both of the kind `card`, are both `track`, or have names that differ only in ASCII capitals. A table needn't have a card field.

## Streams

By default, a stream is *counted*: each message follows a two-byte size, high byte first. The output files then end in .bin, and the report numbers the messages from 1. With `--framing hex`, each line is a message in hex, with any spaces and `#` comments, and the report gives line numbers. A line ends with LF, CR LF or CR. Either way, a message has at most 65,535 bytes.

If a counted stream has messages that can't be read, their lines in the report show no type, and the totals end with the sum of their bytes. That includes their sizes and any stub at the end. The offset, from 0, is where the first one's size begins:

    unread bytes in requests: 47568, first at offset 432
    unread bytes in replies: 1, first at offset 90

## Repeats

When the old system hears nothing in time, it sends a request again with an odd last digit in its type, such as 0421 after 0420. Such a *repeat* counts as a *copy* of the earlier written request, which is its *original*. If that one is missing or was refused, the first written repeat takes its place.

- **A copy has its original's echoed and matching fields, amounts and cards.** Other ordinary fields may differ, so give that role to the MAC. A repeat that differs in more is a request of its own, and a reply that fits both is refused.
- **Every copy is written and counted,** like any request.
- **One written reply answers all the copies.** With none, each is listed as unanswered.
- **Each copy may get a reply,** counting the original, and any more are refused as already answered. A reply borrows its echoed fields from the original, and its lines in the report name the original.
- **Each field in which a copy differs from its original is listed,** as the old system wrote them, with or without `--replies`. So is each in which a later written reply differs from the first, as both are written for the old system. That includes a field that only one of the two has, but not the type or a `binary` field, such as a MAC. These lines follow the message's others, and change neither the streams nor the exit code.

So a repeat for another account, and a decline after an approval, get these lines:

    request 2 (0201, card ************7899): differs: field 102 (account) isn't what request 1 had
    reply 2 (0210): differs: field 39 (response code) isn't what reply 1 had

The program can't tell which differences matter, so it lists harmless ones too, such as a fresh time. If any messages have such lines, the totals count them as `differing repeats` and `differing replies`.

## Codes

If the two systems use different message types or codes, give a table of them with `--codes`:

    tmp/main --old example/old.csv --new example/coded/new.csv --codes example/coded/codes.csv \
      --framing hex --requests example/requests.hex --replies example/coded/replies.hex --out tmp/coded

[example/coded/codes.csv](example/coded/codes.csv) has rows such as these:

    name,old,new,way,meaning
    message type,0200,1200,,purchase
    response code,51,116,,not enough funds
    response code,96,909,,system fault
    response code,96,911,replies,issuer timed out
    terminal,CASA01,T1,requests,renumbered

So the first purchase goes out as a 1200 from T1, and its 1210 with 116 comes back as a 0210 with 51, for CASA01. The other reply has a code with no row:

    reply 4 (1110): refused: field 39 (response code) has the code 118, which has no translation

The table needs the columns below, and may have others.

| Column | What it holds |
|-|-|
| name | The old table's name for its row 0, or for a `digits` or `text` field that's in both tables. |
| old, new | The code in each dialect. It's padded as that dialect's table says, so 7 and 007 are one code in a zero-padded field, and two in a variable one. |
| way | `both`, which a blank means, `requests` (old to new) or `replies` (new to old). |

- **A field that has any row crosses only by its rows,** in both directions. A value with no row for its direction refuses its message. The report shows that value, without its padding, only if it's one to six ASCII letters or digits.
- **A row for the type pairs two request types,** and is read only from old to new. If there's any, every request's type needs one, even a repeat's. A reply needs none: it gets the type that answers what the old system sent, and is marked as a repeat just if it arrived as one.
- **The old type says whether a request is a repeat,** whatever the code table sends it as. But if its new type has another reply than its original's, the two stay separate.
- **An echoed or matching field that comes back as it was sent** regains its request's own code, and needs no row for replies. Requests that the codes make alike can't be told apart, so their replies are refused.
- **A bad row stops the run,** and the error gives its line. That includes one that gives a code a second translation in the same direction, and a code that doesn't fit its field, as when a spreadsheet turns 00 into 0.

## Limits

- Amounts and card numbers are known by their kinds: `amount`, `signed_amount`, `card` and `track`. **One that's declared as `digits` or `text` isn't protected,** and can even be given code rows. A currency is a field like any other.
- If two requests differ only in that the first lacks a matching field, such as the acquirer, the first can't be answered, since a reply without the field could be either's. A reply with it still answers the second.
- A matching field counts even if it's blank.
- A notification such as 0440 expects no reply, but is listed as unanswered.
- A repeat is no copy if it's filed before its original, or has a fresh time in a field that isn't ordinary.
- A request may name two cards, and the reply to a request that names none may name any.
- A track in plain packing is refused if it has D in place of `=`.
- A code table with only its header is accepted, and translates nothing.
- The program doesn't guess where the next message starts, so after a wrong size in a counted stream, later messages may be miscounted. One refusal can then stand for hundreds of them.
- All the traffic is held in memory. A million short purchases and their replies took about 5 seconds and 1.2 GB. With a differing repeat and two differing replies for each, they took about 10 seconds and 2.1 GB.

[NOTES.md](NOTES.md) has the rules that must always hold, and the finer ones that this page leaves out.

## What is proved

`stet prove` shows that the following hold for any tables and any traffic. The proofs follow one message at a time, from the bytes that are read to the bytes that are written for it. Reading the tables, finding a message's card numbers, and putting each result in a stream or the report are [only tested](#what-is-only-tested).

**Amounts are safe.** A message that's written has every amount that it came with, under the same name and with the same worth and sign. An amount isn't refused if a padded or variable field has room for it, with any sign and any leading zeros that aren't padding. No code table can alter an amount or a card number.

**Values aren't cut or changed.** Unless the code table translates it, a value gains or loses only the padding that its tables name, and fits its new field. Between unpadded fields, every value that fits crosses exactly, leading zeros included. A value that has crossed from a `digits` field can always be carried back to what it was. Text crosses to space-padded digits just if it fits, and has nothing but digits and that padding.

**Fields go to the right place.** A field goes to the field of the same name and to no other, and one that has no such place is remarked on as dropped or held. Two tables are refused for a slip in a name, or for their kinds or roles, just if they have such a clash.

**Codes and types aren't guessed.** A coded field gets what its row gives or, in a reply, what its own request had. A request gets the type that its row gives, or keeps its own if no type has a row. A reply's type answers the request that the old system sent.

**A reply borrows only from its own request.** Here a request and its copies count as one. A reply is written only if exactly one written request could be its own, and it names no card that this request doesn't, unless the request names none. It then has all of that request's echoed and matching fields, and borrows nothing else. It keeps any value that it has changed, and is remarked on as changed for just those fields. A refused message has no effect on any other.

**Repeats follow the rules above.** A repeat is translated like any other request. Among the requests that one reply would answer, it's a copy just if its type, echoed and matching fields, amounts and cards say so. A request and its copies never get more than one written reply each, and count as answered just if they got any. A copy or a later reply is remarked on for just the fields that differ.

**Good messages aren't refused.** A message is written if it can be read, is in the right stream, fits the other table, has the code rows that it needs, and takes at most 65,535 bytes before and after. A reply also has to have a request that it may borrow from, with room for one more reply.

**Messages are read and written correctly.** A message that's written reads back as the same, in every packing and with every prefix. No bytes can crash the reading of a message.

**A masked card number shows at most its last four digits.** That no whole number reaches the report is only tested.

## What is checked as it runs

Two rules are checked on every run, and not proved. Each field that's written has to be in its table and fit there. And if replies are given, every written request has to be counted once in the totals, as having a reply, sharing one with a copy, or being unanswered. If a bug broke either rule, the run would stop with nothing saved. Apart from reading a message, the proofs don't rule out such a stop.

## What is only tested

`stet test --scripts` runs the tests. Many of them compare the program with a separate, plain model, on invented tables and traffic.

- **The report never shows a whole card number,** nor a value that differs. The tests put a card number in every field, reach every kind of line, change its hidden digits, damage each byte of each message, and use the wrong tables. They also check how card numbers are found, and which untranslated codes are shown.
- **Every message and remark reaches a stream or the report, and every unanswered request is listed.** The model gives both streams and the report's lines, with their words, their order and the other messages that they name. Its tables vary in every column, and its traffic has codes, repeats and missing matching fields.
- **The totals and the exit code are right.** The unread bytes are checked on counted streams with wrong sizes, junk and stubs.
- **A value in a padded field isn't refused without need.** The proofs cover that only for amounts, and for text that crosses to space-padded digits. The model checks each refusal.
- **The tables, the code table and the streams are read correctly,** and bad rows are refused. That includes bytes that the program wouldn't write itself, such as damage or lowercase hex, and which error comes first.
- **The layout that the proofs use is the usual one.** It's described in [src/wire.stet](src/wire.stet), and compared with bytes that were worked out by hand.
- **The folder is saved whole or not at all,** under simulated crashes and disk faults, and an error in saving names it.
