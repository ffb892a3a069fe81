#!/bin/sh
# Runs the built program, $PROGRAM, on the example and on a large day of traffic.
set -e
example=$(dirname "$0")/../example
new_table=$example/new.csv

# Takes the expected exit code and then the options. What's printed goes in the file `printed`.
rehearse() {
  expected_code=$1
  shift
  code=0
  "$PROGRAM" --old "$example/old.csv" --new "$new_table" --framing hex "$@" > printed || code=$?
  test "$code" = "$expected_code"
}

rehearse 1 --requests "$example/requests.hex" --replies "$example/replies.hex" --out out
printf 'requests: 4 written, 1 refused\nreplies: 2 written, 2 refused\nunanswered requests: 2\n' |
  diff - printed

# The streams hold card numbers, so only their owner may read them.
test "$(ls -l out/requests.hex | cut -c 1-10)" = -rw-------

# A run that would exit with 0 exits with 101 if it can't print its totals, and still saves them.
head -n 2 "$example/requests.hex" > purchase.hex
code=0
"$PROGRAM" --old "$example/old.csv" --new "$new_table" --framing hex --requests purchase.hex \
  --out unprinted >&- 2> /dev/null || code=$?
test "$code" = 101
tail -n 1 unprinted/report.txt | grep -qxF 'requests: 1 written, 0 refused'

# Writes 200,000 purchases, each with its own card and amount, and replies that echo nothing and
# come in the opposite order. The trace numbers go up by the given step. If the second argument is
# 1, every other purchase and its reply have an acquirer of their own.
make_traffic() {
  awk -v step="$1" -v mixed="${2:-0}" '
    function in_ascii(digits) { gsub(/./, "3&", digits); return digits }
    function bit(i) { return mixed * (i % 2) }
    function acquirer(i) { return bit(i) ? sprintf("06%06d", i) : "" }
    function fields(i) { return sprintf("164000%012d%012d%06d", i, 7 * i, step * i) acquirer(i) }
    BEGIN {
      for (i = 0; i < 200000; i++) {
        print "0200" "5020000" bit(i) "00000000" fields(i) > "requests.hex"
        last = 199999 - i
        matching = sprintf("%012d", step * last) acquirer(last)
        print in_ascii("0210" "0020000" bit(last) "02000000" matching "00") > "replies.hex"
        print "0210" "5020000" bit(last) "02000000" fields(last) "3030" > "expected.hex"
      }
    }'
}

make_traffic 1
rehearse 0 --requests requests.hex --replies replies.hex --out day
cmp expected.hex day/replies.hex

# With one trace number for all of them, every reply is ambiguous.
make_traffic 0
rehearse 1 --requests requests.hex --replies replies.hex --out ambiguous
test ! -s ambiguous/replies.hex
test "$(grep -c 'refused: it matches both request 1 and request 2$' ambiguous/report.txt)" = 200000
test "$(grep -c ': unanswered: ' ambiguous/report.txt)" = 200000

# Half have an acquirer, and the trace numbers still tell them all apart.
make_traffic 1 1
rehearse 0 --requests requests.hex --replies replies.hex --out mixed
cmp expected.hex mixed/replies.hex

# With one trace number for all of them, only those with an acquirer can be answered.
make_traffic 0 1
rehearse 1 --requests requests.hex --replies replies.hex --out doubtful
awk 'NR % 2 == 1' expected.hex | cmp - doubtful/replies.hex
test "$(grep -c 'refused: it matches both request 1 and request 2$' doubtful/report.txt)" = 100000

# Every purchase is repeated at the end of the day, and answered three times.
make_traffic 1
sed 's/^0200/0201/' requests.hex | cat requests.hex - > repeated.hex
cat replies.hex replies.hex replies.hex > thrice.hex
rehearse 1 --requests repeated.hex --replies thrice.hex --out repeated
cat expected.hex expected.hex | cmp - repeated/replies.hex
test "$(grep -c 'has already answered its request$' repeated/report.txt)" = 200000

# One purchase is sent 200,000 times, and each copy is answered.
awk 'NR == 1 { print; repeat = "0201" substr($0, 5) } NR > 1 { print repeat }' requests.hex > one.hex
awk '{ last = $0 } END { for (i = 0; i < NR; i++) print last }' replies.hex > its-replies.hex
rehearse 0 --requests one.hex --replies its-replies.hex --out copies
test "$(grep -cxF "$(tail -n 1 expected.hex)" copies/replies.hex)" = 200000

# Repeats with one trace number and 200,000 cards are no copies of each other.
make_traffic 0
sed 's/^0200/0201/' requests.hex > strangers.hex
rehearse 1 --requests strangers.hex --replies replies.hex --out strangers
test "$(grep -c 'refused: it matches both request 1 and request 2$' strangers/report.txt)" = 200000

# Each of those is sent again with an account, and is compared with its own original.
sed 's/^02015020000000000000\(.*\)/0201D0200000000000000000000004000000\10211/' strangers.hex |
  cat strangers.hex - > accounts.hex
rehearse 0 --requests accounts.hex --out accounts
printf 'requests: 400000 written, 0 refused\ndiffering repeats: 200000\n' | diff - printed
test "$(awk '/: differs: field 102 / && $2 == $(NF - 1) + 200000' accounts/report.txt | wc -l)" -eq 200000

# Every purchase is repeated, approved and then declined.
make_traffic 1
sed 's/3030$/3531/' replies.hex | cat replies.hex - > two-answers.hex
rehearse 0 --requests repeated.hex --replies two-answers.hex --out declined
tail -n 1 printed | grep -qxF 'differing replies: 200000'
test "$(awk '/: differs: field 39 / && $2 == $(NF - 1) + 200000' declined/report.txt | wc -l)" -eq 200000

# The example of a code table, as README.md gives it.
new_table=$example/coded/new.csv
rehearse 1 --codes "$example/coded/codes.csv" \
  --requests "$example/requests.hex" --replies "$example/coded/replies.hex" --out coded
printf 'requests: 4 written, 1 refused\nreplies: 1 written, 1 refused\nunanswered requests: 3\n' |
  diff - printed
grep -qxF 'reply 4 (1110): refused: field 39 (response code) has the code 118, which has no translation' \
  coded/report.txt
echo '0210 7220000002808010 164000001234567899 000000 000000012500 0107093000 000001' \
  '3531 4341534130312020 0504 00054147303432' | tr -d ' ' | cmp - coded/replies.hex

# 200,000 purchases at 50,000 renumbered terminals, each of which uses the same four trace numbers.
awk '
  function in_ascii(digits) { gsub(/./, "3&", digits); return digits }
  function terminal(i) { return sprintf("%08d", i % 50000) }
  function renumbered(i) { return sprintf("9%015d", 7 * (i % 50000)) }
  function fields(i) { return sprintf("164000%012d%012d%06d", i, 7 * i, int(i / 50000)) }
  BEGIN {
    print "name,old,new,way\nmessage type,0200,1200,\nresponse code,51,116," > "codes.csv"
    for (i = 0; i < 50000; i++) print "terminal," terminal(i) "," renumbered(i) "," > "codes.csv"
    for (i = 0; i < 200000; i++) {
      print "0200" "5020000000800000" fields(i) in_ascii(terminal(i)) > "requests.hex"
      last = 199999 - i
      trace = sprintf("%012d", int(last / 50000))
      print in_ascii("1210" "0020000002800000" trace "116" renumbered(last)) > "replies.hex"
      print "0210" "5020000002800000" fields(last) in_ascii("51" terminal(last)) > "expected.hex"
    }
  }'
rehearse 0 --codes codes.csv --requests requests.hex --replies replies.hex --out renumbered
cmp expected.hex renumbered/replies.hex
