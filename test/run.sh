#!/bin/sh
# Runs the built program, $PROGRAM, on the example and on a large day of traffic.
set -e
example=$(dirname "$0")/../example

# Takes the expected exit code and then the options. What's printed goes in the file `printed`.
rehearse() {
  expected_code=$1
  shift
  code=0
  "$PROGRAM" --old "$example/old.csv" --new "$example/new.csv" --framing hex "$@" > printed || code=$?
  test "$code" = "$expected_code"
}

rehearse 1 --requests "$example/requests.hex" --replies "$example/replies.hex" --out out
printf 'requests: 4 written, 1 refused\nreplies: 2 written, 2 refused\nunanswered requests: 2\n' |
  diff - printed

# The streams hold card numbers, so only their owner may read them.
test "$(ls -l out/requests.hex | cut -c 1-10)" = -rw-------

# Writes 200,000 purchases, each with its own card and amount, and replies that echo nothing and
# come in the opposite order. The trace numbers go up by the given step.
make_traffic() {
  awk -v step="$1" '
    function in_ascii(digits) { gsub(/./, "3&", digits); return digits }
    function fields(i) { return sprintf("164000%012d%012d%06d", i, 7 * i, step * i) }
    BEGIN {
      for (i = 0; i < 200000; i++) {
        print "0200" "5020000000000000" fields(i) > "requests.hex"
        last = 199999 - i
        print in_ascii("0210" "0020000002000000" sprintf("%012d", step * last) "00") > "replies.hex"
        print "0210" "5020000002000000" fields(last) "3030" > "expected.hex"
      }
    }'
}

make_traffic 1
rehearse 0 --requests requests.hex --replies replies.hex --out day
cmp expected.hex day/replies.hex

# With one trace number for all of them, every reply is ambiguous.
make_traffic 0
rehearse 1 --requests requests.hex --replies replies.hex --out ambiguous
test ! -s ambiguous/replies.hex
test "$(grep -c 'refused: it matches both request 1 and request 2$' ambiguous/report.txt)" = 200000
test "$(grep -c ': unanswered: ' ambiguous/report.txt)" = 200000
