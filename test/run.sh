#!/bin/sh
# Runs the built program, $PROGRAM, on the example.
set -e
example=$(dirname "$0")/../example

code=0
"$PROGRAM" --old "$example/old.csv" --new "$example/new.csv" --framing hex \
  --requests "$example/requests.hex" --out out > printed || code=$?
test "$code" = 1
test "$(cat printed)" = 'requests: 4 written, 1 refused'

# The streams hold card numbers, so only their owner may read them.
test "$(ls -l out/requests.hex | cut -c 1-10)" = -rw-------
