#!/bin/sh
# Runs the built program, $PROGRAM, exactly at the limits that take seconds. slow/ has the others.
# An exit code of 0 says that the crawl finished and broke no rule.
set -eu

"$PROGRAM" --brief --crawlers 99 join@1s > out
"$PROGRAM" --brief --incidents 1000 > out
"$PROGRAM" --brief --incidents 1000 --timeout 50ms > out
"$PROGRAM" --brief --incidents 1000 --timeout 10s > out
"$PROGRAM" --brief crash:1@1s crash:2@1s restart:1@24h > out
grep -q '86400.000s  c1 restarts' out

# Each newcomer is replaced by the next.
"$PROGRAM" --brief --crawlers 1 --pages 30 $(seq -f 'replace:%g@0s' 99) > out
test "$(grep -c ': done at ' out)" -eq 99

# The most pages that two replacements allow. Nothing gets through, so it's soon stuck, with exit 1.
status=0
"$PROGRAM" --brief --crawlers 1 --sites 1 --pages 500000 --loss 100 \
  replace:1@1s replace:2@2s join@3s > out || status=$?
test $status -eq 1
test "$(grep -c ': not done' out)" -eq 2
grep -q '^The crawl got stuck, and was given up at 603.000s' out
