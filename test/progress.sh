#!/bin/sh
# Runs the built program, $PROGRAM, on crawls that take far longer than this waits, and reads what
# they say meanwhile on the real clock.
set -eu

# Expects a line at about ten seconds and another at about twenty, and nothing else.
expect_progress() {
  page_count=$1
  shift
  start=$(date +%s)
  said=$(timeout 26 "$PROGRAM" "$@" 2>&1 | while read -r line; do
    echo "$(($(date +%s) - start)) $line"
  done)

  words="crawl: still running at [0-9]+\.[0-9]{3}s, with [0-9]+ of $page_count pages answered"
  if ! echo "$said" | tr '\n' ';' | grep -Eqx "1[0-3] $words;2[0-5] $words;"; then
    echo "$* said this, after so many seconds: $said"
    return 1
  fi
}

# Each is slow for another reason: many incidents, many crawlers, an outage, or a bad network.
runs=
expect_progress 10000 --sites 1 --pages 10000 --incidents 1000 & runs="$runs $!"
expect_progress 10000 --sites 1 --pages 10000 --crawlers 100 & runs="$runs $!"
expect_progress 10000 --sites 10000 --pages 1 crash:1@2s crash:2@2s restart:1@24h & runs="$runs $!"
expect_progress 100000 --sites 1 --pages 100000 --loss 40 & runs="$runs $!"

status=0
for run in $runs; do wait "$run" || status=1; done
exit $status
