#!/bin/sh
# Runs the built program, $PROGRAM, on a crawl that takes far longer than this waits, and reads what
# it says meanwhile on the real clock.
set -eu

# Expects a line at about ten seconds and another at about twenty, and nothing else.
expect_progress() {
  page_count=$1
  shift
  start=$(date +%s)
  said=$(timeout 26 "$PROGRAM" "$@" 2>&1 | while read -r line; do
    echo "$(($(date +%s) - start)) $line"
  done)

  words="crawl: still running at [0-9]+\.[0-9]{3}s, with [0-9]+ of $page_count pages answered"
  if ! echo "$said" | tr '\n' ';' | grep -Eqx "1[0-3] $words;2[0-5] $words;"; then
    echo "$* said this, after so many seconds: $said"
    return 1
  fi
}

expect_progress 10000 --sites 1 --pages 10000 --incidents 1000
