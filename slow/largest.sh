#!/bin/sh
# Runs the built program, $PROGRAM, on the largest crawls that it accepts, with the usual network.
# Each takes up to a minute or two, and up to 2 GB. An exit code of 0 says that the crawl finished
# and broke no rule.
set -eu

"$PROGRAM" --sites 10000 --pages 1 --crawlers 100 > /dev/null
"$PROGRAM" --sites 10000 --pages 100 --crawlers 1 > /dev/null
"$PROGRAM" --sites 1 --pages 1000000 --crawlers 1 > /dev/null
"$PROGRAM" --sites 10000 --pages 100 --crawlers 1 replace:1@300s crash:1@310s > /dev/null
"$PROGRAM" --sites 10000 --pages 1 --crawlers 1 $(seq -f 'replace:%g@0s' 99) > /dev/null
