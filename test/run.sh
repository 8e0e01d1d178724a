#!/bin/sh
# Runs the built program, $PROGRAM, on a large crawl, and checks the rules again from what it prints.
set -eu

"$PROGRAM" --sites 60 --pages 200 --crawlers 5 --incidents 60 --loss 15 --late 15 > out

# Each page is in the inventory once.
sed -n '2,/^$/p' out | awk 'NF { print $1 }' > pages
test "$(wc -l < pages)" -eq 12000
test "$(sort -u pages | wc -l)" -eq 12000

# Each site's requests are a pause apart, and many of those gaps span a change of owner.
awk '
  function ms(text) { gsub(/[.s]/, "", text); return text + 0 }
  /^Timeline of/ { pause = ms($NF); last = -1 }
  / GET / {
    owner = last < 0 ? $2 : $3
    if (last >= 0 && ms($1) - last < pause) { print "too soon: " $0; failed = 1 }
    if (last >= 0 && owner != last_owner) takeovers++
    last = ms($1)
    last_owner = owner
  }
  END { exit failed || takeovers < 100 }
' out
