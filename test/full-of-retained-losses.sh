#!/bin/bash
# Fills the built server's memory with losses that are wholly retained. Every one can still be
# reversed from under the latest entry, and reversing that one then passes over them all.
source "$(dirname "$0")/helpers.bash"

export STET_MEMORY=16M
start_server

# Half of the losses share one event.
retained_losses() { long_losses | sed "1~2s/$/ event=$long/"; }

echo "LOAD $long 1000000 1000 2 10%" | session underwriter > /dev/null
echo "POST $long first 1001500" | session handler > /dev/null
before=$(echo "SHOW $long" | session handler)
fill_until all_refused retained_losses 200
confirmed_references > entries.txt
entries=$(wc -l < entries.txt)
[ "$entries" -ge 10000 ] || fail "only $entries entries fitted"

latest=$(tail -n 1 entries.txt)
sed "\$d; s/^/REVERSE $long /" entries.txt | pipeline handler > replies.txt
expect_equal "$(grep -c "^OK .* capacity=1500 total_premium=50 latest=$latest$" replies.txt)" \
  $((entries - 1))

# The server can read all of that back under the same limit.
kill_server
start_server
expect_equal "$(echo "REVERSE $long $latest" | session handler | cut -d ' ' -f 1)" OK
expect_equal "$(echo "SHOW $long" | session handler)" "$before"
expect_equal "$(echo "EVENTS $long" | session handler)" OK
