#!/bin/bash
# Fills the built server's memory with losses that are wholly retained. Every one can still be
# reversed from under the latest entry, and reversing that one then passes over them all.
source "$(dirname "$0")/helpers.bash"

export STET_MEMORY=16M
start_server

# Half of the losses share one event.
layer=$long
echo "LOAD $layer 1000000 1000 2 10%" | session underwriter > /dev/null
echo "POST $layer first 1001500" | session handler > /dev/null
before=$(echo "SHOW $layer" | session handler)
for first in $(seq 1 1000 200000); do
  seq -f '%064g' "$first" $((first + 999)) > names.txt
  sed "s/.*/POST $layer & 1/; 1~2s/$/ event=$layer/" names.txt | pipeline handler > replies.txt
  grep -q '^OK ' replies.txt || break
  paste -d ' ' names.txt replies.txt | awk '$2 == "OK" { print $1 }' >> entries.txt
done
expect_equal "$(sort -u replies.txt)" "ERR not_saved"
entries=$(wc -l < entries.txt)
[ "$entries" -ge 10000 ] || fail "only $entries entries fitted"

latest=$(tail -n 1 entries.txt)
sed "\$d; s/^/REVERSE $layer /" entries.txt | pipeline handler > replies.txt
expect_equal "$(grep -c "^OK .* capacity=1500 total_premium=50 latest=$latest$" replies.txt)" \
  $((entries - 1))

# The server can read all of that back under the same limit.
kill_server
start_server
expect_equal "$(echo "REVERSE $layer $latest" | session handler | cut -d ' ' -f 1)" OK
expect_equal "$(echo "SHOW $layer" | session handler)" "$before"
expect_equal "$(echo "EVENTS $layer" | session handler)" OK
