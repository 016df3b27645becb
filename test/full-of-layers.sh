#!/bin/bash
# Fills the built server's memory. New layers and losses are then refused, but SHOW, REVERSE and a
# repeated POST still work. The refusals don't flood the log.
source "$(dirname "$0")/helpers.bash"

export STET_MEMORY=16M

start_server

# This is the worst case for reversals. There are as many layers as fit, and each one's latest entry
# has a far shorter reference than the entry before it, so reversing it makes the layer's row grow.
for first in $(seq 1 1000 100000); do
  seq -f 'cat-%g' "$first" $((first + 999)) > names.txt
  sed 's/.*/LOAD & 0 1000 0 0%/' names.txt | pipeline underwriter > replies.txt
  sed "s/.*/POST & $long 5\nPOST & x 7/" names.txt | pipeline handler >> replies.txt
  [ "$(count '^OK ' < replies.txt)" = 3000 ] || break
  cat names.txt >> layers.txt
done
layers=$(wc -l < layers.txt)
[ "$layers" -ge 10000 ] || fail "only $layers layers fitted"

# Memory can come and go a little at the edge, so this goes on until 1,000 in a row are refused.
for first in $(seq 1 1000 20000); do
  seq -f 'POST cat-1 %064g 1' "$first" $((first + 999)) | pipeline handler > replies.txt
  [ "$(count '^OK ' < replies.txt)" != 0 ] || break
done
expect_equal "$(sort -u replies.txt)" "ERR not_saved"
expect_equal "$(echo 'LOAD new 0 1 0 0%' | session underwriter)" "ERR not_saved"
expect_equal "$(echo 'POST cat-2 y 1' | session handler)" "ERR not_saved"

# That's over 1,000 refusals. Only a slow machine has had time to log a second one.
logged=$(count "^can't carry out a request: memory" < server.log)
[ "$logged" -ge 1 ] && [ "$logged" -le $((1 + SECONDS / 60)) ] || fail "$logged refusals were logged"

expect_equal "$(echo 'POST cat-2 x 7' | session handler | count '^ALREADY .* capacity=988 ')" 1

sed '1d; s/.*/REVERSE & x/' layers.txt | pipeline handler > replies.txt
expect_equal "$(count '^OK .* capacity=995 ' < replies.txt)" $((layers - 1))

# The server can read all of that back under the same limit.
kill_server
start_server
sed '1d; s/.*/SHOW &/' layers.txt | pipeline handler > replies.txt
expect_equal "$(count '^OK .* capacity=995 ' < replies.txt)" $((layers - 1))
