#!/bin/bash
# Fills the built server's memory. New layers and losses are then refused, but SHOW, REVERSE and a
# repeated POST still work. The refusals don't flood the log.
source "$(dirname "$0")/helpers.bash"

export STET_MEMORY=16M

start_server

# This is the worst case for reversals. There are as many layers as fit, and each one's latest entry
# has a far shorter reference than the entry before it, so reversing it makes the layer's row grow.
layers_that_will_grow() {
  sed 's/^/cat-/' > names.txt
  sed 's/.*/LOAD & 0 1000 0 0%/' names.txt
  sed "s/.*/POST & $long 5\nPOST & x 7/" names.txt
}

fill_until any_refused layers_that_will_grow 100
layers=$((numbers_used - batch_size))  # Some of the last batch were refused.
seq -f 'cat-%g' "$layers" > layers.txt
[ "$layers" -ge 10000 ] || fail "only $layers layers fitted"

losses_on_first_layer() { long_names | sed 's/.*/POST cat-1 & 1/'; }

fill_until all_refused losses_on_first_layer 20
expect_equal "$(echo 'LOAD new 0 1 0 0%' | session underwriter)" "ERR not_saved"
expect_equal "$(echo 'POST cat-2 y 1' | session handler)" "ERR not_saved"

# That's over 1,000 refusals. Only a slow machine has had time to log a second one.
logged=$(count "^can't carry out a request: memory" < server.log)
[ "$logged" -ge 1 ] && [ "$logged" -le $((1 + SECONDS / 60)) ] || fail "$logged refusals were logged"

expect_equal "$(echo 'POST cat-2 x 7' | session handler | count '^ALREADY .* capacity=988 ')" 1

sed '1d; s/.*/REVERSE & x/' layers.txt | pipeline handler > replies.txt
expect_equal "$(count '^OK .* capacity=995 ' < replies.txt)" $((layers - 1))

# The server can read all of that back under the same limit.
kill_server
start_server
sed '1d; s/.*/SHOW &/' layers.txt | pipeline handler > replies.txt
expect_equal "$(count '^OK .* capacity=995 ' < replies.txt)" $((layers - 1))
