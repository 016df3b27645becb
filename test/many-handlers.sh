#!/bin/bash
# Has 100 handlers post to the built server at once, on real sockets.
source "$(dirname "$0")/helpers.bash"

# Adds up the field $1 over the replies on standard input.
total() { grep -o " $1=[0-9]*" | awk -F= '{ sum += $2 } END { print sum }'; }

start_server

# Each posts 10 losses, and together those are more than the layer can pay.
echo 'LOAD cat 100 100000 2 7.5%' | session underwriter > /dev/null
handlers=()
for handler in $(seq 100); do
  seq -f "POST cat loss-$handler-%g 433" 10 | session handler > "replies-$handler.txt" &
  handlers+=($!)
done
for handler in "${handlers[@]}"; do wait "$handler"; done
expect_equal "$(cat replies-*.txt | total retained)" 100000
expect_equal "$(cat replies-*.txt | total paid)" 300000
expect_equal "$(cat replies-*.txt | total uncovered)" 33000
expect_equal "$(cat replies-*.txt | total premium)" 15000
