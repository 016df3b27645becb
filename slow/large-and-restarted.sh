#!/bin/bash
# Fills desks with small losses under random references, and restarts them under the same memory
# limit and lower ones. It takes about five minutes on a RAM disk. After `stet build`, run it as:
#
#     TMPDIR=/dev/shm PROGRAM=$PWD/tmp/main PORT=7000 slow/large-and-restarted.sh
#
# To have an earlier version do the filling, set FILLED_BY to that program.
source "$(dirname "$0")/../test/helpers.bash"

enter_temporary_folder

# Prints 2,000 postings. Their references are from the MD5 of $1 and of the numbers after it.
postings() {
  perl -MDigest::MD5=md5_hex \
    -e 'print "POST cat ", substr(md5_hex($_), 0, 12), " 5\n" for $ARGV[0] .. $ARGV[0] + 1999' "$1"
}

# Fills a new desk under the limit $1, kills it, and keeps its data in full/.
fill() {
  rm -rf data full confirmed.txt
  PROGRAM=${FILLED_BY:-$PROGRAM} starts_with_memory "$1"
  printf 'LOAD %s 500 1000 1 10%%\n' cat fire | session underwriter > /dev/null
  printf 'POST fire %s\n' 'claim-2027-000123/instalment-1 900' 'oops 1300' \
    | session handler > /dev/null
  for first in $(seq 0 2000 10000000); do
    postings "$first" > requests.txt
    pipeline handler < requests.txt > replies.txt
    grep -q '^OK ' replies.txt || break
    paste requests.txt replies.txt | awk -F '\t' '$2 ~ /^OK / { print $1 }' >> confirmed.txt
  done
  kill_server
  mv data full
}

copy_full_desk() { rm -rf data; cp -r full data; }

# Connections take memory from the store too, so this has as many as the server admits.
expect_mistake_is_reversed() {
  split="retained=500 paid=800 uncovered=0 within_limit=600 past_limit=200 reinstated=200 premium=20"
  cover="limit_left=600 reinstatements_left=1 capacity=1600 total_premium=0"
  gather_crowd 'SHOW cat'
  expect_equal "$(echo 'REVERSE fire oops' | pipeline_in_crowd)" \
    "OK $split $cover latest=claim-2027-000123/instalment-1"
  dismiss_crowd
}

fill 16M
copy_full_desk
starts_with_memory 16M || fail "the server didn't start again at 16M"
expect_mistake_is_reversed
kill_server

fill 32M
for limit in 24M 20M; do
  copy_full_desk
  if starts_with_memory "$limit"; then expect_mistake_is_reversed; kill_server; fi
done

copy_full_desk
if starts_with_memory 16M; then fail "the server started at 16M"; fi
starts_with_memory 32M || fail "the server didn't start again at 32M"
expect_equal "$(pipeline handler < confirmed.txt | grep -c '^ALREADY ')" "$(wc -l < confirmed.txt)"
expect_mistake_is_reversed
kill_server

fill 128M
for is_stopped_first in false true; do
  copy_full_desk
  starts_with_memory 128M || fail "the server didn't start after a kill"
  if "$is_stopped_first"; then
    stop_server
    starts_with_memory 128M || fail "the server didn't start after a clean stop"
  fi
  expect_mistake_is_reversed
  kill_server
done
