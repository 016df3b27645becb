#!/bin/bash
# Fills desks with small losses under random references, and restarts them under the same memory
# limit and lower ones. It takes about five minutes on a RAM disk. After `stet build`, run it as:
#
#     TMPDIR=/dev/shm PROGRAM=$PWD/tmp/main PORT=7000 slow/large-and-restarted.sh
#
# To have an earlier version do the filling, set FILLED_BY to that program.
source "$(dirname "$0")/../test/helpers.bash"

enter_temporary_folder

batch_size=2000

# The references are from the MD5 of 0, 1, 2 and so on.
small_losses() {
  perl -MDigest::MD5=md5_hex -ne 'print "POST cat ", substr(md5_hex($_ - 1), 0, 12), " 5\n"'
}

# Fills a new desk under the limit $1, kills it, and keeps its data in full/.
fill() {
  PROGRAM=${FILLED_BY:-$PROGRAM} start_new_desk "$1"
  printf 'LOAD %s 500 1000 1 10%%\n' cat fire | session underwriter > /dev/null
  printf 'POST fire %s\n' 'claim-2027-000123/instalment-1 900' 'oops 1300' \
    | session handler > /dev/null
  fill_until all_refused small_losses 5000
  kill_and_keep_full_desk
}

# Connections take memory from the store too, so this has as many as the server admits.
expect_mistake_is_reversed() {
  split="retained=500 paid=800 uncovered=0 within_limit=600 past_limit=200 reinstated=200 premium=20"
  cover="limit_left=600 reinstatements_left=1 capacity=1600 total_premium=0"
  seat_handler
  gather_crowd "$(repeat 100 'SHOW cat')"
  expect_equal "$(echo 'REVERSE fire oops' | pipeline_as_seated)" \
    "OK $split $cover latest=claim-2027-000123/instalment-1"
  disconnect "$handler" "${crowd[@]}"
}

fill 16M
copy_full_desk
starts_with_memory 16M || fail "the server didn't start again at 16M"
expect_mistake_is_reversed
kill_server

fill 32M
for limit in 24M 20M; do
  copy_full_desk
  if starts_with_memory "$limit"; then expect_mistake_is_reversed; kill_server; fi
done

copy_full_desk
if starts_with_memory 16M; then fail "the server started at 16M"; fi
starts_with_memory 32M || fail "the server didn't start again at 32M"
expect_nothing_was_lost
expect_mistake_is_reversed
kill_server

fill 128M
for is_stopped_first in false true; do
  copy_full_desk
  starts_with_memory 128M || fail "the server didn't start after a kill"
  if "$is_stopped_first"; then
    stop_server
    starts_with_memory 128M || fail "the server didn't start after a clean stop"
  fi
  expect_mistake_is_reversed
  kill_server
done
