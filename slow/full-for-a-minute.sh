#!/bin/bash
# Keeps posting to a full desk for over a minute. The log gains one line for the first minute's
# refusals, and then a second. After `stet build`, run it as:
#
#     PROGRAM=$PWD/tmp/main PORT=7000 slow/full-for-a-minute.sh
source "$(dirname "$0")/../test/helpers.bash"

enter_temporary_folder

export STET_MEMORY=16M
layer=$long

posted=0
post_thousand() {
  seq -f "POST $layer %064.0f 1" $((posted + 1)) $((posted + 1000)) | pipeline handler > replies.txt
  posted=$((posted + 1000))
}

# Posts until SECONDS is $1. Memory can come and go a little at the edge, so it then goes on until
# 1,000 in a row are refused.
post_until() {
  while [ "$SECONDS" -lt "$1" ]; do post_thousand; done
  for _ in $(seq 20); do
    post_thousand
    grep -q '^OK ' replies.txt || break
  done
  expect_equal "$(grep -cx 'ERR not_saved' replies.txt)" 1000
}

refusals_logged() { count "^can't carry out a request" < server.log; }

start_server
echo "LOAD $layer 0 1000000 0 0%" | session underwriter > /dev/null
for _ in $(seq 200); do
  expect_equal "$(refusals_logged)" 0
  SECONDS=0
  post_thousand
  if grep -q '^ERR' replies.txt; then break; fi
done

# The first refusal came after SECONDS was reset, and by `refused_by`.
refused_by=$SECONDS
expect_equal "$(refusals_logged)" 1

post_until 50
expect_equal "$(refusals_logged)" 1

post_until $((refused_by + 63))
expect_equal "$(refusals_logged)" 2
