#!/bin/bash
# Keeps posting to a full desk for over a minute. The log gains one line for the first minute's
# refusals, and then a second. After `stet build`, run it as:
#
#     PROGRAM=$PWD/tmp/main PORT=7000 slow/full-for-a-minute.sh
source "$(dirname "$0")/../test/helpers.bash"

enter_temporary_folder

export STET_MEMORY=16M

refusals_logged() { count "^can't carry out a request" < server.log; }

# Nothing may be logged until the first refusal. SECONDS is reset before each batch until then.
first_refused() {
  if any_refused; then return; fi
  expect_equal "$(refusals_logged)" 0
  SECONDS=0
  return 1
}

# Posts until SECONDS is $1, and then until a whole batch is refused.
post_until() {
  while [ "$SECONDS" -lt "$1" ]; do send_batch long_losses; done
  fill_until all_refused long_losses 20
}

start_server
echo "LOAD $long 0 1000000 0 0%" | session underwriter > /dev/null
fill_until first_refused long_losses 200

# The first refusal came after SECONDS was reset, and by `refused_by`.
refused_by=$SECONDS
expect_equal "$(refusals_logged)" 1

post_until 50
expect_equal "$(refusals_logged)" 1

post_until $((refused_by + 63))
expect_equal "$(refusals_logged)" 2
