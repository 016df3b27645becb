#!/bin/bash
# Fills the built server's memory with losses, and then crowds it with connections of each kind.
# A handler who is signed in can still work, others can sign in once the crowd has left, and nothing
# is ever stopped for lack of memory.
source "$(dirname "$0")/helpers.bash"

export STET_MEMORY=16M

# Opens more connections than the server has room for. They send $1 and never sign in, and the
# server may close any of them.
strangers_send() {
  crowd=()
  for _ in $(seq 600); do
    connect
    crowd+=($connection)
    printf '%s' "$1" >&$connection 2> /dev/null || true
  done
}

# At least 45 handlers have to get in. Then they all send $1 at once, and don't read the replies.
handlers_send() {
  gather_crowd '' 45
  for connection in "${admitted[@]}"; do printf '%s' "$1" >&$connection; done
}

expect_handler_can_work() {
  reply=$(ask "$handler" "SHOW $long")
  expect_equal "${reply%% *}" OK
  latest=${reply##*latest=}
  expect_equal "$(ask "$handler" "SHOW $long event=$long" | cut -d ' ' -f 2)" payments=1
  expect_equal "$(ask "$handler" "EVENTS $long" | wc -w)" 11
  expect_equal "$(ask "$handler" "POST $long $latest 1" | cut -d ' ' -f 1)" ALREADY
  expect_equal "$(ask "$handler" "REVERSE $long $latest" | cut -d ' ' -f 1)" OK
}

start_server

echo "LOAD $long 0 1000000 0 0%" | session underwriter > /dev/null
seq 0 9 | long_names | awk -v layer="$long" '{ print "POST", layer, "e" NR, 1, "event=" $1 }' \
  | session handler > /dev/null
fill_until all_refused long_losses 200

seat_handler

# The arguments are the command that gathers the crowd.
expect_to_survive() {
  "$@"
  sleep 1
  expect_handler_can_work
  disconnect "${crowd[@]}"
  expect_equal "$(ask_as_newcomer "SHOW $long" | cut -d ' ' -f 1)" OK
  expect_no_task_stopped "$1 ran the server out of memory"
}

expect_to_survive strangers_send ''
expect_to_survive strangers_send "$(printf '%01000d' 0)"
expect_to_survive strangers_send $'LOGIN handler guess\n'
expect_to_survive handlers_send ''
expect_to_survive handlers_send "$(repeat 500 "SHOW $long")"
expect_to_survive handlers_send "$(repeat 500 "EVENTS $long")"
expect_to_survive handlers_send "$(repeat 300 "POST $long $long 1")"
expect_to_survive handlers_send "$(repeat 30 "SHOW $(printf 'a %.0s' $(seq 500))")"
