#!/bin/bash
# Fills the built server's memory with losses, and then crowds it with connections of each kind.
# A handler who is signed in can still work, others can sign in once the crowd has left, and nothing
# is ever stopped for lack of memory.
source "$(dirname "$0")/helpers.bash"

trap '' PIPE  # A write to a connection that was turned away mustn't end the script.
export STET_MEMORY=16M
crowd_size=600  # More than the server has room for.
least_admitted=45

# Sends the line $2 on the open connection $1, and prints the reply.
ask() {
  echo "$2" >&"$1"
  read -r -t 20 reply <&"$1" || fail "no reply to $2"
  echo "$reply"
}

connect() {
  exec {connection}<> "/dev/tcp/127.0.0.1/$PORT"
  crowd+=($connection)
}

# Opens connections that send $1 and never sign in. The server may close any of them.
gather_strangers() {
  for _ in $(seq "$crowd_size"); do
    connect
    printf '%s' "$1" >&$connection 2> /dev/null || true
  done
}

# Signs handlers in until the server is full. Then each sends $1, and doesn't read the replies.
gather_handlers() {
  admitted=()
  for _ in $(seq "$crowd_size"); do
    connect
    reply=$(ask "$connection" 'LOGIN handler secret-of-the-handler')
    if [ "$reply" = OK ]; then admitted+=($connection); continue; fi
    expect_equal "$reply" "ERR too_many_connections"
    [ ${#admitted[@]} -lt "$least_admitted" ] || break
    sleep 0.1  # The last crowd may still be leaving.
  done
  expect_equal "$reply" "ERR too_many_connections"
  [ ${#admitted[@]} -ge "$least_admitted" ] || fail "only ${#admitted[@]} handlers were admitted"
  for connection in "${admitted[@]}"; do printf '%s' "$1" >&$connection; done
}

# Prints the line $2, $1 times.
repeat() { seq "$1" | sed "s/.*/$2/"; }

expect_handler_can_work() {
  reply=$(ask "$handler" "SHOW $long")
  expect_equal "${reply%% *}" OK
  latest=${reply##*latest=}
  expect_equal "$(ask "$handler" "SHOW $long event=$long" | cut -d ' ' -f 2)" payments=1
  expect_equal "$(ask "$handler" "EVENTS $long" | wc -w)" 11
  expect_equal "$(ask "$handler" "POST $long $latest 1" | cut -d ' ' -f 1)" ALREADY
  expect_equal "$(ask "$handler" "REVERSE $long $latest" | cut -d ' ' -f 1)" OK
}

# The server may take a moment to notice that the crowd has left.
expect_newcomer_can_work() {
  for _ in $(seq 100); do
    reply=$(echo "SHOW $long" | session handler 2> /dev/null) && break
    sleep 0.1
  done
  expect_equal "${reply%% *}" OK
}

start_server

echo "LOAD $long 0 1000000 0 0%" | session underwriter > /dev/null
seq 0 9 | long_names | awk -v layer="$long" '{ print "POST", layer, "e" NR, 1, "event=" $1 }' \
  | session handler > /dev/null
fill_until all_refused long_losses 200

exec {handler}<> "/dev/tcp/127.0.0.1/$PORT"
expect_equal "$(ask "$handler" 'LOGIN handler secret-of-the-handler')" OK

# The arguments are the command that gathers the crowd.
expect_to_survive() {
  crowd=()
  "$@"
  sleep 1
  expect_handler_can_work
  for connection in "${crowd[@]}"; do exec {connection}>&-; done
  expect_newcomer_can_work
  if grep 'task stopped' server.log >&2; then fail "$1 ran the server out of memory"; fi
}

expect_to_survive gather_strangers ''
expect_to_survive gather_strangers "$(printf '%01000d' 0)"
expect_to_survive gather_strangers $'LOGIN handler guess\n'
expect_to_survive gather_handlers ''
expect_to_survive gather_handlers "$(repeat 500 "SHOW $long")"
expect_to_survive gather_handlers "$(repeat 500 "EVENTS $long")"
expect_to_survive gather_handlers "$(repeat 300 "POST $long $long 1")"
expect_to_survive gather_handlers "$(repeat 30 "SHOW $(printf 'a %.0s' $(seq 500))")"
