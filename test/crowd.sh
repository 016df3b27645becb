#!/bin/bash
# Fills the built server's memory with losses, and then crowds it with connections. A handler who is
# signed in can still work, and others can sign in once the crowd has left.
source "$(dirname "$0")/helpers.bash"

export STET_MEMORY=16M
crowd_size=600  # More than the server has room for.

# Sends the line $2 on the open connection $1, and prints the reply.
ask() {
  echo "$2" >&"$1"
  read -r -t 20 reply <&"$1" || fail "no reply to $2"
  echo "$reply"
}

# Each join_ function adds one connection to the crowd.
join_silent() {
  exec {connection}<> "/dev/tcp/127.0.0.1/$PORT"
  crowd+=($connection)
}

expect_handler_can_work() {
  reply=$(ask "$handler" "SHOW $layer")
  expect_equal "${reply%% *}" OK
  latest=${reply##*latest=}
  expect_equal "$(ask "$handler" "POST $layer $latest 1" | cut -d ' ' -f 1)" ALREADY
  expect_equal "$(ask "$handler" "REVERSE $layer $latest" | cut -d ' ' -f 1)" OK
}

# The server may take a moment to notice that the crowd has left.
expect_newcomer_can_work() {
  for _ in $(seq 100); do
    reply=$(echo "SHOW $layer" | session handler 2> /dev/null) && break
    sleep 0.1
  done
  expect_equal "${reply%% *}" OK
}

start_server 2> server.log

# The longest names fill the memory soonest.
layer=$(printf '%064d' 0)
echo "LOAD $layer 0 1000000 0 0%" | session underwriter > /dev/null
for first in $(seq 1 1000 200000); do
  seq -f "POST $layer %064g 1" "$first" $((first + 999)) | pipeline handler > replies.txt
  grep -q '^OK ' replies.txt || break
done
expect_equal "$(sort -u replies.txt)" "ERR not_saved"

exec {handler}<> "/dev/tcp/127.0.0.1/$PORT"
expect_equal "$(ask "$handler" 'LOGIN handler secret-of-the-handler')" OK

crowd=()
for _ in $(seq "$crowd_size"); do join_silent; done
sleep 1
expect_handler_can_work
for connection in "${crowd[@]}"; do exec {connection}>&-; done
expect_newcomer_can_work
