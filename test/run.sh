#!/bin/bash
# Runs the built server on real sockets: many handlers at once, the largest layer, a kill and a
# clean stop. The test runner sets PROGRAM and PORT.
set -e
trap 'kill "$server" 2> /dev/null || true' EXIT

export UNDERWRITERS=uma:secret-of-the-underwriter HANDLERS=hal:secret-of-the-handler

start_server() {
  "$PROGRAM" --listen "127.0.0.1:$PORT" --data data > ready.txt &
  server=$!
  for _ in $(seq 300); do
    grep -qs listening ready.txt && return
    sleep 0.1
  done
  fail "the server didn't start"
}

fail() { echo "run.sh: $1" >&2; exit 1; }

# Signs in with the role $1, sends each line of standard input, and prints each reply.
session() (
  exec 3<> "/dev/tcp/127.0.0.1/$PORT"
  echo "LOGIN $1 secret-of-the-$1" >&3
  read -r -t 60 reply <&3 && [ "$reply" = OK ] || fail "couldn't sign in"
  while read -r request; do
    echo "$request" >&3
    read -r -t 60 reply <&3 || fail "no reply to $request"
    echo "$reply"
  done
)

expect_equal() { [ "$1" = "$2" ] || fail "expected '$2' but got '$1'"; }

# Adds up the field $1 over the replies on standard input.
total() { grep -o " $1=[0-9]*" | awk -F= '{ sum += $2 } END { print sum }'; }

start_server

# 100 handlers post 10 losses each, which together are more than the layer can pay.
echo 'LOAD cat 100 100000 2 7.5%' | session underwriter > /dev/null
handlers=()
for handler in $(seq 100); do
  seq -f "POST cat loss-$handler-%g 433" 10 | session handler > "replies-$handler.txt" &
  handlers+=($!)
done
for handler in "${handlers[@]}"; do wait "$handler"; done
expect_equal "$(cat replies-*.txt | total retained)" 100000
expect_equal "$(cat replies-*.txt | total paid)" 300000
expect_equal "$(cat replies-*.txt | total uncovered)" 33000
expect_equal "$(cat replies-*.txt | total premium)" 15000

# The largest layer is used up by the largest losses.
most=1000000000000000
echo "LOAD big 0 $most 1000 100%" | session underwriter > /dev/null
seq -f "POST big loss-%g $most" 1001 | session handler > /dev/null
exhausted="OK limit_left=0 reinstatements_left=0 capacity=0 total_premium=$((1000 * most)) latest=loss-1001"

# It's all still there after a kill, and can be reversed.
kill -9 "$server"
wait "$server" 2> /dev/null || true
rm ready.txt
start_server
expect_equal "$(echo 'SHOW big' | session handler)" "$exhausted"
seq -f 'REVERSE big loss-%g' 1001 -1 1 | session handler > /dev/null
expect_equal "$(echo 'SHOW big' | session handler)" \
  "OK limit_left=$most reinstatements_left=1000 capacity=$((1001 * most)) total_premium=0"

kill "$server"
wait "$server" || fail "the server didn't stop cleanly"
