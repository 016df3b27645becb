#!/bin/bash
# Starts the built server with unsafe tokens. It exits with 2, shows no token, and doesn't make or
# change its data folder.
source "$(dirname "$0")/helpers.bash"

# Starts the server with the setting $1, whose token is $2. The error has to name the rest.
expect_refusal() {
  local -x "$1"
  expect_refused_start
  if grep -F -e "$2" -e secret-of server.log >&2; then fail "a token was shown"; fi
  for name in "${@:3}"; do grep -q "^error: .*$name" server.log || fail "$name wasn't named"; done
}

expect_refusals() {
  expect_refusal UNDERWRITERS=uma:7305 7305 UNDERWRITERS
  expect_refusal HANDLERS=hal:4821 4821 HANDLERS
  expect_refusal HANDLERS=a-handler-with-a-long-name:4821 4821 HANDLERS
  expect_refusal 'HANDLERS={"4821":"a-handler-with-a-long-name"}' 4821 HANDLERS
  expect_refusal BROKERS=bea:example-broker-token,bob:0123456789abcde 0123456789abcde BROKERS
  expect_refusal BROKERS=bea:secret-of-the-handler secret-of-the-handler HANDLERS BROKERS
}

describe_data() { ls -ld --full-time data data/*; cksum data/*; }

expect_refusals
[ ! -e data ] || fail "a refused start made the data folder"

start_server
echo 'LOAD cat 100 1000 2 10%' | session underwriter > /dev/null
printf 'POST cat storm 800\nPOST cat flood 600\n' | session handler > /dev/null
stop_server

before=$(describe_data)
expect_refusals
expect_equal "$(describe_data)" "$before"

start_server
expect_equal "$(echo 'SHOW cat' | session handler)" \
  "OK limit_left=800 reinstatements_left=1 capacity=1800 total_premium=20 latest=flood"
