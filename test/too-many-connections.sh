#!/bin/bash
# Opens more connections than the built server has files for. The extra ones are told so, and those
# that are signed in keep working.
source "$(dirname "$0")/helpers.bash"

file_limit=200 start_server
echo 'LOAD cat 0 1000 0 0%' | session underwriter > /dev/null

admitted=()
for _ in $(seq 200); do
  exec {connection}<> "/dev/tcp/127.0.0.1/$PORT"
  echo 'LOGIN handler secret-of-the-handler' >&$connection
  read -r -t 60 reply <&$connection || fail "no reply to a sign-in"
  [ "$reply" = OK ] || break
  admitted+=($connection)
done
expect_equal "$reply" "ERR too_many_connections"
[ ${#admitted[@]} -ge 20 ] || fail "only ${#admitted[@]} connections were admitted"

# Nobody was put out to make room, and the store still has the files that it needs.
for connection in "${admitted[@]}"; do
  echo "POST cat loss-$connection 1" >&$connection
  read -r -t 60 reply <&$connection || fail "no reply to a posting"
  expect_equal "${reply%% *}" OK
done

# Once some leave, there's room again.
for connection in "${admitted[@]:0:10}"; do exec {connection}>&-; done
for _ in $(seq 100); do
  reply=$(echo 'SHOW cat' | session handler 2> /dev/null) && break
  sleep 0.1
done
expect_equal "$(grep -o 'capacity=[0-9]*' <<< "$reply")" "capacity=$((1000 - ${#admitted[@]}))"
