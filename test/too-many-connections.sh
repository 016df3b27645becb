#!/bin/bash
# Opens more connections than the built server has files for. The extra ones are told so, and those
# that are signed in keep working.
source "$(dirname "$0")/helpers.bash"

file_limit=200 start_server
echo 'LOAD cat 0 1000 0 0%' | session underwriter > /dev/null

gather_crowd
[ ${#admitted[@]} -ge 20 ] || fail "only ${#admitted[@]} connections were admitted"

# Nobody was put out to make room, and the store still has the files that it needs.
for connection in "${admitted[@]}"; do
  expect_equal "$(ask "$connection" "POST cat loss-$connection 1" | cut -d ' ' -f 1)" OK
done

# Once some leave, there's room again.
disconnect "${admitted[@]:0:10}"
reply=$(ask_as_newcomer 'SHOW cat')
expect_equal "$(grep -o 'capacity=[0-9]*' <<< "$reply")" "capacity=$((1000 - ${#admitted[@]}))"
