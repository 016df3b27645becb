#!/bin/bash
# Restarts full desks under lower and lower memory limits, until one is refused. A desk starts under
# the limit that it was filled under, and loses nothing by being refused. Whenever it says that it's
# listening, it answers everything and makes every reversal, with as many connections as it admits.
source "$(dirname "$0")/helpers.bash"

batch_size=2000

# Each is on an event of its own. The names are of the longest size, in no order, and have capitals.
scattered_payments() {
  awk -v layer="$long" '{ name = sprintf("E%063d", $1 * 7919 % 1000003)
                          print "POST", layer, name, 1, "event=" name }'
}

# Fills a new desk under a limit of $1 MB, kills it, and keeps its data in full/. It has $2 layers
# whose rows will grow by as much as a reversal can make them.
fill() {
  start_new_desk "$1M"
  seq -f 'cat-%g' "$2" > layers.txt
  { echo "$long"; cat layers.txt; } | sed 's/.*/LOAD & 0 1000 0 0%/' \
    | pipeline underwriter > /dev/null
  sed "s/.*/POST & $long 5\nPOST & x 7/" layers.txt | pipeline handler > /dev/null
  fill_until all_refused scattered_payments 500
  kill_and_keep_full_desk
}

# Sends standard input as the seated handler, and expects each reply to match $1.
expect_replies() {
  cat > requests.txt
  pipeline_as_seated < requests.txt > replies.txt || true
  [ "$(count "$1" < replies.txt)" = "$(wc -l < requests.txt)" ] \
    || fail "at $limit MB, '$(head -n 1 requests.txt)' got '$(grep -v -m 1 "$1" replies.txt)'"
}

expect_full_service() {
  seat_handler
  gather_crowd "$(repeat 100 "EVENTS $long")"
  connections=$((1 + ${#admitted[@]}))
  [ "$connections" -ge $((limit * 3 / 4)) ] || fail "only $connections connections at $limit MB"
  sed 's/.*/REVERSE & x/' layers.txt | expect_replies "^OK .* capacity=995 .* latest=$long$"
  printf '%s\n' 'SHOW cat-1' "EVENTS $long" | expect_replies '^OK '
  printf '%s\n' "POST cat-1 $long 5" 'REVERSE cat-1 x' | expect_replies '^ALREADY '
  disconnect "$handler" "${crowd[@]}"
  expect_no_task_stopped "the server ran out of memory at $limit MB"
}

# The arguments are the limit to fill the desk under, the step to lower it by, and how many layers.
check_restarts() {
  fill "$1" "$3"
  for limit in $(seq "$1" "-$2" 16); do
    copy_full_desk
    starts_with_memory "${limit}M" || break
    expect_full_service
    kill_server
  done

  if starts_with_memory 16M; then fail "a desk that was filled at $1 MB started at 16"; fi
  starts_with_memory "$1M" || fail "the server didn't start again at $1 MB"
  expect_nothing_was_lost
  kill_server
  [ "$limit" != "$1" ] || fail "the server didn't start under the limit that it was filled under"
}

# Under a small limit, the room for connections runs out first. Under a larger one, it's the room
# for reversals.
check_restarts 24 1 3000
check_restarts 48 2 1000
