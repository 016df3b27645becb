#!/bin/bash
# Fills the built server's memory with events. New payments are then refused, but every event can
# still be listed, shown and reversed.
source "$(dirname "$0")/helpers.bash"

export STET_MEMORY=16M
start_server

# Each payment is on an event of its own, which has the same name.
payments() { long_names | sed "s/.*/POST $long & 2 event=&/"; }

echo "LOAD $long 1 1000000 0 0% cap=3" | session underwriter > /dev/null
fill_until all_refused payments 200
confirmed_references > events.txt
events=$(wc -l < events.txt)
[ "$events" -ge 10000 ] || fail "only $events events fitted"

# Each page is asked for after the last name of the one before it.
{ echo "EVENTS $long"; awk 'NR % 10 == 0' events.txt | sed "s/^/EVENTS $long after=/"; } \
  | pipeline handler | tr ' ' '\n' | grep -vx OK > listed.txt
cmp events.txt listed.txt || fail "the wrong events were listed"

expect_equal "$(sed "s/^/SHOW $long event=/" events.txt | pipeline handler | sort -u)" \
  "OK payments=1 loss=2 retained=1 paid=1 uncovered=0 premium=0 retention_left=0 can_pay=2"

tac events.txt | sed "s/^/REVERSE $long /" | pipeline handler > replies.txt
expect_equal "$(grep -c '^OK .* event_loss=0 event_paid=0 ' replies.txt)" "$events"
expect_equal "$(echo "EVENTS $long" | session handler)" OK
