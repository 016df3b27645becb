#!/bin/bash
# Takes the largest layer, losses and cap through the built server, a kill and a clean stop.
source "$(dirname "$0")/helpers.bash"

start_server

# The largest layer is used up by the largest losses.
most=1000000000000000
echo "LOAD big 0 $most 1000 100%" | session underwriter > /dev/null
seq -f "POST big loss-%g $most" 1001 | session handler > /dev/null
exhausted="OK limit_left=0 reinstatements_left=0 capacity=0 total_premium=$((1000 * most)) latest=loss-1001"

# The largest cap is reached by an event with the longest name, in two payments.
echo "LOAD $long 0 $most 1000 100% cap=$most" | session underwriter > /dev/null
printf "POST $long %s %s event=$long\n" first 1 "$long" $((most - 1)) | session handler > /dev/null

# It's all still there after a kill, and can be reversed.
kill_server
export DATA_THERE=1
start_server
expect_equal "$(echo 'SHOW big' | session handler)" "$exhausted"
expect_equal "$(echo "SHOW $long event=$long" | session handler)" \
  "OK payments=2 loss=$most retained=0 paid=$most uncovered=0 premium=0 retention_left=0 can_pay=0"
seq -f 'REVERSE big loss-%g' 1001 -1 1 | session handler > /dev/null
expect_equal "$(echo 'SHOW big' | session handler)" \
  "OK limit_left=$most reinstatements_left=1000 capacity=$((1001 * most)) total_premium=0"

stop_server
