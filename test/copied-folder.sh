#!/bin/bash
# Copies a stopped desk's folder, as README.md says to, and starts on the copy. With DATA_THERE=1,
# the server only starts if its data is there.
source "$(dirname "$0")/helpers.bash"

start_server
printf '%s\n' 'LOAD hull 0 100 2 12.5%' 'LOAD gale 500 1000 2 10% cap=1000' \
  | session underwriter > /dev/null
printf '%s\n' 'POST hull a 100' 'POST hull b 4' 'REVERSE hull b' \
  'POST gale a 1500 event=ana' 'POST gale d 10 event=mill' 'POST gale E 495 event=mill' \
  | session handler > /dev/null
stop_server

cp -a data backup
rm -r data

export DATA_THERE=1
expect_refused_start

rm -rf data
mv backup data
start_server
expect_equal "$(echo 'SHOW gale' | session handler)" \
  "OK limit_left=995 reinstatements_left=1 capacity=1995 total_premium=1 cap=1000 latest=E"
expect_equal "$(echo 'POST hull a 100' | session handler | cut -d ' ' -f 1)" ALREADY
expect_equal "$(echo 'POST hull b 4' | session handler)" "ERR reversed"
