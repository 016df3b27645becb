# What the scripts in test/ and slow/ share. The test runner sets PROGRAM and PORT.
set -e
trap 'kill "$server" 2> /dev/null || true' EXIT

export UNDERWRITERS=uma:secret-of-the-underwriter HANDLERS=hal:secret-of-the-handler

# The longest name, for a layer, a reference or an event. Such names fill the memory soonest.
long=$(printf '%064d' 0)

fail() { echo "$(basename "$0"): $1" >&2; exit 1; }

expect_equal() { [ "$1" = "$2" ] || fail "expected '$2' but got '$1'"; }

# Counts the lines on standard input that match $1.
count() { grep -c "$1" || true; }

# The test runner gives each script an empty folder. One that's run by hand calls this instead.
enter_temporary_folder() {
  folder=$(mktemp -d)
  trap 'kill "$server" 2> /dev/null || true; wait; rm -rf "$folder"' EXIT
  cd "$folder"
}

# ## Starting and stopping

# Launches the server on data/, and succeeds once it says that it's listening. Otherwise it has to
# exit within $1 seconds, with 2. It writes to output.txt and server.log, and may open `file_limit`
# files if that's set.
try_to_start() {
  rm -f output.txt
  (
    [ -z "$file_limit" ] || ulimit -n "$file_limit"
    exec "$PROGRAM" --listen "127.0.0.1:$PORT" --data data > output.txt 2> server.log
  ) &
  server=$!
  for _ in $(seq $(($1 * 20))); do
    grep -qs listening output.txt && return
    kill -0 "$server" 2> /dev/null || break
    sleep 0.05
  done
  kill -0 "$server" 2> /dev/null && fail "the server neither started nor exited"

  local status=0
  wait "$server" || status=$?
  [ "$status" = 2 ] || fail "the server exited with $status: $(cat server.log)"
  expect_equal "$(cat output.txt)" ""
  return 1
}

start_server() { try_to_start 30 || fail "the server didn't start: $(cat server.log)"; }

expect_refused_start() { if try_to_start 30; then fail "the server started"; fi; }

# Succeeds if the server starts under the memory limit $1. If not, it has to ask for more memory.
starts_with_memory() {
  STET_MEMORY=$1 try_to_start 120 && return
  grep -q 'needs more memory' server.log || fail "the server didn't ask for more memory at $1"
  return 1
}

stop_server() { kill "$server"; wait "$server" || fail "the server didn't stop cleanly"; }

kill_server() { kill -9 "$server"; wait "$server" 2> /dev/null || true; }

# ## Sending requests

# Signs in with the role $1, sends each line of standard input, and prints each reply.
session() (
  exec 3<> "/dev/tcp/127.0.0.1/$PORT"
  echo "LOGIN $1 secret-of-the-$1" >&3
  read -r -t 60 reply <&3 && [ "$reply" = OK ] || fail "couldn't sign in"
  while read -r request; do
    echo "$request" >&3
    read -r -t 60 reply <&3 || fail "no reply to $request"
    echo "$reply"
  done
)

# Like `session`, but it sends all the lines without waiting for their replies, which is faster.
pipeline() (
  requests=$(echo "LOGIN $1 secret-of-the-$1"; cat)
  exec 3<> "/dev/tcp/127.0.0.1/$PORT"
  cat <<< "$requests" >&3 &
  timeout 120 head -n "$(wc -l <<< "$requests")" <&3 | tail -n +2
)

# ## Filling a desk

batch_size=1000
numbers_used=0

# Sends a batch of requests, and adds those that got OK to confirmed.txt. The function $1 reads the
# batch's numbers and prints its requests, with any LOADs first.
send_batch() {
  seq $((numbers_used + 1)) $((numbers_used + batch_size)) | "$1" > requests.txt
  numbers_used=$((numbers_used + batch_size))
  {
    if grep -q '^LOAD ' requests.txt; then grep '^LOAD ' requests.txt | pipeline underwriter; fi
    grep -v '^LOAD ' requests.txt | pipeline handler
  } > replies.txt
  expect_equal "$(wc -l < replies.txt)" "$(wc -l < requests.txt)"
  paste requests.txt replies.txt | awk -F '\t' '$2 ~ /^OK / { print $1 }' >> confirmed.txt
}

# Sends batches from the function $2 until the function $1 succeeds, which has to be within $3.
fill_until() {
  for _ in $(seq "$3"); do
    send_batch "$2"
    if "$1"; then return; fi
  done
  fail "the desk wasn't full after $3 batches"
}

any_refused() { grep -qv '^OK ' replies.txt; }

# Memory can come and go a little at the edge, so a desk is only full once a whole batch is refused.
all_refused() {
  if grep -q '^OK ' replies.txt; then return 1; fi
  expect_equal "$(sort -u replies.txt)" "ERR not_saved"
}

# Turns each number into a name of the longest size.
long_names() { awk '{ printf "%064d\n", $1 }'; }

# Turns each number into a loss of one cent on the layer `$long`.
long_losses() { long_names | sed "s/.*/POST $long & 1/"; }

# Prints the reference of each posting in confirmed.txt.
confirmed_references() { awk '$1 == "POST" { print $3 }' confirmed.txt; }

# ## Restarting a full desk

# Starts an empty desk under the memory limit $1.
start_new_desk() {
  rm -rf data full confirmed.txt
  numbers_used=0
  starts_with_memory "$1" || fail "an empty desk didn't start at $1"
}

kill_and_keep_full_desk() { kill_server; mv data full; }

copy_full_desk() { rm -rf data; cp -r full data; }

expect_nothing_was_lost() {
  expect_equal "$(pipeline handler < confirmed.txt | count '^ALREADY ')" "$(wc -l < confirmed.txt)"
}

# ## Crowds

# Opens a connection, whose file descriptor is then in `connection`.
connect() {
  trap '' PIPE  # A write to a connection that was turned away mustn't end the script.
  exec {connection}<> "/dev/tcp/127.0.0.1/$PORT"
}

# Sends the line $2 on the open connection $1, and prints the reply.
ask() {
  echo "$2" >&"$1"
  read -r -t 20 reply <&"$1" || fail "no reply to $2"
  echo "$reply"
}

# Prints the line $2, $1 times.
repeat() { seq "$1" | sed "s/.*/$2/"; }

# Signs in the one handler who works on while a crowd gathers. Its connection is in `handler`.
seat_handler() {
  connect
  handler=$connection
  expect_equal "$(ask "$handler" 'LOGIN handler secret-of-the-handler')" OK
}

# Like `pipeline`, on that handler's connection.
pipeline_as_seated() (
  requests=$(cat)
  cat <<< "$requests" >&"$handler" &
  timeout 120 head -n "$(wc -l <<< "$requests")" <&"$handler"
)

# Signs handlers in until the server is full. As each gets in, it sends the lines $1, if any, and
# doesn't read the replies. If the last crowd may still be leaving, pass how many to wait for as $2.
# All the connections are then in `crowd`, and those that got in are also in `admitted`.
gather_crowd() {
  crowd=() admitted=()
  for _ in $(seq 600); do
    connect
    crowd+=($connection)
    reply=$(ask "$connection" 'LOGIN handler secret-of-the-handler')
    if [ "$reply" = OK ]; then
      admitted+=($connection)
      [ -z "$1" ] || echo "$1" >&$connection
      continue
    fi
    expect_equal "$reply" "ERR too_many_connections"
    [ ${#admitted[@]} -lt "${2:-0}" ] || return 0
    sleep 0.1
  done
  fail "the crowd ended with ${#admitted[@]} admitted, and the reply '$reply'"
}

disconnect() { for connection in "$@"; do exec {connection}>&-; done; }

# Prints the reply to $1 on a new connection. The server may take a moment to notice that there's
# room for one.
ask_as_newcomer() {
  for _ in $(seq 100); do
    echo "$1" | session handler 2> /dev/null && return
    sleep 0.1
  done
  fail "a newcomer couldn't sign in"
}

# Fails, with the message $1, if the server has logged that it stopped a task.
expect_no_task_stopped() { if grep 'task stopped' server.log >&2; then fail "$1"; fi; }
