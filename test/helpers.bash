# What the scripts in this folder share. The test runner sets PROGRAM and PORT.
set -e
trap 'kill "$server" 2> /dev/null || true' EXIT

export UNDERWRITERS=uma:secret-of-the-underwriter HANDLERS=hal:secret-of-the-handler

start_server() {
  rm -f ready.txt
  "$PROGRAM" --listen "127.0.0.1:$PORT" --data data > ready.txt &
  server=$!
  wait_until_listening
}

wait_until_listening() {
  for _ in $(seq 300); do
    grep -qs listening ready.txt && return
    sleep 0.1
  done
  fail "the server didn't start"
}

fail() { echo "$(basename "$0"): $1" >&2; exit 1; }

# Signs in with the role $1, sends each line of standard input, and prints each reply.
session() (
  exec 3<> "/dev/tcp/127.0.0.1/$PORT"
  echo "LOGIN $1 secret-of-the-$1" >&3
  read -r -t 60 reply <&3 && [ "$reply" = OK ] || fail "couldn't sign in"
  while read -r request; do
    echo "$request" >&3
    read -r -t 60 reply <&3 || fail "no reply to $request"
    echo "$reply"
  done
)

# Like `session`, but it sends all the lines without waiting for their replies, which is faster.
pipeline() (
  requests=$(echo "LOGIN $1 secret-of-the-$1"; cat)
  exec 3<> "/dev/tcp/127.0.0.1/$PORT"
  cat <<< "$requests" >&3 &
  timeout 120 head -n "$(wc -l <<< "$requests")" <&3 | tail -n +2
)

expect_equal() { [ "$1" = "$2" ] || fail "expected '$2' but got '$1'"; }

kill_server() { kill -9 "$server"; wait "$server" 2> /dev/null || true; }

# Starts the server with the memory limit $1, and succeeds once it says that it's listening. The
# only other thing that it may do is to exit with 2, and say that it needs more memory.
starts_with_memory() {
  rm -f ready.txt
  STET_MEMORY=$1 "$PROGRAM" --listen "127.0.0.1:$PORT" --data data > ready.txt 2> server.log &
  server=$!
  for _ in $(seq 2400); do
    grep -qs listening ready.txt && return
    kill -0 "$server" 2> /dev/null || break
    sleep 0.05
  done
  kill -0 "$server" 2> /dev/null && fail "the server neither started nor exited at $1"

  local status=0
  wait "$server" || status=$?
  expect_equal "$status" 2
  expect_equal "$(cat ready.txt)" ""
  grep -q 'needs more memory' server.log || fail "the server didn't ask for more memory at $1"
  return 1
}

# Signs handlers in until the server is full. Each but the first sends the line $1 a hundred times,
# and doesn't read the replies.
gather_crowd() {
  trap '' PIPE  # A write to a connection that was turned away mustn't end the script.
  crowd=()
  requests=$(seq 100 | sed "s/.*/$1/")
  while true; do
    exec {connection}<> "/dev/tcp/127.0.0.1/$PORT"
    crowd+=($connection)
    echo 'LOGIN handler secret-of-the-handler' >&$connection
    read -r -t 20 reply <&$connection || fail "no reply to a sign-in"
    [ "$reply" = OK ] || break
    [ ${#crowd[@]} = 1 ] || echo "$requests" >&$connection
  done
  expect_equal "$reply" "ERR too_many_connections"
}

# Like `pipeline`, on the crowd's first connection.
pipeline_in_crowd() (
  requests=$(cat)
  cat <<< "$requests" >&"${crowd[0]}" &
  timeout 120 head -n "$(wc -l <<< "$requests")" <&"${crowd[0]}"
)

dismiss_crowd() { for connection in "${crowd[@]}"; do exec {connection}>&-; done; }
