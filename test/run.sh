#!/bin/bash
# Plays the built server over real sockets. The test runner sets PROGRAM and PORT.
set -e
trap 'kill "$pid" 2> /dev/null || true' EXIT

# Reads one message, which ends at an empty line, into $reply.
receive() {
  reply=
  while IFS= read -r -t 10 line <&3 && [ -n "$line" ]; do reply+="$line"$'\n'; done
}

# Starts the server with days so long that none passes, and connects to it as file descriptor 3.
start_server() {
  "$PROGRAM" --listen "127.0.0.1:$PORT" --data data --day 24h &
  pid=$!
  for _ in $(seq 100); do
    (exec 3<> "/dev/tcp/127.0.0.1/$PORT") 2> /dev/null && break
    sleep 0.1
  done
  exec 3<> "/dev/tcp/127.0.0.1/$PORT"
  receive
}

send() { printf '%s\n' "$1" >&3; receive; }

# Sends the command $1, and exits with an error unless the reply contains $2.
expect_reply() {
  send "$1"
  [[ $reply == *"$2"* ]] || { echo "$1 gave: $reply"; exit 1; }
}

start_server
expect_reply 'join ann' 'You tend the rust spring'
key=$(echo "$reply" | sed -n 's/.*resume //p')
expect_reply 'twig a1' 'You have 3 effort left.'

kill -9 "$pid"
wait "$pid" 2> /dev/null || true
start_server
expect_reply "resume $key" 'Welcome, ann.'
expect_reply 'map' ' 1 . t. '

kill "$pid"
wait "$pid" || { echo "the server didn't exit cleanly on SIGTERM"; exit 1; }
