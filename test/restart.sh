#!/bin/bash
# Checks on the built server that an acknowledged event survives a kill, and that SIGTERM stops it.
# The test runner sets PROGRAM and PORT.
set -e
trap 'kill "$pid" 2> /dev/null || true' EXIT
export TOKENS=referee:referee-0123456789abcdef,ann:ann-0123456789abcdef DATA=data

# Starts the server, and connects to it as file descriptor 3.
start_server() {
  exec 4< <(exec "$PROGRAM" --listen "127.0.0.1:$PORT")
  pid=$!
  read -r -t 30 _listening <&4
  exec 3<> "/dev/tcp/127.0.0.1/$PORT"
}

# Sends the line $1, and expects the other arguments back, one on each line.
exchange() {
  echo "$1" >&3
  for expected in "${@:2}"; do
    read -r -t 30 line <&3 || line='nothing'
    [ "$line" = "$expected" ] || { echo "$1: got $line, and not $expected"; exit 1; }
  done
}

start_server
exchange 'HELLO ann-0123456789abcdef' 'WELCOME ann next 1' 'STATE p0 0:00.0 v0 stopped score 0-0 fouls 0-0 home - away - held 0'
exchange '1 p1 9:00 v0 FOUL home 4' 'ACK 1 recorded 1' 'STATE p0 0:00.0 v0 stopped score 0-0 fouls 1-0 home - away - held 0'

kill -9 "$pid"
wait "$pid" 2> /dev/null || true
start_server
exchange 'HELLO ann-0123456789abcdef' 'WELCOME ann next 2' 'STATE p0 0:00.0 v0 stopped score 0-0 fouls 1-0 home - away - held 0'
exchange '1 p1 9:00 v0 FOUL home 4' 'ACK 1 recorded 1'

kill "$pid"
wait "$pid"
