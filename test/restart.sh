#!/bin/bash
# Checks on the built server that an acknowledged event survives a kill, that SIGTERM stops it, and
# that it opens a game that an older build saved. The test runner sets PROGRAM and PORT.
set -e
trap 'kill "$pid" 2> /dev/null || true' EXIT
export TOKENS=referee:referee-0123456789abcdef,ann:ann-0123456789abcdef DATA=data

# Starts the server, and connects to it as file descriptor 3.
start_server() {
  exec 4< <(exec "$PROGRAM" --listen "127.0.0.1:$PORT")
  pid=$!
  read -r -t 30 _listening <&4
  exec 3<> "/dev/tcp/127.0.0.1/$PORT"
}

# Sends the line $1, and expects the other arguments back, one on each line.
exchange() {
  echo "$1" >&3
  for expected in "${@:2}"; do
    read -r -t 30 line <&3 || line='nothing'
    [ "$line" = "$expected" ] || { echo "$1: got $line, and not $expected"; exit 1; }
  done
}

start_server
exchange 'HELLO ann-0123456789abcdef' 'WELCOME ann next 1' 'STATE p0 0:00.0 v0 stopped score 0-0 fouls 0-0 home - away - held 0'
exchange '1 p1 9:00 v0 FOUL home 4' 'ACK 1 recorded 1' 'STATE p0 0:00.0 v0 stopped score 0-0 fouls 1-0 home - away - held 0'

kill -9 "$pid"
wait "$pid" 2> /dev/null || true
start_server
exchange 'HELLO ann-0123456789abcdef' 'WELCOME ann next 2' 'STATE p0 0:00.0 v0 stopped score 0-0 fouls 1-0 home - away - held 0'
exchange '1 p1 9:00 v0 FOUL home 4' 'ACK 1 recorded 1'

kill "$pid"
wait "$pid"

# This was saved before a rewind could name its period or cross a stop. The referee has made one
# rewind, and its event 3 is another that waits. The latest change is a scorer's stop at 4:50.
export DATA=old_data
python3 -m zipfile -e "$(dirname "$0")/old_game.zip" "$DATA"
start_server
rest='stopped score 0-0 fouls 1-0 home - away - held 0'
exchange 'HELLO referee-0123456789abcdef' 'WELCOME referee next 2' 'RESEND 2' "STATE p1 4:50.0 v5 $rest"
exchange '1 p1 8:50 v2 REWIND 9:00' 'ACK 1 done'
exchange '2 p1 4:51 v4 REWIND p1 5:00' 'ACK 2 done' 'ACK 3 done' "STATE p1 5:10.0 v7 $rest"
exchange 'RECORD' 'PLAY 1 home counted | ann p1 8:55.0 v2 FOUL 4' 'REWIND p1 9:00.0 v3 from 8:50.0' \
  'REWIND p1 5:00.0 v6 from 4:50.0' 'REWIND p1 5:10.0 v7 from 5:00.0' 'END'

kill "$pid"
wait "$pid"

# This was saved before plays could be corrected. It has a basket that two consoles differ on, and a foul.
export DATA=uncorrected_data
python3 -m zipfile -e "$(dirname "$0")/uncorrected_game.zip" "$DATA"
start_server
state() { echo "STATE p0 0:00.0 v0 stopped score $1 fouls $2 home - away - held 0"; }
exchange 'HELLO referee-0123456789abcdef' 'WELCOME referee next 2' "$(state 2-0 1-0)"
exchange 'SHEET' 'PLAYER home 4 points 2 fouls 1' 'PERIOD p1 score 2-0 fouls 1-0' 'END'
exchange '2 p1 7:00 v0 CORRECT 1 BASKET away 5 3' 'ACK 2 done' "$(state 0-3 1-0)"
exchange '3 p1 7:00 v0 STRIKE 2' 'ACK 3 done' "$(state 0-3 0-0)"

kill -9 "$pid"
wait "$pid" 2> /dev/null || true
start_server
exchange 'HELLO referee-0123456789abcdef' 'WELCOME referee next 4' "$(state 0-3 0-0)"
exchange 'SHEET' 'PLAYER away 5 points 3 fouls 0' 'PERIOD p1 score 0-3 fouls 0-0' 'END'
exchange 'RECORD' \
  'PLAY 1 home corrected away BASKET 5 3 | ann p1 9:00.0 v0 BASKET 4 2 | referee p1 9:00.0 v0 BASKET 5 3' \
  'PLAY 2 home struck | ann p1 8:00.0 v0 FOUL 4' \
  'CORRECTION 1 p1 7:00.0 v0 corrected away BASKET 5 3' 'CORRECTION 2 p1 7:00.0 v0 struck' 'END'

kill "$pid"
wait "$pid"

# This was saved before a player could foul out. 12 was sent on for 4 with five fouls, and 4 then got
# five too, the last by a correction of play 11.
export DATA=fouled_data
python3 -m zipfile -e "$(dirname "$0")/fouled_game.zip" "$DATA"
start_server
state() { echo "STATE p0 0:00.0 v0 stopped score 0-0 fouls $1 home $2 away - held $3"; }
out_4='OUT home 4 fouls 5 off_court'
out_12='OUT home 12 fouls 5 on_court'
held='HELD 12 home held fouled_out | referee p1 3:00.0 v0 SUB 5 4'
exchange 'HELLO referee-0123456789abcdef' 'WELCOME referee next 2' "$(state 10-0 12,5,6,7,8 0)" "$out_4" "$out_12"
exchange '2 p1 3:00 v0 SUB home 5 4' 'ACK 2 held 12' "$(state 10-0 12,5,6,7,8 1)" "$held" "$out_4" "$out_12"
exchange '3 p1 3:00 v0 RULE 12 5 4' 'ACK 3 refused fouled_out'

kill -9 "$pid"
wait "$pid" 2> /dev/null || true
start_server
exchange 'HELLO referee-0123456789abcdef' 'WELCOME referee next 4' "$(state 10-0 12,5,6,7,8 1)" "$held" "$out_4" "$out_12"
exchange '4 p1 3:00 v0 STRIKE 11' 'ACK 4 done' "$(state 9-0 12,5,6,7,8 1)" "$held" "$out_12"
exchange '3 p1 3:00 v0 RULE 12 5 4' 'ACK 3 refused fouled_out'
exchange '5 p1 3:00 v0 RULE 12 5 4' 'ACK 5 done' "$(state 9-0 12,4,6,7,8 0)" "$out_12"

kill "$pid"
wait "$pid"

# This was saved before a stamp could stand for two times, so plays 3 and 4 are one foul that counts twice.
# The latest change is a scorer's stop at 3:00.
export DATA=rewound_data
python3 -m zipfile -e "$(dirname "$0")/rewound_game.zip" "$DATA"
start_server
rest='stopped score 0-0 fouls 3-0 home 4,5,6,7,8 away - held 0'
exchange 'HELLO referee-0123456789abcdef' 'WELCOME referee next 4' "STATE p1 3:00.0 v5 $rest"
exchange 'RECORD' 'PLAY 1 home ruled 5 13 | ann p1 9:00.0 v2 SUB 5 6' 'PLAY 2 home counted | ann p1 7:00.0 v2 SUB 13 5' \
  'PLAY 3 home counted | ann p1 4:00.0 v2 FOUL 4' 'PLAY 4 home counted | referee p1 4:10.0 v3 FOUL 4' \
  'PLAY 5 home counted | ann p1 3:00.0 v5 FOUL 5' 'REWIND p1 4:10.0 v3 from 4:00.0' 'END'
exchange '4 p1 9:00 v2 SUB home 5 13' 'ACK 4 merged 1' "STATE p1 3:00.0 v5 $rest"
exchange '5 p1 3:00 v5 REWIND 3:10' 'ACK 5 done' "STATE p1 3:10.0 v6 $rest"

kill -9 "$pid"
wait "$pid" 2> /dev/null || true
start_server
exchange 'HELLO referee-0123456789abcdef' 'WELCOME referee next 6' "STATE p1 3:10.0 v6 $rest"
exchange '6 p1 3:10 v6 FOUL home 5' 'ACK 6 merged 5' "STATE p1 3:10.0 v6 $rest"

kill "$pid"
wait "$pid"
