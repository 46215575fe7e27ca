#!/bin/sh
# Runs the built program, $PROGRAM, with its standard error on a pipe that nobody reads.
set -eu

watcher= reader=
trap 'kill -KILL $watcher $reader 2> /dev/null || true' EXIT

# within SECONDS COMMAND...: waits for the command to succeed.
within() {
  deadline=$(($(date +%s) + $1))
  shift
  until "$@" > /dev/null 2>&1; do
    if [ "$(date +%s)" -ge $deadline ]; then echo "still not true: $*"; exit 1; fi
    sleep 0.1
  done
}

source_named() { echo '{"name":"'"$1"'","file":"'"$1"'","value":"v","counter":"n","calm":"2h"}'; }
published() { grep -q -- "$1" state/readings.json; }
shows() { "$PROGRAM" status --state state | grep -Eq -- "$1"; }
has_ended() { ! kill -0 $watcher; }

# start_watcher SOURCES: its log is a full pipe, which descriptor 3 keeps open.
start_watcher() {
  rm -rf log in state
  echo '{"quantities":[{"name":"wind","sources":['"$1"']}]}' > lookout.json
  mkfifo log
  exec 3<> log
  yes '' | dd of=log bs=4096 iflag=fullblock oflag=nonblock 2> /dev/null || true
  "$PROGRAM" watch --config lookout.json --instruments in --state state 2> log 3<&- &
  watcher=$!
  within 30 published '"is_watching":true'
}

measure_up_to_4() {
  mkdir -p in
  for value in 1 2 3 4; do
    sleep 1
    echo "{\"v\":$value,\"n\":$value}" > in/mast
    within 30 published "\"value\":$value,"
  done
  published '"is_live":true,"source":"mast","reading":{"value":4,'
  shows '^wind +4 .* live '
}

stop_watcher() {
  kill -TERM $watcher
  within 10 has_ended
  wait $watcher
  watcher=
  published '"is_watching":false'
}

start_watcher "$(source_named mast)"
measure_up_to_4
stop_watcher

# Nor does any other line stop it: a damaged memory's, a failing state folder's, or the runtime's
# own about a link that leaves the instruments' folder.
echo nonsense > state/memory
rm in/mast
ln -s ../lookout.json in/mast
"$PROGRAM" watch --config lookout.json --instruments in --state state 2> log 3<&- &
watcher=$!
within 30 published "can't use mast: access is denied"
rm state/memory
mkdir state/memory
rm in/mast
within 30 published "can't use mast: no such file"
rmdir state/memory
measure_up_to_4
stop_watcher

read_log() {
  cat log > lines 3<&- &
  reader=$!
}

# A reader may also go away, and another take its place.
start_watcher "$(source_named mast)"
exec 3<&-
measure_up_to_4
read_log
within 30 grep -q '^wind: live from mast' lines
stop_watcher
wait $reader

# Each line is either read or counted. There's one for the missing folder, one for each source and
# one for the quantity.
start_watcher "$(for index in $(seq 1100); do source_named "$index"; done | paste -s -d ,)"
read_log
within 30 grep -qx "dropped 102 lines while the log wasn't being read" lines
test "$(grep -c . lines)" = 1001
stop_watcher
