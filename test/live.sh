#!/bin/sh
# Runs the built program, $PROGRAM, against real files, write events, locks and signals. Eight
# instruments write five times a second, and then all but the spare fail, each in its own way.
set -eu

watcher= writer=
trap 'kill -KILL $watcher $writer 2> /dev/null || true' EXIT

status() { "$PROGRAM" status --state state; }
shows() { status | grep -Eq -- "$1"; }

# wait_for COMMAND...: waits up to 30 seconds for the command to succeed.
wait_for() {
  for _ in $(seq 300); do
    if "$@" > /dev/null 2>&1; then return; fi
    sleep 0.1
  done
  echo "still not true: $*"
  status || true
  cat log
  exit 1
}

sources=
for name in frozen looping crawling redated touched silent piped spare; do
  sources="$sources${sources:+,}"'{"name":"'$name'","file":"'$name'","value":"v","counter":"n",
    "clock":"t","calm":"3s","clock_slack":"3s"}'
done
echo '{"quantities":[{"name":"wind","sources":['"$sources"']}]}' > lookout.json

# write NAME VALUE COUNT TIME
write() { echo "{\"v\":$2,\"n\":$3,\"t\":$4}" > "in/$1"; }

# The instruments fail while the file `broken` exists. They stop by themselves after 5 minutes.
run_instruments() {
  for count in $(seq 1500); do
    now=$(date +%s.%N)
    if [ -e broken ]; then
      write frozen "$last" "$count" "$now"
      write looping $((last - count % 4)) "$count" "$now"
      write crawling "$count" "$count" "$last_second.$(printf %06d "$count")"
      write redated "$last" "$last" "$now"
      touch in/touched
      [ -p in/piped ] || { rm in/piped; mkfifo in/piped; }
    else
      [ ! -p in/piped ] || rm in/piped
      for name in frozen looping crawling redated touched silent piped; do
        write $name "$count" "$count" "$now"
      done
      last=$count last_second=$((${now%.*} + 1))
    fi

    write .spare "$count" "$count" "$now"
    mv in/.spare in/spare
    sleep 0.2
  done
}

start_watcher() {
  "$PROGRAM" watch --config lookout.json --instruments in --state state 2>> log &
  watcher=$!
}

all_trusted() { [ "$(status | grep -c ' trusted$')" = 8 ]; }

mkdir in
start_watcher
run_instruments &
writer=$!
wait_for all_trusted

# Polling alone would make this a second.
learned_quick_rhythm() { grep -q '"rhythm_seconds":0\.[1-7]' state/readings.json; }
wait_for learned_quick_rhythm

code=0
"$PROGRAM" watch --config lookout.json --instruments in --state state 2> second || code=$?
test $code = 2
grep -q 'another watcher' second

touch broken
wait_for shows '^wind/frozen .*\(frozen\)'
wait_for shows '^wind/looping .*\(looping\)'
wait_for shows '^wind/crawling .*\(clock_crawls\)'
wait_for shows '^wind/redated .*\(rewritten\)'
wait_for shows '^wind/touched .*\(rewritten\)'
wait_for shows '^wind/silent .*\(silent\)'
wait_for shows "^wind/piped: can't use piped"
wait_for shows '^wind .* live +spare'
wait_for grep -q '"is_live":true,"source":"spare"' state/readings.json

# A watcher that's killed remembers the freeze, which a new one would take for a calm.
kill -KILL $watcher
wait $watcher || true
shows "THE WATCHER ISN'T RUNNING"
: > log
start_watcher
wait_for grep -q '^wind/frozen: ' log
grep '^wind/frozen: ' log | head -n 1 | grep -q 'with new values'

rm broken
wait_for all_trusted
wait_for shows '^wind .* live +frozen'

# The readings of a watcher that hangs still grow old.
kill -STOP $watcher
wait_for shows '^wind .* NOT LIVE'
kill -CONT $watcher
wait_for status

kill -TERM $watcher
wait $watcher
watcher=
grep -q '"is_watching":false' state/readings.json
