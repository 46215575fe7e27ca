#!/bin/sh
# Runs the built program, $PROGRAM, on 200 sources, a file of the largest size and one that's over.
set -eu

source_in() { echo '{"name":"'"$1"'","file":"'"$1"'","value":"v","calm":"1h"}'; }
sources="$(source_in largest),$(source_in oversized)"
for index in $(seq 200); do sources="$sources,$(source_in "$index")"; done
sources="$sources"',{"name":"doubled","file":"largest","value":"v","calm":"1h","scale":2,"offset":0.5}'
echo '{"quantities":[{"name":"wind","tolerance":5,"sources":['"$sources"']}]}' > lookout.json

# write_padded NAME VALUE SIZE
write_padded() {
  { printf '{"v":%s}' "$2"; head -c "$3" /dev/zero | tr '\0' ' '; } | head -c "$3" > in/.new
  mv in/.new "in/$1"
}

mkdir in
write_padded oversized 1 1048577
"$PROGRAM" watch --config lookout.json --instruments in --state state 2> log &
watcher=$!
trap 'kill $watcher 2> /dev/null || true' EXIT

for value in $(seq 100); do
  write_padded largest "$value" 1048576
  for index in $(seq 200); do echo "{\"v\":$value}" > "in/$index"; done
  sleep 0.5
  "$PROGRAM" status --state state > out 2>&1 || true
  if [ "$(grep -c ' trusted$' out)" = 202 ]; then
    grep -q "can't use oversized: it's too large" out
    grep -q '^wind/doubled  *[0-9]*[02468]\.5 ' out
    exit 0
  fi
done

cat out
exit 1
