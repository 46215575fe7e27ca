#!/bin/sh
# instruments.sh FOLDER
#
# Plays a lookout's instruments for 50 seconds, with a second for each minute. From the 10th second
# to the 35th, the mast's anemometer is stuck and the camera replays four frames. Their programs go
# on saving new counts and dates, and the humidity is rightly steady throughout.
set -eu

# save FILE JSON: replaces the file whole, so that the watcher never finds it half written.
save() { echo "$2" > "$1.new" && mv "$1.new" "$1"; }

mkdir -p "$1"
cd "$1"
for second in $(seq 50); do
  now=$(date -u +%Y-%m-%dT%H:%M:%S.%3NZ)
  speed=$((20 + second / 5)).$((second * 7 % 10))
  if [ "$second" -le 10 ] || [ "$second" -gt 35 ]; then
    mast_speed=$speed frame=$second
  else
    frame=$((7 + (second - 7) % 4))
  fi

  save mast.json "{\"seq\":$second,\"time\":\"$now\",\"wind\":{\"speed\":$mast_speed},\"humidity\":18}"
  save roof.json "{\"seq\":$second,\"speed\":$speed}"
  save camera.json "{\"time\":\"$now\",\"smoke\":\"none\",\"frame\":$frame}"
  sleep 1
done
