#!/bin/sh
# A search that refused everything would keep all of its promises, so these cakes have to be cut.
# Each shape is tried for a few small parties, and for about nine tenths of the most guests that it
# could always take when this was written.
set -eu

must_cut() {
  outline=$1 supports=$2 crowd=$3
  for guests in 2 7 12 19 "$crowd"; do
    tier="{\"outline\": $outline, \"height\": 7, \"supports\": [$supports]}"
    echo "{\"guests\": $guests, \"tiers\": [$tier]}" > order.json
    "$PROGRAM" order.json out > summary.txt || { cat order.json; exit 1; }
    grep -q "^$guests servings" summary.txt
  done
}

for pair in 0:44 1:31 2:38 3:30 4:46 5:32 6:39 7:32 8:27 9:36; do
  must_cut "{\"shape\": \"numeral\", \"digits\": \"${pair%:*}\", \"length\": 25}" "" "${pair#*:}"
done

heart='{"shape": "heart", "length": 24}'
round='{"shape": "round", "diameter": 20}'
dowels='{"x": -4, "y": 4, "diameter": 1}, {"x": 4, "y": 4, "diameter": 1},
  {"x": -4, "y": -4, "diameter": 1}, {"x": 4, "y": -4, "diameter": 1}'
must_cut "$heart" "" 68
must_cut "$round" "" 52
must_cut "$heart" "$dowels" 42
must_cut "$round" "$dowels" 35
