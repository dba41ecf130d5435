#!/bin/sh
# Cuts the cakes that README.md calls roomy, where that's hardest: for a few guests, and in servings
# of 12 to 14 cm². It takes some minutes, and lists the orders that were refused. Give it the built
# program, as in `slow/roomy.sh tmp/main`.
set -eu
program=$1
folder=$(mktemp -d)
trap 'rm -r "$folder"' EXIT

cut_for() {
  echo "{\"guests\": $1, \"tiers\": [{\"outline\": {$outline}, \"height\": 1}]}" > "$folder/order.json"
  "$program" "$folder/order.json" "$folder/out" > "$folder/summary.txt" 2> /dev/null
}

check_outline() {
  outline=$1

  # The cake is 1 cm high, so its millilitres are its square centimetres, which may be rounded up.
  cut_for 1
  area=$(($(sed -n 's/.* about \([0-9]*\) ml/\1/p' "$folder/summary.txt") - 1))
  for guests in $(seq 2 $((area / 12))); do
    if [ "$guests" -gt 6 ] && [ "$guests" -lt $((area / 14)) ]; then continue; fi
    cut_for "$guests" || { cat "$folder/order.json"; status=1; }
  done
}

status=0
for length in 17 18 20 22 24; do
  check_outline "\"shape\": \"round\", \"diameter\": $length"
  for name in heart 0 1 2 3 4 5 6 7 8 9; do
    shape="\"shape\": \"numeral\", \"digits\": \"$name\""
    if [ $name = heart ]; then shape='"shape": "heart"'; fi
    check_outline "$shape, \"length\": $length"
    for width in 12 16 20 26; do
      if [ $((2 * width)) -gt $((3 * length)) ]; then continue; fi
      check_outline "$shape, \"length\": $length, \"width\": $width"
    done
  done
done

exit $status
