#!/bin/sh
# Runs the built program, $PROGRAM, on the examples. It starts in an empty folder.
set -eu
examples=$(dirname "$0")/../examples

"$PROGRAM" "$examples/heart.json" heart | grep -q '^24 servings'
"$PROGRAM" "$examples/fifteen.json" fifteen | grep -q '^50 servings'
"$PROGRAM" "$examples/wedding.json" wedding | grep -q '^90 servings'
grep -q "90 fatias" wedding/template.svg
grep -q "90 fatias" wedding/card.svg

# The search runs on all cores, and still the same order gives the same guide.
"$PROGRAM" "$examples/wedding.json" again > /dev/null
cmp wedding/template.svg again/template.svg
cmp wedding/card.svg again/card.svg

"$PROGRAM" "$examples/wedding.json" wedding --paper a4 | tail -n 1 > count.txt
test "$(cat count.txt)" = "9 sheets of A4: 7 for the template and 2 for the card"

"$PROGRAM" --help | grep -q usage
