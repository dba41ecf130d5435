#!/bin/sh
# Runs the built program, $PROGRAM, on the examples. It starts in an empty folder.
set -eu
examples=$(dirname "$0")/../examples

"$PROGRAM" "$examples/heart.json" heart | grep -q '^24 servings'
"$PROGRAM" "$examples/fifteen.json" fifteen | grep -q '^50 servings'
"$PROGRAM" "$examples/wedding.json" wedding | grep -q '^90 servings'
grep -q "90 fatias" wedding/template.svg
grep -q "90 fatias" wedding/card.svg

# README.md shows this order, and what it prints.
"$PROGRAM" "$examples/five.json" five --paper a4 > summary.txt
cmp summary.txt - <<'SUMMARY'
20 servings, within 0.0% of each other (tolerance 10%)
  tier 1: 20 servings of about 172 ml
3 sheets of A4: 2 for the template and 1 for the card
SUMMARY

# The search runs on all cores, and still the same order gives the same guide.
"$PROGRAM" "$examples/wedding.json" again > /dev/null
cmp wedding/template.svg again/template.svg
cmp wedding/card.svg again/card.svg

"$PROGRAM" "$examples/wedding.json" wedding --paper a4 | tail -n 1 > count.txt
test "$(cat count.txt)" = "9 sheets of A4: 7 for the template and 2 for the card"

"$PROGRAM" --help | grep -q usage
