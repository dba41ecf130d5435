#!/bin/sh
# Cuts a cake for 2,000 guests, which is far more than a bakery sells, with the built program.
set -eu

cat > order.json <<'ORDER'
{"guests": 2000, "tiers": [
  {"outline": {"shape": "numeral", "digits": "80", "length": 70}, "height": 8},
  {"outline": {"shape": "heart", "length": 90}, "height": 8},
  {"outline": {"shape": "round", "diameter": 140}, "height": 8,
   "supports": [{"x": -20, "y": 10, "diameter": 2}, {"x": 20, "y": 10, "diameter": 2}]}
]}
ORDER
"$PROGRAM" order.json out | grep -q '^2,000 servings'

# Each of the four cakes takes one cut fewer than it has servings.
test "$(grep -c 'class="cut"' out/template.svg)" = 1996
test "$(grep -c 'class="cut"' out/card.svg)" = 1996

# A tier of wedges takes as many cuts as it has servings.
cat > order.json <<'ORDER'
{"guests": 2000, "min_thickness": 1, "tiers": [
  {"outline": {"shape": "round", "diameter": 1000}, "height": 8, "wedges": true,
   "supports": [{"x": 0, "y": 0, "diameter": 20}]}
]}
ORDER
"$PROGRAM" order.json out | grep -q 'tier 1: 2,000 wedges'
test "$(grep -c 'class="cut"' out/template.svg)" = 2000
test "$(grep -c 'class="cut"' out/card.svg)" = 2000
