#!/bin/sh
# Prints a cake that takes the most sheets allowed, with the built program.
set -eu

cat > order.json <<'ORDER'
{"guests": 500, "tiers": [
  {"outline": {"shape": "heart", "length": 252, "width": 180}, "height": 8}
]}
ORDER
"$PROGRAM" order.json out --paper a4 > summary.txt
test "$(tail -n 1 summary.txt)" = "102 sheets of A4: 100 for the template and 2 for the card"
test "$(grep -c '<svg' out/sheets.html)" = 102

# A sheet holds only the cuts that come near it, and not all 499.
test "$(grep -c 'class="cut"' out/sheets.html)" -lt 4000
