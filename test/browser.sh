#!/bin/sh
# Has a real browser print the wedding's sheets, and counts and measures the pages that it makes.
set -eu
examples=$(dirname "$0")/../examples

if ! command -v chromium > /dev/null; then
  echo "chromium isn't installed" > "$SKIP_FILE"
  exit 0
fi

# A PDF gives a page's size in points, and the browser rounds that by up to one of them.
must_print() {
  paper=$1 pages=$2 width=$3 height=$4
  "$PROGRAM" "$examples/wedding.json" out --paper "$paper" | grep -q "^$pages sheets"
  timeout 120 chromium --headless --no-sandbox --user-data-dir=profile --print-to-pdf="$paper.pdf" \
    "file://$PWD/out/sheets.html" > browser.log 2>&1
  grep -ao '/MediaBox \[[0-9. ]*' "$paper.pdf" > pages.txt
  test "$(wc -l < pages.txt)" = "$pages"
  awk -v w="$width" -v h="$height" '($4 - w) ^ 2 > 1 || ($5 - h) ^ 2 > 1 { exit 1 }' pages.txt
}

must_print a4 9 595.3 841.9
must_print a3 5 841.9 1190.6
must_print letter 9 612 792
