#!/bin/sh
# These examples' summaries and files stay the same, byte for byte. Renew the checksums only for a
# change that's meant to alter a guide.
set -eu
examples=$(dirname "$0")/../examples

must_match() {
  name=$1 checksum=$2
  "$PROGRAM" "$examples/$name.json" out --paper a4 > summary.txt
  test "$(cat summary.txt out/template.svg out/card.svg out/sheets.html | cksum)" = "$checksum"
}

must_match heart "2535626868 51447"
must_match fifteen "1589508381 79637"
must_match wedding "855133830 226183"
