#!/bin/sh
# Runs the built program, $PROGRAM, on the examples. It starts in an empty folder.
set -eu
examples=$(dirname "$0")/../examples

"$PROGRAM" "$examples/heart.json" | grep -q '^24 servings'
"$PROGRAM" "$examples/fifteen.json" | grep -q '^50 servings'
"$PROGRAM" "$examples/wedding.json" | grep -q '^90 servings'
"$PROGRAM" --help | grep -q usage
