#!/bin/sh
# Tries the built program, $PROGRAM, on the README's example and on real folders.
set -eu
house=$(dirname "$0")/../examples/house.json

expect_exit() {
  expected=$1
  shift
  code=0
  "$PROGRAM" "$@" > out 2> err || code=$?
  [ "$code" = "$expected" ] || { echo "$*: exit code $code, not $expected: $(cat err)"; exit 1; }
}

expect_exit 0 "$house" drawings
grep -q '25 panels in 3 chains' out
[ "$(echo drawings/*)" = "drawings/all.html drawings/parts.csv drawings/parts.svg drawings/roof-1.svg drawings/roof-2.svg drawings/wiring.svg" ]

# A sheet of an earlier set doesn't outlive it.
face='{"name": "Shed", "eave_mm": 900, "slope_mm": 900, "rafters": {"first_mm": 0, "spacing_mm": 600},'
edges='"clear_edges_mm": {"eave": 0, "ridge": 0, "left": 0, "right": 0}},'
sed "s/\"faces\": \[/& $face $edges/" "$house" > larger.json
expect_exit 0 larger.json drawings
[ -e drawings/roof-3.svg ]
expect_exit 0 "$house" drawings/
[ ! -e drawings/roof-3.svg ]

# Nothing else is ever replaced.
cp "$house" mine.json
expect_exit 3 mine.json .
expect_exit 3 mine.json mine.json
cmp "$house" mine.json

# The set is written before the summary, so it's there even if that can't be printed.
if [ -e /dev/full ]; then
  code=0
  "$PROGRAM" "$house" unprinted > /dev/full 2> err || code=$?
  [ "$code" = 101 ]
  diff -r drawings unprinted
fi

expect_exit 2 missing.json drawings
expect_exit 2 "$house"
expect_exit 0 --help
