#!/bin/sh
# Runs README.md's examples in order with the built program, $PROGRAM, and compares what they print
# with what's shown. It runs in an empty folder.
set -eu

project=$(dirname "$0")/..
mkdir out examples
ln -s "$PROGRAM" out/docnum
cp "$project"/examples/*.jsonl examples

# An example is an indented line that begins with `$`, and the rest of its block is what it prints.
awk '
  /^    \$ / { name = sprintf("%02d", ++count); blanks = ""; print substr($0, 7) > (name ".command"); next }
  /^[^ ]/ { name = "" }
  name != "" && /^$/ { blanks = blanks "\n"; next }
  name != "" { print blanks substr($0, 5) > (name ".shown"); blanks = "" }
' "$project/README.md"

for example in *.command; do
  shown=${example%.command}.shown
  sh "$example" > printed || [ $? = 1 ]

  # Two offices' lines may come in either order.
  if grep -q 'examples/drafts.jsonl' "$example"; then
    sort -o printed printed
    sort -o "$shown" "$shown"
  fi

  diff "$shown" printed
done
