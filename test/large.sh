#!/bin/sh
# Splits a fragmented volume of 300 MB that has no block to spare. Then it splits a copy, kills that
# partway, and checks that resuming gives the same bytes.
set -eu

for side in client office; do
  mkdir -p tree/$side/small
  seq -f "$side %.0f" 1 100000 | split -a 4 -l 50 - tree/$side/small/
  seq -f "$side %.0f" 1 10000000 > tree/$side/large
done
ln tree/office/small/aaaa tree/client/linked

"$PROGRAM" create full.img tree --free 0
missing=$("$PROGRAM" plan full.img /client 2>&1 | sed -n 's/.*they need \([0-9]*\) more.*/\1/p')
rm full.img
"$PROGRAM" create disk.img tree --free "$missing" --scatter 7
cp disk.img killed.img

"$PROGRAM" split disk.img /client > report
test "$("$PROGRAM" check disk.img | grep -c ' is sound: .*, 0 free$')" = 2
"$PROGRAM" cat disk.img /office/large | cmp - tree/office/large
"$PROGRAM" cat disk.img /client/large --volume 2 | cmp - tree/client/large
"$PROGRAM" cat disk.img /client/linked --volume 2 | cmp - tree/client/linked

# The kill comes once the header has counted a round. On a fast disk the split may be over by then.
"$PROGRAM" split killed.img /client > killed.report &
splitter=$!
for _ in $(seq 1 5000); do
  if [ -s killed.report ] || [ "$(od -An -tu4 -j36 -N4 killed.img)" -gt 0 ]; then break; fi
done
kill -9 $splitter 2> /dev/null || true
wait $splitter || true
"$PROGRAM" resume killed.img
cmp disk.img killed.img
