#!/bin/sh
# Gives the client so many free blocks that its free map takes more blocks in each slot.
set -eu

mkdir -p tree/client tree/office
seq -f "client %.0f" 1 500000 > tree/client/large
seq -f "office %.0f" 1 500000 > tree/office/large
"$PROGRAM" create disk.img tree --free 40000 --scatter 1

# The client's tables take 2 blocks for its headers, and 3 for each slot.
"$PROGRAM" plan disk.img /client --client-free 39993 2>&1 | grep -q 'they need 1 more block$'
"$PROGRAM" split disk.img /client --client-free 39992 > report
"$PROGRAM" check disk.img > found
grep -q '^Volume 2 (client): .*, 39992 free$' report
grep -q '^volume 1 is sound: .*, 0 free$' found
grep -q '^volume 2 is sound: .*, 39992 free$' found
"$PROGRAM" cat disk.img /office/large | cmp - tree/office/large
"$PROGRAM" cat disk.img /client/large --volume 2 | cmp - tree/client/large
