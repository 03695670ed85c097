#!/bin/sh
# Hands over 50,000 small files, then damages them all, and has check name each one.
set -eu

mkdir -p tree/client
seq 1 50000 | split -a 10 -l 1 - tree/client/
"$PROGRAM" create disk.img tree --free 910 --scatter 1
"$PROGRAM" split disk.img /client > report
"$PROGRAM" list disk.img --volume 2 | awk -F '\t' 'NF == 2 { print $1 }' > paths
test "$(wc -l < paths)" = 50000

# The client's volume has no free blocks, so its files are the last blocks of the image.
truncate -s -$((50000 * 4096)) disk.img
head -c $((50000 * 4096)) /dev/zero | tr '\0' '?' >> disk.img
status=0
"$PROGRAM" check disk.img > found || status=$?
test $status = 1
{
  echo 'volume 1 is sound: blocks 0-909, 0 files in 0 blocks, 0 free'
  echo 'volume 2 is damaged: blocks 910-51819, 50,000 files in 50,000 blocks, 0 free'
  sed 's/^/  contents: /' paths
  sed 's/^/  padding: /' paths
} | cmp - found
