#!/bin/sh
# Uses an image from a pipeline that's still reading another command's output about it.
set -eu

# These names make each listing and report much longer than a pipe holds.
mkdir -p tree/client
seq 1 4000 | split -a 4 -l 1 - "tree/client/$(printf '%0200d' 0)"
cp -al tree/client tree/office
"$PROGRAM" create whole.img tree --free 6000

# Hands over each folder as it's listed.
cp whole.img disk.img
"$PROGRAM" list disk.img | while read -r path; do
  if [ "$path" = /client/ ]; then timeout 60 "$PROGRAM" split disk.img "$path" > report; fi
done
test "$("$PROGRAM" check disk.img | wc -l)" = 2
