#!/bin/sh
# Uses an image from a pipeline that's still reading another command's output about it.
set -eu

# These names make each listing and report much longer than a pipe holds.
mkdir -p tree/client
seq 1 4000 | split -a 4 -l 1 - "tree/client/$(printf '%0200d' 0)"
cp -al tree/client tree/office
"$PROGRAM" create whole.img tree --free 6000

# Hands over each folder as it's listed.
cp whole.img disk.img
"$PROGRAM" list disk.img | while read -r path; do
  if [ "$path" = /client/ ]; then timeout 60 "$PROGRAM" split disk.img "$path" > report; fi
done
test "$("$PROGRAM" check disk.img | grep -c ' is sound: ')" = 2

# Once the command has begun to print, another has to get the image all to itself.
frees_image_to_print() {
  "$PROGRAM" "$@" | {
    read -r _
    timeout 60 "$PROGRAM" resume disk.img > /dev/null
    test "$(wc -c)" -gt 1048576
  }
}

cp whole.img disk.img
frees_image_to_print list disk.img
frees_image_to_print plan disk.img /client
frees_image_to_print split disk.img /client

# This split is interrupted at its first write beyond 8 or 16 MiB, as shells count differently.
cp whole.img disk.img
(trap '' XFSZ; ulimit -f 16384; "$PROGRAM" split disk.img /client 2>&1 | grep -q 'volsplit resume')
frees_image_to_print resume disk.img
