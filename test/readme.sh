#!/bin/sh
# Cuts out a client's volume by the very steps that README.md gives.
set -eu

volsplit() { "$PROGRAM" "$@"; }

# The steps are the paragraph that has the `dd`. They copy from disk.img to acme.img.
steps=$(awk -v RS= '/ dd if=/' "$(dirname "$0")/../README.md")

# A reader puts their own boundary in place of the example's.
hand_over() {
  volsplit split disk.img "$@" > report.txt
  eval "$(echo "$steps" | sed "s/=94/=$(sed -n 's/^Boundary: block //p' report.txt)/")"
}

mkdir -p tree/acme tree/beta tree/office
echo secret > tree/acme/a
echo b > tree/beta/b
echo p > tree/office/p
volsplit create disk.img tree --free 100 --scatter 1

# The second client mustn't get the first one's volume, which comes right after theirs.
hand_over /acme
hand_over /beta
grep -q '^Volume 2 (client): blocks 5-44,' report.txt
if grep -q secret acme.img; then
  echo "the second client's copy has the first client's file" >&2
  exit 1
fi
