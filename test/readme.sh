#!/bin/sh
# Cuts out a client's volume by the very steps that README.md gives.
set -eu
. "$(dirname "$0")/cut_out.inc"

hand_over() {
  volsplit split disk.img "$@" > report.txt
  cut_out_client
}

mkdir -p tree/acme tree/beta tree/office
echo secret > tree/acme/a
echo b > tree/beta/b
echo p > tree/office/p
volsplit create disk.img tree --free 100 --scatter 1

# The second client mustn't get the first one's volume, which comes right after theirs.
hand_over /acme
hand_over /beta
grep -q '^Volume 2 (client): blocks 5-44,' report.txt
if grep -q secret acme.img; then
  echo "the second client's copy has the first client's file" >&2
  exit 1
fi

# Wherever the client's volume lies, the copy is just its blocks, and check finds just one volume.
volsplit create one.img tree --free 100 --scatter 2
for number in 1 2 3; do
  cat one.img one.img one.img > disk.img
  for folder in /acme /beta; do
    hand_over $folder --volume $number --moves --client-free 10
    range=$(awk -F '[ ,]' '/^Volume .*client/ { print $5 }' report.txt)
    head -c $(((${range#*-} + 1) * 4096)) disk.img | tail -c +$((${range%-*} * 4096 + 1)) > expected
    cmp expected acme.img
    test "$(volsplit check acme.img | wc -l)" = 1
    test "$(volsplit list acme.img | head -n 1)" = $folder/
  done
done
