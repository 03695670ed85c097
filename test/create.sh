#!/bin/sh
# Uses an image all the while that create is making it, and kills a create partway.
set -eu

mkdir -p tree/acme tree/office images
seq 5000 > tree/acme/a
seq 6000 > tree/office/p

(umask 027; "$PROGRAM" create images/big.img tree --free 50000 || touch failed) &
until "$PROGRAM" split images/big.img /acme > report 2> message; do
  test "$(cat message)" = 'volsplit: images/big.img: no such file or folder'
  test ! -e failed
done
wait
test ! -e failed
test "$("$PROGRAM" check images/big.img | grep -c ' is sound: ')" = 2
test "$(ls -l images/big.img | cut -c 1-10)" = -rw-r-----
rm images/big.img

# On a fast disk this create may be over before the kill. Either way, nothing else is left.
"$PROGRAM" create images/big.img tree --free 50000 &
for _ in $(seq 1 5000); do
  if [ -n "$(ls -A images)" ]; then break; fi
done
kill -9 $! 2> /dev/null || true
wait $! || true
test -e images/big.img || "$PROGRAM" create images/big.img tree --free 10
"$PROGRAM" check images/big.img
test "$(ls -A images)" = big.img
