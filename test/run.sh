#!/bin/sh
# Runs the built program, $PROGRAM, on real files. It starts in an empty folder.
set -eu
. "$(dirname "$0")/cut_out.inc"

mkdir -p tree/clients/acme tree/office
seq 1 50000 > tree/clients/acme/orders
seq 2 60000 > tree/office/payroll
seq 3 3000 > tree/office/logo
ln tree/office/logo tree/clients/acme/logo

"$PROGRAM" create disk.img tree --free 8 --scatter 1
test "$("$PROGRAM" list disk.img | wc -l)" = 7
"$PROGRAM" cat disk.img /office/payroll | cmp - tree/office/payroll
"$PROGRAM" check disk.img

# Each half has to work with the other one gone.
"$PROGRAM" plan disk.img /clients/acme > report.txt
"$PROGRAM" split disk.img /clients/acme > printed
cmp report.txt printed
cut_out_client > /dev/null
drop_client
"$PROGRAM" check disk.img
"$PROGRAM" check acme.img
for name in logo payroll; do "$PROGRAM" cat disk.img /office/$name | cmp - tree/office/$name; done
for name in logo orders; do
  "$PROGRAM" cat acme.img /clients/acme/$name | cmp - tree/clients/acme/$name
done
