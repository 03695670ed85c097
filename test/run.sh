#!/bin/sh
# Runs the built program, $PROGRAM, on real files. It starts in an empty folder.
set -eu

mkdir -p tree/clients/acme tree/office
seq 1 50000 > tree/clients/acme/orders
seq 2 60000 > tree/office/payroll
seq 3 3000 > tree/office/logo
ln tree/office/logo tree/clients/acme/logo

"$PROGRAM" create disk.img tree --free 8 --scatter 1
test "$("$PROGRAM" list disk.img | wc -l)" = 7
"$PROGRAM" cat disk.img /office/payroll | cmp - tree/office/payroll
"$PROGRAM" check disk.img
