#!/bin/sh
# Holds back thousands of 20,000 files, by path, by pattern and as shared, and looks for anything of
# theirs in the client's volume.
set -eu
. "$(dirname "$0")/cut_out.inc"

for folder in $(seq 1 100); do
  mkdir -p tree/client/$folder/drafts
  seq -f "theirs $folder %.0f" 1 160 | split -a 3 -l 1 - tree/client/$folder/
  seq -f "SECRET $folder %.0f" 1 10 | split -a 3 -l 1 - tree/client/$folder/SECRET-path-
  seq -f "SECRET $folder %.0f" 1 10 | split -a 3 -l 1 - tree/client/$folder/SECRET-name-
  seq -f "SECRET $folder %.0f" 1 10 | split -a 3 -l 1 - tree/client/$folder/SECRET-link-
  seq -f "SECRET $folder %.0f" 1 10 | split -a 3 -l 1 - tree/client/$folder/drafts/SECRET-
  mkdir -p tree/office/$folder
  ln tree/client/$folder/SECRET-link-* tree/office/$folder
done

"$PROGRAM" create disk.img tree --free 400 --scatter 1
"$PROGRAM" list disk.img > before
keeps=$(cd tree && printf -- '--keep %s ' client/*/SECRET-path-*)
"$PROGRAM" split disk.img /client $keeps --keep-name '*-name-*' --keep-name drafts --shared keep \
  > report.txt

grep -qx 'Held back: 3100' report.txt
grep '^/client/' before | cut -f 1 | grep -E '/drafts/$|/[0-9]+/SECRET' | sed 's/^/  /' > expected
tail -n 3100 report.txt | cmp - expected

cut_out_client > /dev/null
drop_client
"$PROGRAM" check disk.img
"$PROGRAM" check acme.img
if grep -qE 'SECRET|drafts|office' acme.img || grep -q theirs disk.img; then exit 1; fi
{ "$PROGRAM" list disk.img; "$PROGRAM" list acme.img; } | LC_ALL=C sort -u | cmp - before
