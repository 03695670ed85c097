# The scripts that cut out a client's volume read this file, so they all use README.md's very steps.

readme=$(dirname "$0")/../README.md

volsplit() { "$PROGRAM" "$@"; }

# Copies the client's blocks that report.txt names from disk.img to acme.img. The steps are the
# paragraph that has the `dd`.
cut_out_client() { eval "$(awk -v RS= '/ dd if=/' "$readme")"; }

# Leaves just the first volume in disk.img, if that's the one that was split.
drop_client() { truncate -s $(($(sed -n 's/^Boundary: block //p' report.txt) * 4096)) disk.img; }
