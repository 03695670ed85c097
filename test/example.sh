#!/bin/sh
# Runs README.md's examples in order. Its indented blocks are commands, and its fenced blocks are
# all that they print. The program is already built, so that line is left out.
set -eu
. "$(dirname "$0")/cut_out.inc"

awk '
  /^```/ { is_output = !is_output; next }
  is_output { print > "shown"; next }
  /^    / && !/stet build/ { print > "commands" }
' "$readme"

. ./commands > printed
diff shown printed
