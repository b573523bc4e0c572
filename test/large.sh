#!/bin/sh
# Steps a 256 MiB grid in tiles, and in bands with tight limits, with roomy ones, and on one core.
set -e
set -u

size='--width 8192 --height 8192'

# Leaves the checksum of the stepped cells in a file with this name, which starts with the method.
step_with_limits() {
  name=$1
  mkdir grid
  "$PROGRAM" generate $size > grid/cells
  "$PROGRAM" init grid $size
  "$PROGRAM" run grid --to 50 --memory "$2" --scratch "$3" > printed
  grep -q " ${name%%_*} of " printed
  cksum < grid/cells > "$name"
  rm -r grid
}

step_with_limits tiles 3M 16M
step_with_limits bands_tight 8M 2M
step_with_limits bands_roomy 512M 512M
export STET_CORES=1
step_with_limits bands_alone 16M 16M
for result in bands_*; do cmp tiles "$result"; done
