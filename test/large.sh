#!/bin/sh
# Steps a 256 MiB grid in 8 MiB of memory, and again as one tile, which needs no borders. Both use
# several cores.
set -e
set -u

size='--width 8192 --height 8192'

# Leaves the checksum of the stepped cells in a file with this name.
step_with_limits() {
  name=$1
  mkdir grid
  "$PROGRAM" generate $size > grid/cells
  "$PROGRAM" init grid $size
  "$PROGRAM" run grid --to 50 --memory "$2" --scratch "$3"
  cksum < grid/cells > "$name"
  rm -r grid
}

step_with_limits tiled 8M 16M
step_with_limits whole 512M 512M
cmp tiled whole
