#!/bin/sh
# Steps a 256 MiB grid in one tile, in many, and in bands with tight limits, with roomy ones, and on
# one core.
set -e
set -u

size='--width 8192 --height 8192'

# Takes a name, a pattern that every pass's line has to match, and the options of the run. Leaves the
# checksum of the stepped cells in a file with that name.
step() {
  name=$1
  method=$2
  shift 2
  mkdir grid
  "$PROGRAM" generate $size > grid/cells
  "$PROGRAM" init grid $size
  "$PROGRAM" run grid "$@" > printed
  grep -q -- "$method" printed
  [ "$(grep -c '^steps ' printed)" = "$(grep -c -- "$method" printed)" ]
  cksum < grid/cells > "$name"
  rm -r grid
}

# These steps are too many for one pass in bands.
step deep_tile ': 1 tile of 8192 x 8192,' --to 2100 --memory 1G --scratch 1G
step deep_bands ' bands of ' --to 2100 --memory 1G --scratch 1G --max-steps-per-pass 1050
cmp deep_tile deep_bands

step tiles ' tiles of ' --to 50 --memory 3M --scratch 16M
step bands_tight ' bands of ' --to 50 --memory 8M --scratch 2M
step bands_roomy ' bands of ' --to 50 --memory 512M --scratch 512M
export STET_CORES=1
step bands_alone ' bands of ' --to 50 --memory 16M --scratch 16M
for result in bands_*; do cmp tiles "$result"; done
