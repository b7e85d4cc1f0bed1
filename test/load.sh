#!/bin/sh
# Runs the load in bench/load.stet at full size. The expected line is what the package printed
# before it was tuned.
set -eu
folder=$(mktemp -d)
trap 'rm -rf "$folder"' EXIT
stet build bench/load.stet -o "$folder/load"
printed=$("$folder/load")
echo "$printed"
test "$printed" = "checksum 9de9f66ecc61243f, with 1020 faults"
