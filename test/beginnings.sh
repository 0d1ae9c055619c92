#!/bin/sh
# However large its image is, a program that follows the README takes under 20 MB more to list or
# drop 2,000 states beneath it. The small images come first, so that a failure takes little memory.
set -eu

folder=$(mktemp -d)
trap 'rm -rf "$folder"' EXIT
stet build bench/beginnings.stet -o "$folder/beginnings"

for image_size in 0 30000 3000000 60000000; do
  megabytes=$("$folder/beginnings" $image_size)
  echo "$megabytes MB besides an image of $image_size bytes"
  test "$megabytes" -lt 20
done
