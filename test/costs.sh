#!/bin/sh
# Runs whose costs keep changing take a small multiple of the time that they do with steady costs.
# If each change went to every state beneath it, they'd take hundreds of times as long.
set -eu

folder=$(mktemp -d)
trap 'rm -rf "$folder"' EXIT
stet build bench/costs.stet -o "$folder/costs"

for workload in sweep no-drops pinned small-groups long-way; do
  limit=60
  if [ $workload = sweep ]; then limit=5; fi
  timeout $limit "$folder/costs" $workload >"$folder/printed"
  while read -r steady changing; do
    echo "$workload: $steady ms with steady costs, and $changing ms with changing ones"
    test "$changing" -le $((steady * 5 + 200))
  done <"$folder/printed"
done
