#!/bin/sh
# With a window, a million runs keep few steps recorded. They take about as much memory as their
# first 100,000 do, and about ten times as long.
set -eu

folder=$(mktemp -d)
trap 'rm -rf "$folder"' EXIT
stet build bench/endless.stet -o "$folder/endless"

for workload in new-steps photos; do
  "$folder/endless" $workload >"$folder/printed"
  cat "$folder/printed"
  {
    read -r _ early_memory early_time
    read -r most_steps memory time
  } <"$folder/printed"

  test "$most_steps" -le 13200
  test "$memory" -le $((early_memory + 512))

  # A shared machine's speed can vary threefold. If a run's time grew with those before it, the
  # ratio would be near 100.
  test "$time" -le $((early_time * 40))
done
