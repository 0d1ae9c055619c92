#!/bin/sh
# A sweep whose shared step's cost keeps changing takes a few seconds at most.
set -eu

folder=$(mktemp -d)
trap 'rm -rf "$folder"' EXIT
stet build bench/costs.stet -o "$folder/costs"
timeout 5 "$folder/costs"
