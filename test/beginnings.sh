#!/bin/sh
# A program that follows the README never takes 100 MB to list or drop the states of one image.
set -eu

folder=$(mktemp -d)
trap 'rm -rf "$folder"' EXIT
stet build bench/beginnings.stet -o "$folder/beginnings"

megabytes=$("$folder/beginnings")
echo "$megabytes MB"
test "$megabytes" -lt 100
