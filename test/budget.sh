#!/bin/sh
# With 100,000 states, a million changes of the budget that drop none, and one that drops them all,
# take a few seconds at most. If each change looked at every state, they'd take minutes.
set -eu

folder=$(mktemp -d)
trap 'rm -rf "$folder"' EXIT
stet build bench/budget.stet -o "$folder/budget"

"$folder/budget" >"$folder/printed"
cat "$folder/printed"
read -r filling changing emptying <"$folder/printed"
test $((filling + changing + emptying)) -le 3000
