#!/bin/sh
# The README's example is example/main.stet, so the tests of that file cover what callers copy.
set -eu

sed -n '/^```stet$/,/^```$/p' README.md | sed '/^```/d; s|^import local/|import |' |
  diff example/main.stet -
