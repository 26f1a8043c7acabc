#!/bin/sh
# Splits the largest design with the largest panel, which takes a few minutes. Run it in an empty
# folder, with PROGRAM and PORT set.
set -e
exec "$(dirname "$0")/../test/largest_split.py" 5000
