#!/bin/sh
# The largest design with the largest panel, which takes several minutes. Run it in an empty folder,
# with PROGRAM and PORT set.
set -e
exec "$(dirname "$0")/../test/largest_study.py" 5000
