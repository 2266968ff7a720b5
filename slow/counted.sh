#!/bin/sh
# Runs test/largest.py with a head count for every area of the largest plan. It takes about three
# minutes, so the gate leaves it out. Run `stet build` first.
set -e
top=$(cd "$(dirname "$0")/.." && pwd)
folder=$(mktemp -d)
trap 'rm -rf "$folder"' EXIT
cd "$folder"
PROGRAM="$top/tmp/main" PORT="${PORT:-7390}" "$top/test/largest.py" 32
