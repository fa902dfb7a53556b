#!/bin/sh
# Runs the largest building through the built server, and checks its sums across a restart.
cd "$(dirname "$0")" || exit
exec python3 largest.py "$PROGRAM"
