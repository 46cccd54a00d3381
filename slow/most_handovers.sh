#!/bin/sh
# The largest project with all 200 handovers, which takes some minutes. Run it in an empty folder,
# with the built server's path in PROGRAM.
set -e
export PORT="${PORT:-8080}"
URL="http://127.0.0.1:$PORT" exec "$(dirname "$0")/../test/largest.py" 200
