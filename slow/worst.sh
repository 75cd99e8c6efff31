#!/bin/sh
# Runs test/largest.py with the longest ids and tables, which takes 9 to 11 minutes and 5 GB.
# Run it in an empty folder, with the built program's path in PROGRAM and a free port in PORT.
set -e
exec "$(dirname "$0")/../test/largest.py" --worst
