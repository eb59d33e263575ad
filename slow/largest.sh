#!/bin/sh
# Runs test/term.py with as many students as a round can take. Start it in an empty folder, with the
# built server's path in PROGRAM and a free port in PORT.
set -e
exec python3 "$(dirname "$0")/../test/term.py" 5000
