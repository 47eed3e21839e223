#!/bin/sh
# Plays the largest mornings to their ends. Run it in an empty folder, with PROGRAM, PORT and URL set.
set -e
exec "$(dirname "$0")/../test/largest.py" --to-the-end
