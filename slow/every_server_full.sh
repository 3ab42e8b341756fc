#!/bin/sh
# test/largest.py, with every server holding as many folders as it may. It takes 13 minutes.
# Run it in an empty folder, with the built server in PROGRAM and a free port in PORT.
set -e
SHARED_FOLDERS=100 exec "$(dirname "$0")/../test/largest.py"
