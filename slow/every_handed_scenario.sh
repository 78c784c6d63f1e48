#!/bin/sh
# Run this in an empty folder, with the built program's path in PROGRAM.
exec python3 "$(dirname "$0")/../test/handed_in_python.py" --all
