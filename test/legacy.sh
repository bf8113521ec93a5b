#!/bin/sh
# Runs the examples in the older Python module's own docstrings.
set -e
python3 -B -m doctest "$(dirname "$0")/../legacy/quarry_grades.py"
