#!/bin/sh
# Runs the scripts that are named, or else all of slow/*.py, each on a new database. They take too
# long for the gate. Run it from the project's top, after `stet build`:
#
#     slow/run.sh slow/largest_copy.py
set -eu
[ $# -gt 0 ] || set -- slow/*.py
data=$(mktemp -d)
trap 'rm -rf "$data"' EXIT
for script; do
  echo "$script"
  DATA=$(mktemp -d -p "$data") PROGRAM=tmp/main PORT=${PORT:-18080} PYTHONPATH=test \
    kit/bin/with-database python3 "$script"
done
