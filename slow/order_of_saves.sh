#!/bin/sh
# Runs slow/order_of_saves.py, which takes over a minute, and needs a machine that isn't overloaded.
# Run it from the project's top, after `stet build`.
set -eu
data=$(mktemp -d)
trap 'rm -rf "$data"' EXIT
DATA=$data PROGRAM=tmp/main PORT=${PORT:-18080} PYTHONPATH=test \
  kit/bin/with-database python3 slow/order_of_saves.py
