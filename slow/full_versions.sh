#!/bin/sh
# Runs slow/full_versions.py, which takes some minutes and 2 GB of disk. Run it from the project's
# top, after `stet build`.
set -eu
data=$(mktemp -d)
trap 'rm -rf "$data"' EXIT
DATA=$data PROGRAM=tmp/main PORT=${PORT:-18080} PYTHONPATH=test \
  kit/bin/with-database python3 slow/full_versions.py
