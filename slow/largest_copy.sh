#!/bin/sh
# Runs test/largest.py and also copies its version of a million calls, which together take over a
# minute. Run it from the project's top, after `stet build`.
set -eu
data=$(mktemp -d)
trap 'rm -rf "$data"' EXIT
DATA=$data PROGRAM=tmp/main PORT=${PORT:-18080} kit/bin/with-database python3 test/largest.py --copy
