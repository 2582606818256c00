#!/bin/sh
# Runs slow/receivers.py, which takes about three minutes.
set -e
cd "$(dirname "$0")/.."
stet build
project="$PWD"
cd tmp
PROGRAM="$PWD/main" SKIP_FILE=/dev/stderr PYTHONPATH="$project/test" python3 -B "$project/slow/receivers.py"
