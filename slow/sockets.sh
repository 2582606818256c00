#!/bin/sh
# Runs the Python scripts in this folder, which take about five minutes.
set -e
cd "$(dirname "$0")/.."
stet build
cd tmp
for script in ../slow/*.py; do
  PROGRAM="$PWD/main" SKIP_FILE=/dev/stderr PYTHONPATH=../test python3 -B "$script"
done
