#!/bin/sh
# Runs test/largest_plain.stet with 64 taps in every rhythm, which can take over a minute.
set -e
cd "$(dirname "$0")/.."
stet build
PROGRAM="$PWD/tmp/main" PORT="${PORT:-19000}" TAP_COUNT=64 stet run test/largest_plain.stet
