#!/bin/sh
# Runs test/largest.py with enough of the largest trips to fill a batch of the monthly totals.
cd "$(dirname "$0")/.." || exit 1
LARGE_TRIPS=101 exec stet test --scripts --only largest.py --script-env LARGE_TRIPS
