#!/bin/sh
# Runs the loads that are easily made slow. The program checks its own answers and times.
set -eu

stet build bench/long_waits.stet -o tmp/long_waits
tmp/long_waits
