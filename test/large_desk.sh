#!/bin/sh
# Steps the clock of a desk of a million tickets. The program checks its own answers and times.
set -eu

stet build bench/large_desk.stet -o tmp/large_desk
tmp/large_desk
