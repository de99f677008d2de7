#!/bin/sh
# Adds 5,000 keyword rules. The program checks its own answers and times.
set -eu

stet build bench/keywords.stet -o tmp/keywords
tmp/keywords
