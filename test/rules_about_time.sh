#!/bin/sh
# Edits 2,000 rules about time. The program checks its own answers and times.
set -eu

stet build bench/rules_about_time.stet -o tmp/rules_about_time
tmp/rules_about_time
