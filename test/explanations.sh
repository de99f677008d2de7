#!/bin/sh
# Explains a million mails. The program checks its own answers and times.
set -eu

stet build bench/explanations.stet -o tmp/explanations
tmp/explanations
