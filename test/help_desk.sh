#!/bin/sh
# Runs the help desk at full size, on several cores, which the other tests don't use. The answers are
# those that the package gave before it was tuned. The digest also covers the order of moves and of
# keys, which callers aren't promised. `Sieve.moving` sorts the moves to keep it.
set -eu

stet build bench/help_desk.stet -o tmp/help_desk

expect() {
  answer=$(tmp/help_desk "$1")
  if [ "$answer" != "$2" ]; then
    echo "expected \"$2\", but got \"$answer\"" >&2
    exit 1
  fi
}

expect 30000 "10024 of 30000 matched no rule, and the digest is 7917fefda5fc0734"
expect 1000000 "335877 of 1000000 matched no rule, and the digest is 6aad2b8716dd7378"
