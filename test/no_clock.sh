#!/bin/sh
# A program that tries a test has to give the clock, or it doesn't build.
set -eu

mkdir -p tmp

builds() {
  cat > tmp/no_clock.stet <<END
import buckets { Fields, Rule }

pub fn is_met(rule: Rule, fields: Fields) -> Bool {
  require rule.tests.size == 1

  $1
}
END
  stet check tmp/no_clock.stet > /dev/null 2>&1
}

# The first is a function's body with a clock, and the second is the same without it.
needs_clock() {
  builds "$1" || { echo "this doesn't build: $1" >&2; exit 1; }
  if builds "$2"; then echo "this builds with no clock: $2" >&2; exit 1; fi
}

trap 'rm -f tmp/no_clock.stet' EXIT
needs_clock 'rule.tests[0].passes(fields, 1000)' 'rule.tests[0].passes(fields)'
