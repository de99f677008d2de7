#!/bin/sh
# A program that tries a test has to give the clock, or it doesn't build. So does a claim.
set -eu

mkdir -p tmp
trap 'rm -f tmp/no_clock.stet' EXIT

builds() {
  cat > tmp/no_clock.stet <<END
import buckets { Condition, Fields, Rule, Test, Value }

pub $1 is_met(rule: Rule, test: Test, condition: Condition, fields: Fields, value: Value) -> Bool {
  _ = (rule, test, condition, fields, value)
  $2
}
END
  stet check tmp/no_clock.stet > /dev/null 2>&1
}

# Takes a kind of function, and a call up to where its clock goes.
needs_clock() {
  builds "$1" "$2, 1000)" || { echo "this doesn't build: $2, 1000)" >&2; exit 1; }
  if builds "$1" "$2)"; then echo "this builds with no clock: $2)" >&2; status=1; fi
}

status=0
needs_clock fn 'test.passes(fields'
needs_clock 'spec fn' 'test.is_passed_at(fields'
needs_clock 'spec fn' 'rule.matches_at(fields'
needs_clock 'spec fn' 'condition.is_met_at(value'
exit $status
