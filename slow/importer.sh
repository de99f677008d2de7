#!/bin/sh
# Releases programs that import the package, in a project of their own, as a user would. That proves
# the package's claims again, with no cache and without proofs/found/, so it takes minutes. Run it
# from the top of the project.
set -eu

package=$PWD
work=$(mktemp -d)
trap 'rm -rf "$work"' EXIT
export STET_CACHE="$work/cache"

stet new "$work/importer" tool empty > /dev/null
cd "$work/importer"
stet add "$package" local/buckets

# README.md's example.
sed -n '/^```stet$/,/^```$/{/^```/!p;}' "$package/README.md" > src/main.stet
stet release
[ "$(stet run)" = "$(printf '0\nmemo would go to Large\nWork\n240')" ]

# A program that calls every function, with keys of other types, and relies on the claims.
cat > src/main.stet <<'END'
import local/buckets { Rule, Sorter, must, must_not }

data TicketId { desk: Text, number: u32 }

fn is_held<K: Key + Copy + Owned>(key: K) -> Bool {
  claim if succeeds { result }

  rule = Rule { name: "a", bucket: "A", tests: [must("a", :exists), must_not("b", :age_at_most(9))] }
  var sorter = Sorter<K>.new("Inbox", [rule])
  sorter.apply(:put_item(key, Map()))
  _ = sorter.preview(:remove_rule("a"))
  _ = (sorter.fields_of(key), sorter.pin_of(key), sorter.explain(key)?.mentions("a"))
  _ = (sorter.counts(), sorter.all_keys(), sorter.size(), sorter.rules(), sorter.fallback())
  sorter.apply(:pin(key, "Held"))
  sorter.apply(:set_clock(sorter.wake_time() else sorter.clock()))
  _ = sorter.preview(:close_bucket("A"))
  sorter.apply(:close_bucket("A"))
  sorter.bucket_of(key) == "Held" and sorter.items_in("Held").has(key)
}

fn main() {
  (bytes, missing): (List<u8>, Int?) = ([0, 255], none)
  Console.print("{is_held(TicketId { desk: "it", number: 1 })} {is_held(bytes)} {is_held(missing)}")
}
END
stet release
[ "$(stet run)" = "true true true" ]
