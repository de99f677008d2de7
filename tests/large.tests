// Collections that span several of the sorter's tiles and batches.

import buckets { Rule, Sorter, must }

fn numbered(count: Int) -> Sorter<Int> {
  var sorter = Sorter<Int>.new("Rest", [below("small", 100)])
  for key in 0..count {
    sorter.apply(:put_item(key, Map.of_pairs([("n", :number(key))])))
  }

  sorter
}

fn below(name: Str, limit: Int, copies: Size = 1) -> Rule {
  Rule { name, bucket: name, tests: List.filled(copies, must("n", :at_most(limit - 1))) }
}

test "a large bucket lists each of its items once, with those that are pinned to it" {
  var sorter = numbered(33_000)
  sorter.apply(:pin(32_999, "small"))
  expect sorter.items_in("small").sorted() == List.filled_by(100, key => key) + [32_999]
  expect sorter.items_in("Rest").sorted() == List.filled_by(32_899, at => 100 + at)
}

test "evidence outlasts edits of the rules while the collection shrinks and grows" {
  var sorter = numbered(2100)
  for key in 0..1200 { sorter.apply(:remove_item(key)) }
  expect sorter.apply(:add_rule(below("long", 1500, copies: 200), :first)).moves.size == 300

  for key in 0..1200 {
    sorter.apply(:put_item(key, Map.of_pairs([("n", :number(key))])))
  }

  expect sorter.apply(:remove_rule("long")).moves.size == 1500

  fresh = numbered(2100)
  for key in 0..2100 { expect sorter.explain(key) == fresh.explain(key) }
}
