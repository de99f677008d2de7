// Compares a large sorter with the model, through random edits. Tests run on one core, so this is
// a program, which test/cores.sh runs on several.

import buckets { Change, Move, Rule, Sorter, must }
import parallel
import random
import ./support/generate { Scale, bucket_names, some_change, some_fields }
import ./support/model { Model, passes }

// There are enough items for each of the package's parallel loops to have several passes.
const large = Scale {
  keys: 70_000,
  edits: 30,
  extra_fields: 2,
  extra_tests: 30,
  has_long_texts: true,
}

const reader_count = 4

type Problem = mismatch(Text) | bad_arguments

Problem is Shown {
  fn text(self) -> Text {
    match self {
      :mismatch(what) => "the model disagrees about {what}"
      :bad_arguments => "the only argument is a seed"
    }
  }
}

fn check(holds: Bool, what: Str) fails Problem {
  if not holds { fail :mismatch(what) }
}

fn model_buckets(model: Model) -> List<Text?> {
  List.filled_by(large.keys, key => model.bucket_of(key))
}

fn has_true_evidence(sorter: Sorter<Int>, model: Model, key: Int) -> Bool {
  known = sorter.explain(key) else return not model.items.has(key)
  (tried, winner) = model.evaluate(key)
  known.rejections.size == tried.size - Int(winner is not none)
    and every position, rejection in known.rejections {
      tried[position].tests.has(rejection.failed)
        and not passes(rejection.failed, model.items[key], model.clock)
    }
}

fn check_state(sorter: Sorter<Int>, model: Model, expected: [Text?]) fails Problem {
  for key in 0..large.keys {
    check(sorter.bucket_of(key) == expected[key], "the bucket of {key}")
    check(has_true_evidence(sorter, model, key), "the evidence for {key}")
  }

  for bucket in bucket_names + ["Aside"] {
    keys = List.filled_by(large.keys, key => key).filter(key => expected[key] == bucket)
    check(sorter.items_in(bucket).sorted() == keys, "the items in {bucket}")
    check((sorter.counts().get(bucket) else 0) == keys.size, "the count of {bucket}")
  }
}

// Returns how many items moved.
fn edit_both(
  edit sorter: Sorter<Int>,
  edit model: Model,
  edit buckets: List<Text?>,
  change: Change<Int>,
) -> Int {
  model = model.after(change) catch _ { return 0 }
  before = replace(edit buckets, model_buckets(model))
  moves = List
    .filled_by(large.keys, key => Move { key, from: before[key], to: buckets[key] })
    .filter(move => move.from != move.to)

  // Several threads may read one sorter at the same time.
  previews = parallel.filled_by(reader_count, _ => sorter.preview(change))
  outcome = sorter.apply(change)
  check(outcome.moves.sorted_by(move => move.key) == moves, "the moves")
  check(previews.all(preview => preview == outcome), "a preview")
  check_state(sorter, model, buckets)
  moves.size
}

fn run_edits(seed: u64, scale: Scale, rules: List<Rule>) {
  var rng = random.new(seed)
  var sorter = Sorter<Int>.new("Rest", rules), model = Model { fallback: "Rest", rules }
  for key in 0..scale.keys {
    model.items[key] = some_fields(edit rng, scale)
    sorter.apply(:put_item(key, model.items[key]))
    if rng.chance(0.01) {
      model.pins[key] = "Aside"
      sorter.apply(:pin(key, "Aside"))
    }
  }

  var buckets = model_buckets(model), most_moved = 0
  for _ in 0..scale.edits {
    change = some_change(edit rng, scale, model.rules)
    moved = edit_both(edit sorter, edit model, edit buckets, change)

    // Under rules about ages, it's the clock that has to use the other cores.
    if not scale.has_ages or change is :set_clock(_) { most_moved = max(most_moved, moved) }
  }

  if most_moved < 1000 { panic("some edit moves enough items to use the other cores") }
}

fn main() {
  [given] = Env.args() else fail Problem.bad_arguments
  seed = given.to_u64() else fail Problem.bad_arguments
  run_edits(seed, large, [])
  old_rule = Rule { name: "old", bucket: "Red", tests: [must("a", :age_at_least(3))] }
  run_edits(seed, Scale { keys: large.keys, edits: 40, has_ages: true }, [old_rule])
}
