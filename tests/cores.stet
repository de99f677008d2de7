// Compares a large sorter with the model, through random edits. Tests run on one core, so this is
// a program, which test/cores.sh runs on several.

import buckets { Rule, must }
import ./support/comparison { run_edits }
import ./support/generate { Scale }

// There are enough items for each of the package's parallel loops to have several passes. A
// thorough comparison of so many would take over a minute.
const large = Scale {
  keys: 70_000,
  edits: 30,
  starts_with_pins: true,
  readers: 4,
  is_thorough: false,
}

type BadArguments {}

BadArguments is Shown {
  fn text(self) -> Text { "the only argument is a seed" }
}

fn main() {
  [given] = Env.args() else fail BadArguments {}
  seed = given.to_u64() else fail BadArguments {}

  texts = run_edits(seed, Scale { ..large, extra_fields: 2, extra_tests: 30, has_long_texts: true })
  if texts.by_any_change < 1000 { panic("some edit moves enough items to use the other cores") }

  old_rule = Rule { name: "old", bucket: "Red", tests: [must("a", :age_at_least(3))] }
  ages = run_edits(seed, Scale { ..large, edits: 40, has_ages: true }, [old_rule])
  if ages.by_the_clock < 1000 { panic("some step moves enough items to use the other cores") }
}
