// Times each kind of edit on a large collection, and checks the result against a fresh evaluation.
// Its arguments are the number of items and of rules, which are a million and a hundred by default.

import buckets { Change, Fields, Rule, Sorter, must }
import random { Rng }
import ./timer { report, time_of }

type BadArguments {}

BadArguments is Shown {
  fn text(self) -> Text {
    "the arguments are a number of items, and a number of rules from 2 up"
  }
}

data Misplaced { key: Int }

fn ticket(edit rng: Rng, team_count: Int) -> Fields {
  Map.of_pairs([
    ("team", :number(rng.below(team_count))),
    ("priority", :number(rng.below(10))),
    ("open", :flag(rng.chance(0.9))),
    ("title", :text("Printer {rng.below(1000)} is out of paper")),
    ("views", :number(0)),
  ])
}

// Each team's rule wins about as many items, so the average item fails over half of the rules.
fn team_rule(team: Int) -> Rule {
  Rule {
    name: "team {team}",
    bucket: "Queue {team}",
    tests: [
      must("open", :equals(:flag(true))),
      must("team", :equals(:number(team))),
      must("priority", :at_least(1)),
    ],
  }
}

fn tally(moved: Int, evaluated: Int) -> Text {
  "{moved.with_commas().pad_start(11)} moved{evaluated.with_commas().pad_start(13)} evaluated"
}

fn time_changes(edit sorter: Sorter<Int>, label: Str, count: Int, change: fn(Int) -> Change<Int>) {
  var moved = 0, evaluated = 0
  elapsed = time_of(() => {
    for index in 0..count {
      outcome = sorter.apply(change(index))
      moved += outcome.moves.size
      evaluated += outcome.rules_evaluated
    }
  })

  report(label, elapsed, tally(moved, evaluated))
}

fn time_change(edit sorter: Sorter<Int>, label: Str, change: Change<Int>) {
  time_changes(edit sorter, label, 1, _ => change)
}

fn time_item_edits(edit sorter: Sorter<Int>, edit rng: Rng, team_count: Int) {
  size = sorter.size()
  count = size / 10
  time_changes(
    edit sorter,
    "set an unmentioned field, in a tenth",
    count,
    views => :set_field(rng.below(size), "views", :number(views)),
  )
  time_changes(
    edit sorter,
    "set the team, in a tenth",
    count,
    _ => :set_field(rng.below(size), "team", :number(rng.below(team_count))),
  )
  time_changes(edit sorter, "pin a hundredth", size / 100, _ => :pin(rng.below(size), "Held"))
  time_changes(edit sorter, "remove a tenth", count, key => :remove_item(key))
}

fn time_rule_edits(edit sorter: Sorter<Int>, team_count: Int) {
  middle = team_rule(team_count / 2)
  rare = Rule { name: "rare", bucket: "Rare", tests: [must("title", :contains(" 777 "))] }
  time_change(edit sorter, "add a rare rule at the top", :add_rule(rare, :first))
  time_change(edit sorter, "move it to the bottom", :move_rule("rare", :last))
  time_change(edit sorter, "remove it", :remove_rule("rare"))
  time_change(edit sorter, "swap the top two rules", :move_rule("team 1", :first))
  time_change(edit sorter, "drop a test of the middle rule", :replace_rule(Rule {
    ..middle,
    tests: middle.tests[..2],
  }))

  time_change(edit sorter, "remove the middle rule", :remove_rule(middle.name))
  time_change(
    edit sorter,
    "add a catch-all at the top",
    :add_rule(Rule { name: "all", bucket: "All", tests: [] }, :first),
  )
  time_change(edit sorter, "remove it", :remove_rule("all"))

  rules = copy sorter.rules()
  time_change(edit sorter, "remove every rule", :set_rules([]))
  time_change(edit sorter, "set them all again", :set_rules(rules))
}

fn time_closing(edit sorter: Sorter<Int>) {
  time_change(edit sorter, "close a bucket of one rule", :close_bucket("Queue 0"))

  var rules = copy sorter.rules()
  rules.insert(0, team_rule(0))
  for position in 0..rules.size by 2 { rules[position].bucket = "Shared" }
  time_change(edit sorter, "give every other rule one bucket", :set_rules(rules))
  time_change(edit sorter, "close it", :close_bucket("Shared"))
}

// The plain way to sort, which every edit of a rule would otherwise have to repeat. Returns how
// many rules it evaluated.
fn check_against_fresh_sort(sorter: Sorter<Int>, item_count: Int) -> Int {
  rules = sorter.rules()
  var evaluated = 0
  for key in 0..item_count {
    fields = sorter.fields_of(key) else continue
    if sorter.bucket_of(key) == "Held" { continue }
    winner = rules.first_where(rule => {
      evaluated += 1
      rule.tests.all(test => test.passes(fields, sorter.clock()))
    })

    if sorter.bucket_of(key) != (winner?.bucket else "Unsorted") { fail Misplaced { key } }
  }

  evaluated
}

fn main() {
  (item_count, rule_count) = match Env.args() {
    [] => (1_000_000, 100)
    [items, rules] =>
      (items.to_int() else fail BadArguments {}, rules.to_int() else fail BadArguments {})
    else => fail BadArguments {}
  }

  if item_count < 0 or rule_count < 2 { fail BadArguments {} }

  var rng = random.new(1)
  var sorter = Sorter<Int>.new("Unsorted", List.filled_by(rule_count, team => team_rule(team)))
  time_changes(
    edit sorter,
    "add the items",
    item_count,
    key => :put_item(key, ticket(edit rng, rule_count)),
  )
  time_item_edits(edit sorter, edit rng, rule_count)
  time_rule_edits(edit sorter, rule_count)
  time_closing(edit sorter)

  var evaluated = 0
  checking = time_of(() => { evaluated = check_against_fresh_sort(sorter, item_count) })
  report("check by a fresh evaluation", checking, tally(0, evaluated))
}
