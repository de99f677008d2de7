// A support desk whose tickets stay in the right queues while its staff edit both the tickets and
// the rules, and while time passes.

import buckets { Change, Fields, Outcome, Rule, Sorter, must, must_not }

// The desk's clock counts minutes.
fn ticket(title: Str, priority: Int, take tags: List<Text>, opened: Int) -> Fields {
  Map.of_pairs([
    ("title", :text(title)),
    ("priority", :number(priority)),
    ("tags", :tags(tags)),
    ("opened", :number(opened)),
  ])
}

fn new_desk() -> Sorter<Int> {
  var desk = Sorter<Int>.new("Triage", [
    Rule {
      name: "urgent",
      bucket: "On call",
      tests: [must("priority", :at_least(8)), must_not("owner", :exists)],
    },
    Rule { name: "billing", bucket: "Accounts", tests: [must("tags", :has_tag("billing"))] },
  ])

  desk.apply(:set_clock(30))
  desk.apply(:put_item(1, ticket("The site is down", 9, ["web"], opened: 0)))
  desk.apply(:put_item(2, ticket("A refund is late", 3, ["billing"], opened: 10)))
  desk.apply(:put_item(3, ticket("Charged twice, need a refund", 8, ["billing"], opened: 20)))
  desk.apply(:put_item(4, ticket("How do refunds work?", 1, [], opened: 30)))
  desk
}

fn print_outcome(what: Str, outcome: Outcome<Int>) {
  Console.print("{what} ({outcome.rules_evaluated.with_noun("evaluation", "evaluations")})")
  for move in outcome.moves {
    Console.print("  #{move.key}: {move.from else "new"} -> {move.to else "removed"}")
  }
}

fn print_explanation(desk: Sorter<Int>, key: Int) {
  explanation = desk.explain(key) else return
  reason = match explanation.reason {
    :pinned => "it's pinned"
    :won_by(rule) => "it matches \"{rule.name}\""
    :fallback => "no rule matches it"
  }

  Console.print("#{key} is in {explanation.bucket}, as {reason}")
  for rejection in explanation.rejections {
    Console.print("  \"{rejection.rule}\" turned it down for its {rejection.failed.field}")
  }
}

fn main() {
  var desk = new_desk()
  print_outcome("Retitle #1", desk.apply(:set_field(1, "title", :text("Outage"))))
  print_outcome("Give #3 an owner", desk.apply(:set_field(3, "owner", :text("Ann"))))
  print_explanation(desk, 3)

  refunds = Rule { name: "refunds", bucket: "Refunds", tests: [must("title", :contains("refund"))] }
  add_refunds: Change<Int> = :add_rule(refunds, :before("billing"))
  print_outcome("Preview a rule for refunds", desk.preview(add_refunds))

  // The preview shows that the rule would take a ticket that Ann is working on.
  print_outcome("Pin #3", desk.apply(:pin(3, "Accounts")))
  print_outcome("Add the rule", desk.apply(add_refunds))
  print_outcome("Move it to the end", desk.apply(:move_rule("refunds", :last)))

  late = Rule { name: "late", bucket: "Late", tests: [must("opened", :age_at_least(240))] }
  print_outcome(
    "Add a rule for tickets four hours old",
    desk.apply(:add_rule(late, :after("urgent"))),
  )

  // A real desk would sleep until each wake time, or until the next edit.
  while desk.wake_time() is some(time) {
    print_outcome("Wake at minute {time}", desk.apply(:set_clock(time)))
  }

  for bucket, _ in desk.counts() { Console.print("{bucket}: {desk.items_in(bucket).sorted()}") }
}
