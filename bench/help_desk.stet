// Times a busy help desk: it loads the tickets, edits as many, and now and then edits the rules or
// looks at the queues. Its argument is the number of tickets, which is a million by default.
//
// It ends with a digest of every answer, so that two builds can be compared.

import buckets { Change, Fields, Outcome, Place, Rule, Sorter, Test, Value, must, must_not }
import random { Rng }
import ./timer { time_of }

const rule_count = 200
const queue_count = 50
const rule_edit_count = 40
const look_count = 1000
const statuses: List<Text> = ["new", "open", "pending", "on hold", "solved"]
const channels: List<Text> = ["email", "chat", "phone", "web", "api"]

type BadArguments {}

BadArguments is Shown {
  fn text(self) -> Text { "the argument is a number of tickets, from 1 up" }
}

// Makes up tickets, rules and edits. Subjects and bodies are cut from one long text of the words.
type Source { rng: Rng, words: List<Text>, prose: Text, tickets_made: Int = 0, rules_made: Int = 0 }

fn Source.new() -> Source {
  var rng = random.new(1), words = List<Text>(), prose = ""
  for _ in 0..2000 {
    var word = ""
    for _ in 0..rng.between(4, 9) { word.push("eeeaaoottiinnsshrrdlcumwfgypb"[rng.below(29)]) }
    words.push(word)
  }

  while prose.size < 200_000 { prose.add("{words[rng.below(words.size)]} ") }
  Source { rng, words, prose }
}

fn Source.pick(edit self, texts: [Text]) -> Text { texts[@rng.below(texts.size)] }

fn Source.word(edit self) -> Text { @words[@rng.below(@words.size)] }

fn Source.passage(edit self, size: Int) -> Value {
  start = @rng.below(@prose.size - 2 * size)
  :text(@prose[start..start + size - size / 5 + @rng.below(2 * size / 5)])
}

fn Source.status(edit self) -> Value { :text(@pick(statuses)) }

fn Source.product(edit self) -> Value { :text("product {@rng.below(40)}") }

fn Source.owner(edit self) -> Value { :text("agent {@rng.below(30)}") }

fn Source.tag(edit self) -> Text { "tag {@rng.below(60)}" }

fn Source.domain(edit self) -> Text { "@firm{@rng.below(100)}.example" }

fn Source.queue(edit self) -> Text { "Queue {@rng.below(queue_count)}" }

fn Source.ticket(edit self) -> Fields {
  var fields: Fields = Map.of_pairs([
    ("status", @status()),
    ("channel", :text(@pick(channels))),
    ("product", @product()),
    ("sender", :text("user{@rng.below(100_000)}{@domain()}")),
    ("subject", @passage(40)),
    ("body", @passage(250)),
    ("tags", :tags(List.filled_by(@rng.below(4), _ => @tag()))),
    ("is_vip", :flag(@rng.chance(0.2))),
    ("priority", :number(@rng.below(5))),
    ("spend", :number(@rng.below(100_000))),
    ("views", :number(0)),
  ])

  if @rng.chance(0.6) { fields["owner"] = @owner() }
  fields
}

// A test that about one ticket in fifty passes.
fn Source.narrow_test(edit self) -> Test {
  match @rng.below(6) {
    0 => must("product", :equals(@product()))
    1 => must("owner", :equals(@owner()))
    2 => must("tags", :has_tag(@tag()))
    3 => must("sender", :ends_with(@domain()))
    4 => must("subject", :contains(@word()))
    else => must("body", :contains(@word()))
  }
}

fn Source.broad_test(edit self) -> Test {
  match @rng.below(7) {
    0 => must("channel", :equals(:text(@pick(channels))))
    1 => must_not("channel", :equals(:text(@pick(channels))))
    2 => must("priority", :at_least(1 + @rng.below(4)))
    3 => must("spend", :at_most(@rng.below(100_000)))
    4 => must("is_vip", :equals(:flag(@rng.chance(0.5))))
    5 => must_not("owner", :exists)
    else => must("sender", :starts_with("user{1 + @rng.below(9)}"))
  }
}

fn Source.rule(edit self, take name: Text, take bucket: Text) -> Rule {
  var tests: List<Test> = [@narrow_test()]
  wants_open = @rng.chance(0.85)
  for _ in 0..@rng.below(3) + Int(not wants_open) { tests.push(@broad_test()) }
  @rng.shuffle(edit tests)
  if wants_open {
    tests.insert(0, must("status", :one_of(statuses[..4].map(each => :text(each)))))
  }

  Rule { name, bucket, tests }
}

fn Source.new_rule(edit self) -> Rule {
  @rules_made += 1
  @rule("rule {@rules_made}", "Queue {@rules_made % queue_count}")
}

fn Source.rule_edit(edit self, rules: [Rule], turn: Int) -> Change<Text> {
  rule = rules[@rng.below(rules.size)]
  place: Place = :before(rules[@rng.below(rules.size)].name)
  match turn % 4 {
    0 => :add_rule(@new_rule(), place)
    1 => :move_rule(rule.name, place)
    2 => :replace_rule(@rule(rule.name, rule.bucket))
    else => :remove_rule(rule.name)
  }
}

fn Source.new_key(edit self) -> Text {
  @tickets_made += 1
  "ticket-{@tickets_made}"
}

// The ticket may have been removed since.
fn Source.old_key(edit self) -> Text { "ticket-{1 + @rng.below(@tickets_made)}" }

fn Source.ticket_edit(edit self) -> (Text, Change<Text>) {
  kind = @rng.below(100)
  key = if kind < 2 { @new_key() } else { @old_key() }
  change: Change<Text> = match kind {
    0..=4 => :put_item(key, @ticket())
    5 | 6 => :remove_item(key)
    7 | 8 => :pin(key, @queue())
    9 => :unpin(key)
    10..=34 => :set_field(key, "views", :number(@rng.below(1000)))
    35..=42 => :set_field(key, "last_seen_by", @owner())
    43..=66 => :set_field(key, "status", @status())
    67..=80 => :set_field(key, "owner", @owner())
    81..=83 => :clear_field(key, "owner")
    else => :set_field(key, "priority", :number(@rng.below(5)))
  }

  (key, change)
}

type Digest { state: u64 = 0 }

fn Digest.add_number(edit self, number: Int) {
  @state = (@state.rotate_left(7) ^ u64.wrap(number)) *% 0x9e37_79b9_7f4a_7c15
}

// The names here differ in their last few bytes.
fn Digest.add(edit self, text: Str) {
  @add_number(Int.wrap(text.bytes.last_items(8).load_le64_padded()))
}

fn Digest.add_outcome(edit self, outcome: Outcome<Text>) {
  @add_number(outcome.rules_evaluated)
  for move in outcome.moves {
    @add(move.key)
    @add(move.from else "")
    @add(move.to else "")
  }
}

fn look(desk: Sorter<Text>, edit source: Source, edit digest: Digest) {
  for _, count in desk.counts() { digest.add_number(count) }
  for key in desk.items_in(source.queue()) { digest.add(key) }
  explanation = desk.explain(source.old_key()) else return
  for rejection in explanation.rejections { digest.add(rejection.failed.field) }
}

fn edit_ticket(edit desk: Sorter<Text>, edit source: Source, edit digest: Digest) {
  (key, change) = source.ticket_edit()
  digest.add_outcome(desk.apply(change) catch :no_such_item { return })
  digest.add(desk.bucket_of(key) else "")
}

fn edit_rules(edit desk: Sorter<Text>, take change: Change<Text>, edit digest: Digest) {
  digest.add_outcome(desk.preview(change))
  digest.add_outcome(desk.apply(change))
}

fn main() {
  size = match Env.args() {
    [] => 1_000_000
    [given] => given.to_int() else fail BadArguments {}
    else => fail BadArguments {}
  }

  if size < 1 { fail BadArguments {} }

  var source = Source.new(), digest = Digest {}
  var desk = Sorter<Text>.new("Triage", List.filled_by(rule_count, _ => source.new_rule()))
  loading = time_of(() => {
    for _ in 0..size {
      digest.add_outcome(desk.apply(:put_item(source.new_key(), source.ticket())))
    }
  })

  unmatched = desk.counts()["Triage"]
  var editing = 0s, revising = 0s, looking = 0s
  for round in 0..look_count {
    edits = size * (round + 1) / look_count - size * round / look_count
    editing += time_of(() => {
      for _ in 0..edits { edit_ticket(edit desk, edit source, edit digest) }
    })

    looking += time_of(() => look(desk, edit source, edit digest))
    if round % (look_count / rule_edit_count) == 0 {
      change = source.rule_edit(desk.rules(), round / (look_count / rule_edit_count))
      revising += time_of(() => edit_rules(edit desk, change, edit digest))
    }
  }

  Log.line("loading {loading.ms()} ms, editing tickets {editing.ms()} ms")
  Log.line("editing rules {revising.ms()} ms, looking {looking.ms()} ms")
  Log.line("in all {(loading + editing + revising + looking).ms()} ms")
  Console.print("{unmatched} of {size} matched no rule, and the digest is {digest.state.hex(16)}")
}
