import ./route { places_of_failures }

// Each rule has this many tests that the items here pass, and then the given ones.
fn rules_of(padding: Size, tests: [List<Test>]) -> List<Rule> {
  filler = Test { field: "absent", condition: Frozen.of(:exists), is_negated: true }
  tests.map(last => Rule { name: "", bucket: "", tests: List.filled(padding, filler) + last })
}

fn has(field: Str) -> Test { Test { field, condition: Frozen.of(:exists) } }

fn item(names: [Str]) -> Fields { Map.of(names, name => (copy name, :flag(true))) }

fn fresh_route(router: Router, fields: Fields) -> Route {
  var route = Route.blank(router.layout)
  router.complete(edit route, loose_item(fields), 0)
  route
}

fn failures(router: Router, route: Route) -> List<Size> {
  places_of_failures(router.layout, route.failed, route.winner, proof_only(Map()), proof_only(0))
}

test "an item fails the first test that it can of each rule, until one matches" {
  padding = each(0, 1, 30, 62, 63, 64, 700)
  router =
    Router.new(rules_of(padding, [[has("a"), has("b")], [has("c"), has("a")], [has("b")], []]))

  route = fresh_route(router, item(["a"]))
  expect (route.winner, route.rules_evaluated) == (3, 4)
  expect failures(router, route) == [padding + 1, padding, padding]
  expect fresh_route(router, item(["a", "c"])).winner == 1
  expect fresh_route(router, item(["a", "b", "c"])).rules_evaluated == 1
}

test "only the rules whose verdicts were forgotten are evaluated again" {
  padding = each(0, 31, 63, 700)
  router = Router.new(rules_of(padding, [[has("a"), has("b")], [has("c")], [has("a")], [has("d")]]))
  var route = fresh_route(router, item(["a"]))
  route.know_winner(router.layout, route.winner)
  route.rules_evaluated = 0

  expect router.readers.position_of("e") is none
  expect not route.forget(router.layout, router.readers, try router.readers.position_of("d"))
  expect route.forget(router.layout, router.readers, try router.readers.position_of("a"))
  router.complete(edit route, loose_item(item([])), 0)

  // It now fails the first rule's "a" too, but is remembered to fail its "b".
  expect (route.winner, route.rules_evaluated) == (4, 2)
  expect failures(router, route) == [padding + 1, padding, padding, padding]
}
