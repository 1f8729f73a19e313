test "observations share the way down, and one that's removed leaves nothing behind" {
  first = Observation { path: [:key("a"), :key("b")], found: :missing }
  second = Observation { path: [:key("a"), :key("c"), :item(0)], found: :list }
  var observations: List<Observation> = [first, second]
  var facts = Facts.of(observations)
  expect facts.parts.size == 1

  expect facts.remove(edit observations, 1) == second
  expect facts == Facts.of([first])
  expect facts.remove(edit observations, 0) == first
  expect facts.is_empty()
}
