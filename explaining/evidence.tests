test "observations share the way down, and one that's removed leaves nothing behind" {
  first = Observation { path: [:key("a"), :key("b")], found: :missing }
  second = Observation { path: [:key("a"), :key("c"), :item(0)], found: :list }
  var evidence = Evidence([first, second])
  expect evidence.facts.parts.size == 1

  expect evidence.remove(1) == second
  expect evidence.facts == Facts.of([first])
  expect evidence.remove(0) == first
  expect evidence.facts.is_empty()
}
