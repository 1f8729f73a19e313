import ../schema { record, required }
import ./rule { Type }

// Returns the waived schema, the certain one and the gaps.
fn bounded(rule: Rule) -> (Schema, Schema, List<Place>) {
  var gaps = Set<Place>(), budget = Budget()
  bounds = bounds_of(rule, edit gaps, edit budget)
  (bounds.waived, bounds.certain, gaps.keys())
}

fn typed(types: [Type]) -> Rule { :shape(Box.of(Shape { types })) }

test "a gap leaves nothing certain of its own alternative, and the others as they are" {
  rule: Rule = :any_of([:all_of([typed([:string]), :gap(7)]), typed([:boolean])])
  expect bounded(rule) == (:one_of([:text, :bool]), :bool, [7])
}

test "a required key that isn't listed has to suit the other keys' rule" {
  shape = Shape { types: [:object], required: Set.of<Text>(["a"]), others: typed([:string]) }
  expected = record([required("a", :text)], others: :text)
  expect bounded(:shape(Box.of(shape))) == (expected, expected, [])
}

test "a oneOf is a gap unless its neighbours keep the options apart" {
  choice = OneOf {
    place: 3,
    options: [typed([:string, :null]), typed([:boolean, :null])],
    neighbours: typed([:string]),
  }

  expect bounded(:one_of(Box.of(choice))) == (:text, :text, [])
  (_, certain, gaps) = bounded(:one_of(Box.of(OneOf { ..choice, neighbours: :anything })))
  expect certain == nothing and gaps == [3]
}
