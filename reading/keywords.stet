// Reads the keywords that hold no subschemas. Each function returns none for a malformed one.

import ../document { Scalar, Value }
import ./draft { Draft }
import ./rule { Type }

pub fn types_in(value: Value) -> List<Type>? {
  if value is :scalar(:text(name)) { return [try Type.from_name(name)] }

  var types = List<Type>()
  for name in try distinct_texts(value) { types.push(try Type.from_name(name)) }
  if types.is_empty() { none } else { types }
}

pub fn required_in(value: Value, draft: Draft) -> Set<Text>? {
  keys = try distinct_texts(value)
  if draft is :draft_4 and keys.is_empty() { none } else { keys }
}

// An `enum` that holds a list or a record is a gap, and doesn't come here.
pub fn enum_in(value: Value, draft: Draft) -> List<Scalar>? {
  :list(items) = value else return none
  scalars = items.filter_map(item => if item is :scalar(scalar) { scalar } else { none })
  if draft is :draft_4 and (scalars.is_empty() or Set.of(scalars).size < scalars.size) {
    return none
  }

  scalars
}

fn distinct_texts(value: Value) -> Set<Text>? {
  :list(items) = value else return none
  texts =
    Set.of<Text>(items.filter_map(item => if item is :scalar(:text(text)) { text } else { none }))
  if texts.size == items.size { texts } else { none }
}
