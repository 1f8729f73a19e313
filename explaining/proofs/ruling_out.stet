// Proves that if `rule_out` finds nothing against a pruned schema, one of the schema's documents
// matches all of the observations. It builds that document a part at a time.

part of ruling_out

// The observation is of a part that's there at `step`, or of something in that part.
spec fn enters(observation: Observation, step: Step) -> Bool {
  observation.path.first() == step
    and (observation.path.size > 1 or observation.found is not :missing)
}

spec fn is_entered(observations: [Observation], step: Step) -> Bool {
  any each in observations { enters(each, step) }
}

// The observations that enter the part at `step` would be true if it held this value.
spec fn can_hold(observations: [Observation], step: Step, part: Value) -> Bool {
  every each in observations {
    not enters(each, step) or is_found(part, each.path[1..], each.found)
  }
}

spec fn is_inside(inner: [Observation], step: Step, observations: [Observation]) -> Bool {
  inner.is_empty() == not is_entered(observations, step) and every part: Value {
    are_true_of(inner, part) == can_hold(observations, step, part)
  }
}

// The value has a part at `step`, and the observations are true of it.
spec fn describe_part(observations: [Observation], value: Value, step: Step) -> Bool {
  match (value, step) {
    (:list(items), :item(index)) => index < items.size and are_true_of(observations, items[index])
    (:record(members), :key(key)) =>
      members.get(key) is some(member) and are_true_of(observations, member)
    else => false
  }
}

// A part that's observed is either said to be missing, or is there to be looked into.
proof fn missing_or_entered(step: Step, part: Facts, observations: [Observation]) {
  require part.mirror(inside(step, observations)) and not part.is_empty()
  claim any each in observations { each.path.first() == step }
  claim part.here.has(:missing)
    == any each in observations { each.path.first() == step and not enters(each, step) }
  claim if part.here.has(:missing) and are_consistent(observations) {
    not is_entered(observations, step)
  }

  claim if not part.here.has(:missing) { is_inside(inside(step, observations), step, observations) }
  claim if not part.here.has(:missing) {
    every value: Value {
      if are_true_of(observations, value) { describe_part(inside(step, observations), value, step) }
    }
  }

  top_is_mirrored(part, inside(step, observations))
  inside_restates(step, observations)
}

spec fn can_fill(observations: [Observation], step: Step, schema: Schema) -> Bool {
  any part: Value {
    satisfies(part, schema) and can_hold(observations, step, part)
  }
}

spec fn can_fill_if_entered(observations: [Observation], schema: Schema, step: Step) -> Bool {
  not is_entered(observations, step) or match (schema, step) {
    (:list(each), :item(_)) => can_fill(observations, step, each)
    (:record(record), :key(key)) => can_fill(observations, step, record.schema_of(key))
    else => true
  }
}

// The observations whose paths start with `step` don't rule the schema out.
spec fn leave_room(observations: [Observation], schema: Schema, step: Step) -> Bool {
  can_fill_if_entered(observations, schema, step) and every each in observations {
    each.path.first() != step or suits_the_top(schema, each.path, each.found)
  }
}

// These three say of facts what holds of any list of observations that they mirror.
pub spec fn leave_nothing(facts: Facts, schema: Schema) -> Bool {
  every observations: List<Observation> {
    if facts.mirror(observations) { are_conclusive(observations, schema) }
  }
}

pub spec fn leave_a_document(facts: Facts, schema: Schema) -> Bool {
  every observations: List<Observation> {
    if facts.mirror(observations) and are_consistent(observations) {
      not are_conclusive(observations, schema)
    }
  }
}

spec fn leave_room_at(step: Step, facts: Facts, schema: Schema) -> Bool {
  every observations: List<Observation> {
    if facts.mirror(observations) and are_consistent(observations) {
      leave_room(observations, schema, step)
    }
  }
}

spec fn is_refused(found: Found, schema: Schema) -> Bool {
  every value: Value {
    not (is_found(value, [], found) and satisfies(value, schema))
  }
}

proof fn the_top_decides(facts: Facts, schema: Schema) {
  claim if any found in facts.here { is_refused(found, schema) } { leave_nothing(facts, schema) }

  if any found in facts.here { is_refused(found, schema) } {
    prove every observations: List<Observation> {
      if facts.mirror(observations) { are_conclusive(observations, schema) }
    } by {
      top_is_mirrored(facts, observations)
    }
  }
}

// Whether the facts of the part at `step` rule out the schema that holds it, or leave room in it.
spec fn part_leaves_nothing(step: Step, part: Facts, schema: Schema) -> Bool {
  match (schema, step) {
    (:list(each), :item(_)) => not part.here.has(:missing) and leave_nothing(part, each)
    (:record(record), :key(key)) => if part.here.has(:missing) {
      record.requires(key)
    } else {
      leave_nothing(part, record.schema_of(key))
    }
    else => true
  }
}

spec fn part_leaves_room(step: Step, part: Facts, schema: Schema) -> Bool {
  match (schema, step) {
    (:list(each), :item(_)) => part.here.has(:missing) or leave_a_document(part, each)
    (:record(record), :key(key)) => if part.here.has(:missing) {
      not record.requires(key)
    } else {
      leave_a_document(part, record.schema_of(key))
    }
    else => false
  }
}

proof fn a_part_decides(facts: Facts, step: Step, part: Facts, schema: Schema) {
  require identical(facts.parts.get(step), some(part)) and schema is not :anything | :one_of(_)
  claim if part_leaves_nothing(step, part, schema) { leave_nothing(facts, schema) }
  claim if part_leaves_room(step, part, schema) { leave_room_at(step, facts, schema) }

  prove every observations: List<Observation> {
    if facts.mirror(observations) and part_leaves_nothing(step, part, schema) {
      are_conclusive(observations, schema)
    }
  } by {
    parts_mirror(facts, observations, step)
    missing_or_entered(step, part, observations)
  }

  prove every observations: List<Observation> {
    if facts.mirror(observations)
        and are_consistent(observations)
        and part_leaves_room(step, part, schema) {
      leave_room(observations, schema, step)
    }
  } by {
    // This is what the next lemma requires.
    parts_mirror(facts, observations, step)
    missing_or_entered(step, part, observations)
  }
}

proof fn room_leaves_a_document(facts: Facts, schema: Schema) {
  require not facts.is_empty() and is_pruned(schema) and schema is not :one_of(_)
  require every found in facts.here { suits_the_top(schema, [], found) }
  require every step, _ in facts.parts { leave_room_at(step, facts, schema) }
  require if schema is :record(record) { record.fields.size + facts.parts.size <= most_keys }
  claim leave_a_document(facts, schema)

  prove every observations: List<Observation> {
    every document: Value {
      if facts.mirror(observations) and are_true_of(observations, document) {
        not are_conclusive(observations, schema)
      }
    }
  } by {
    top_is_mirrored(facts, observations)
    a_document_is_left(observations, facts.parts.keys(), schema, document)
  }
}

pub proof fn a_document_is_left(
  observations: [Observation],
  steps: [Step],
  schema: Schema,
  document: Value,
) {
  require not observations.is_empty() and are_true_of(observations, document)
  require is_pruned(schema) and schema is not :one_of(_)
  require every each in observations { suits_the_top(schema, each.path, each.found) }
  require every each in observations { each.path.is_empty() or steps.has(each.path[0]) }
  require every step in steps { can_fill_if_entered(observations, schema, step) }
  require if schema is :record(record) { record.fields.size + steps.size <= most_keys }
  claim not are_conclusive(observations, schema)

  // The document may only share its start with a constant, so it's the constant that's left.
  if schema is :constant(constant) {
    prove satisfies(:scalar(constant), schema) and are_true_of(observations, :scalar(constant))
  }

  if schema is :list(each) {
    if document is :list(items) {
      // An observed item can be repeated to fill the list. With none, an empty list will do.
      size = if any step in steps { is_entered(observations, step) } { items.size } else { 0 }
      items_exist(observations, each, size)
      prove every filled: List<Value> {
        if are_items(filled, observations, each, size) {
          satisfies(:list(filled), schema) and are_true_of(observations, :list(filled))
        }
      }
    }
  } else {
    if schema is :record(record) {
      places = record.fields.entry_list().map(field => Step.key(field.key)) + steps
      members_exist(observations, record, places)
      prove every members: Map<Text, Value> {
        if are_members(members, observations, record, places) {
          satisfies(:record(members), schema) and are_true_of(observations, :record(members))
        }
      }
    }
  }
}

spec fn are_items(items: [Value], observations: [Observation], each: Schema, size: Size) -> Bool {
  items.size == size and every index, item in items {
    satisfies(item, each) and can_hold(observations, :item(index), item)
  }
}

proof fn items_exist(observations: [Observation], each: Schema, size: Size) {
  require size <= 1 << 48
  require every index in 0..size { can_fill(observations, :item(index), each) }
  claim any items: List<Value> { are_items(items, observations, each, size) }

  if size == 0 {
    prove are_items([], observations, each, 0)
  } else {
    items_exist(observations, each, size - 1)
    prove every items: List<Value> {
      every last: Value {
        if are_items(items, observations, each, size - 1)
            and satisfies(last, each)
            and can_hold(observations, :item(size - 1), last) {
          any longer: List<Value> { are_items(longer, observations, each, size) }
        }
      }
    } by {
      prove are_items(items + [last], observations, each, size)
    }
  }
}

spec fn is_needed(observations: [Observation], record: Record, key: Text) -> Bool {
  record.requires(key) or is_entered(observations, :key(key))
}

// The members are the needed keys among `places`, each with a value that suits it.
spec fn are_members(
  members: Map<Text, Value>,
  observations: [Observation],
  record: Record,
  places: [Step],
) -> Bool {
  members.size <= places.size
    and (every key: Text {
      members.has(key) == (places.has(:key(key)) and is_needed(observations, record, key))
    })
    and every key, member in members {
      satisfies(member, record.schema_of(key)) and can_hold(observations, :key(key), member)
    }
}

spec fn with_member(members: Map<Text, Value>, key: Text, member: Value) -> Map<Text, Value> {
  require members.size < most_keys and key.size <= Size.max_items()

  var more = members
  more.put(key, member)
  more
}

proof fn members_exist(observations: [Observation], record: Record, places: [Step]) {
  require places.size <= most_keys
  require every key: Text {
    if is_needed(observations, record, key) {
      can_fill(observations, :key(key), record.schema_of(key))
    }
  }

  claim any members: Map<Text, Value> { are_members(members, observations, record, places) }

  if places.is_empty() {
    prove are_members(Map(), observations, record, places)
  } else {
    members_exist(observations, record, places[1..])
    prove every members: Map<Text, Value> {
      if are_members(members, observations, record, places[1..]) {
        any more: Map<Text, Value> { are_members(more, observations, record, places) }
      }
    } by {
      if places[0] is :key(key) and is_needed(observations, record, key) {
        prove every member: Value {
          if satisfies(member, record.schema_of(key))
              and can_hold(observations, :key(key), member) {
            any more: Map<Text, Value> { are_members(more, observations, record, places) }
          }
        } by {
          prove are_members(with_member(members, key, member), observations, record, places)
        }
      }
    }
  }
}
