// Facts about one place in a document, and what a single such fact says about a schema.

pub module

import json
import ./document { Scalar, Value }
import ./schema { Schema, satisfies }

pub type Step = key(Text) | item(Size)

pub type Found =
  | missing  // The record or list around the place is there, and has nothing at it.
  | scalar(Scalar)
  | text_start(Text)  // A text that starts with these characters, and has more.
  | list
  | record

// A text with more code points than this is cited by its start.
pub const cited_characters = 40

// An empty path is the whole document.
pub data Observation { path: List<Step>, found: Found }

Found is Shown {
  fn text(self) -> Text {
    match self {
      :missing => "missing"
      :scalar(scalar) => "{scalar}"
      :text_start(start) => "a text that starts with {json.quote(start)}"
      :list => "a list"
      :record => "a record"
    }
  }
}

Observation is Shown {
  fn text(self) -> Text {
    if @found is :text_start(start) { return "{path_text(@path)} starts with {json.quote(start)}" }
    "{path_text(@path)} is {@found}"
  }
}

// Writes a path as JSONPath does, as in $.layers[0]["fill color"].
pub fn path_text(path: [Step]) -> Text {
  var text = "$"
  for step in path {
    text.add(match step {
      :key(key) if is_plain_name(key) => ".{key}"
      :key(key) => "[{json.quote(key)}]"
      :item(index) => "[{index}]"
    })
  }

  text
}

fn is_plain_name(key: Str) -> Bool {
  key.get(0) is some(first)
    and not first.is_digit()
    and key.bytes.all(byte => byte.is_letter() or byte.is_digit() or byte == '_')
}

// What it means for an observation to be true of a value.
pub spec fn is_found(value: Value, path: [Step], found: Found) -> Bool {
  step = path.first() else return match value {
    :scalar(scalar) => is_true_of_scalar(found, scalar)
    :list(_) => found is :list
    :record(_) => found is :record
  }

  is_absence = path.size == 1 and found is :missing
  match (value, step) {
    (:list(items), :item(index)) => if index < items.size {
      is_found(items[index], path[1..], found)
    } else {
      is_absence
    }
    (:record(members), :key(key)) => if members.get(key) is some(member) {
      is_found(member, path[1..], found)
    } else {
      is_absence
    }
    else => false
  }
}

pub spec fn is_true_of_scalar(found: Found, scalar: Scalar) -> Bool {
  match found {
    :scalar(seen) => seen == scalar
    :text_start(start) => scalar is :text(text) and is_start_of(start, text)
    :missing | :list | :record => false
  }
}

// The text goes on after its start, which doesn't end inside a character.
pub spec fn is_start_of(start: Text, text: Text) -> Bool {
  start.size < text.size and text.starts_with(start) and text.is_boundary(start.size)
}

// The claims spell out the 40, so that they check `cited_characters` too.
pub spec fn is_long_text(found: Found) -> Bool {
  found is :scalar(:text(text)) and text.char_count() > 40
}

pub spec fn is_shortening_of(shorter: Observation, whole: Observation) -> Bool {
  shorter.path == whole.path
    and whole.found is :scalar(:text(text))
    and shorter.found is :text_start(start)
    and is_start_of(start, text)
    and start.char_count() == 40
}

// The value has something at this path.
pub spec fn is_present(value: Value, path: [Step]) -> Bool {
  step = path.first() else return true
  match (value, step) {
    (:list(items), :item(index)) => index < items.size and is_present(items[index], path[1..])
    (:record(members), :key(key)) =>
      members.get(key) is some(member) and is_present(member, path[1..])
    else => false
  }
}

// The schema, or one of its alternatives, marks the field at this path as required.
pub spec fn is_required(schema: Schema, path: [Step]) -> Bool {
  step = path.first() else return false
  match (schema, step) {
    (:one_of(options), _) => any option in options { is_required(option, path) }
    (:list(each), :item(_)) => is_required(each, path[1..])
    (:record(record), :key(key)) => match record.fields.get(key) {
      some(field) => if path.size == 1 {
        field.is_required
      } else {
        is_required(field.schema, path[1..])
      }
      none => is_required(record.others, path[1..])
    }
    else => false
  }
}

// The schema has room for this record or list at the path.
internal spec fn may_hold(schema: Schema, path: [Step], holder: Found) -> Bool {
  match (schema, path.first()) {
    (:anything, _) => true
    (:one_of(options), _) => any option in options { may_hold(option, path, holder) }
    (:list(_), none) => holder is :list
    (:record(_), none) => holder is :record
    (:list(each), some(:item(_))) => may_hold(each, path[1..], holder)
    (:record(record), some(:key(key))) => match record.fields.get(key) {
      some(field) => may_hold(field.schema, path[1..], holder)
      none => may_hold(record.others, path[1..], holder)
    }
    else => false
  }
}

// The observation suits the schema's outermost level, whatever its parts and alternatives say.
internal spec fn suits_the_top(schema: Schema, path: [Step], found: Found) -> Bool {
  match (schema, path.first()) {
    (:anything | :one_of(_), _) | (:list(_), some(:item(_))) => true
    (:list(_), none) => found is :list
    (:record(_), none) => found is :record
    (:record(record), some(:key(key))) =>
      path.size > 1 or found is not :missing or not record.requires(key)
    (:text, none) => found is :scalar(:text(_)) | :text_start(_)
    (:constant(constant), none) => is_true_of_scalar(found, constant)
    (_, none) => found is :scalar(scalar) and satisfies(:scalar(scalar), schema)
    else => false
  }
}

// What has to be found one step before the end of the path, for the place to be reached.
internal spec fn holder_for(path: [Step]) -> Found {
  if path.last() is some(:key(_)) { :record } else { :list }
}

// Returns the observation of the record or list that the place is in.
internal fn Observation.holder(self) -> Observation {
  require not @path.is_empty()
  claim result.path == @path[..@path.size - 1] and result.found == holder_for(@path)

  Observation {
    path: @path[..@path.size - 1],
    found: if @path.last() is some(:key(_)) { :record } else { :list },
  }
}

// Returns the observation of just the text's start, or none if this isn't of a long text.
internal fn Observation.shortened(self) -> Observation? {
  claim (result is not none) == is_long_text(@found)
  claim if result is some(shorter) { is_shortening_of(shorter, self) }

  :scalar(:text(text)) = @found else return none
  start = text.first_chars(cited_characters)
  if start.size == text.size { return none }
  Observation { path: @path, found: :text_start(start) }
}

internal fn describe(value: Value) -> Found {
  match value {
    :scalar(scalar) => :scalar(scalar)
    :list(_) => :list
    :record(_) => :record
  }
}

// Returns what's at the path, or none if the record or list that would hold it isn't there.
internal fn look(value: Value, path: [Step]) -> Found? {
  claim if result is some(found) { is_found(value, path, found) and found is not :text_start(_) }

  step = path.first() else return describe(value)
  match (value, step) {
    (:list(items), :item(index)) => {
      if items.get(index) is some(item) { return look(item, path[1..]) }
    }
    (:record(members), :key(key)) => {
      if members.get(key) is some(member) { return look(member, path[1..]) }
    }
    else => return none
  }

  if path.size == 1 { :missing } else { none }
}

// Whether finding this at the path is enough by itself to rule the schema out.
internal fn contradicts(schema: Schema, path: [Step], found: Found) -> Bool {
  claim if result {
    every value: Value {
      not (is_found(value, path, found) and satisfies(value, schema))
    }
  }

  // An absence only counts if the field is required, or if the schema has no room for its holder.
  claim if result and found is :missing and not path.is_empty() {
    is_required(schema, path) or not may_hold(schema, path[..path.size - 1], holder_for(path))
  }

  claim if not result and found is :list | :record { may_hold(schema, path, found) }
  claim result or suits_the_top(schema, path, found)

  is_absence = path.size == 1 and found is :missing
  match schema {
    :anything => false
    :one_of(options) => options.all(option => contradicts(option, path, found))
    :list(each) => match path.first() {
      none => found is not :list
      some(:item(_)) => not is_absence and contradicts(each, path[1..], found)
      some(:key(_)) => true
    }
    :record(record) => match path.first() {
      none => found is not :record
      some(:key(key)) if is_absence => record.requires(key)
      some(:key(key)) => contradicts(record.schema_of(key), path[1..], found)
      some(:item(_)) => true
    }
    :bool | :integer | :number | :text | :constant(_) =>
      not (path.is_empty() and suits_scalar_schema(schema, found))
  }
}

fn suits_scalar_schema(schema: Schema, found: Found) -> Bool {
  match (schema, found) {
    (_, :scalar(scalar)) => schema.accepts_scalar(scalar)
    (:text, :text_start(_)) => true
    (:constant(:text(text)), :text_start(start)) =>
      text.strip_prefix(start) is some(rest) and not rest.is_empty()
    else => false
  }
}

// Whatever is found at a place, its holder was found one step earlier.
internal proof fn holder_comes_first(value: Value, path: [Step], holder: Found, found: Found) {
  require not path.is_empty()
  require is_found(value, path[..path.size - 1], holder) and is_found(value, path, found)
  claim holder == holder_for(path)
}

// A place is either missing or present, if and only if its holder is there.
internal proof fn holder_decides(value: Value, path: [Step]) {
  claim (is_found(value, path, :missing) or is_present(value, path))
    == (path.is_empty() or is_found(value, path[..path.size - 1], holder_for(path)))
}

// Wherever a text is found, so is its start.
internal proof fn start_is_found(value: Value, path: [Step], shorter: Found, whole: Found) {
  require shorter is :text_start(start)
    and whole is :scalar(:text(text))
    and is_start_of(start, text)
  claim if is_found(value, path, whole) { is_found(value, path, shorter) }
}
