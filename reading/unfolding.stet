// Reads a JSON Schema's keywords into a rule, in which each reference is replaced by its target.

import ../document { Value }
import ./draft { Draft }
import ./keywords { enum_in, required_in, types_in }
import ./outline { Outline, top }
import ./refusal { Budget, InvalidSchema }
import ./rule { OneOf, Place, Rule, Shape, Type }

pub fn unfold(outline: Outline, recursive_refs: Size, edit budget: Budget) -> Rule
    fails InvalidSchema {
  var reader = Reader { outline, budget, recursive_refs_left: recursive_refs }
  rule = reader.subschema(top)
  budget = reader.budget
  rule
}

data Reader {
  outline: read Outline,
  budget: Budget,
  deepest: Size = 0,
  // These three describe the way down to the schema that's being read.
  depth: Size = 0,
  being_read: Set<Place> = Set(),
  recursive_refs_left: Size,
}

const any_shape = Shape { types: Type.all }

// What's been read of one schema's keywords.
data Parts { shape: Shape = any_shape, one_of: OneOf? = none, rest: List<Rule> = [] }

fn Reader.subschema(edit self, place: Place) -> Rule fails InvalidSchema {
  outline = @outline
  value = outline.value(place)
  draft = outline.draft(place)
  @budget.spend(1)
  if not draft.is_schema(value) { fail @malformed(place, "a schema") }
  :record(keywords) = value else return all_or_nothing(value is :scalar(:bool(true)))

  @descend()
  is_outermost = @being_read.add(place)
  @budget.spend(keywords.size)
  var parts = Parts {}
  sees_only_ref = draft.sees_only_ref(keywords)
  for position, at in outline.children(place) {
    keyword = keywords.key_at(position)
    if draft.lacks(keyword) or (sees_only_ref and keyword != "$ref") { continue }
    if keyword is "type" | "required" | "enum" | "const" { @pay_for(outline.value(at)) }
    if draft.is_gap(keyword, outline.value(at), keywords) {
      parts.rest.push(:gap(at))
    } else {
      // allow(may-not-terminate): each call is paid for, and so is its depth.
      @read_keyword(keyword, at, keywords, draft, edit parts)
    }
  }

  if is_outermost { @being_read.swap_remove(place) }
  @depth -= 1
  parts.join(edit @budget)
}

fn Parts.join(take self, edit budget: Budget) -> Rule fails InvalidSchema {
  if @shape != any_shape {
    budget.spend(@shape.types.size)
    @rest.push(:shape(Box.of(@shape)))
  }

  neighbours: Rule = if @rest.size == 1 { @rest.remove(0) } else { :all_of(@rest) }
  choice = take @one_of else return neighbours
  :one_of(Box.of(OneOf { ..choice, neighbours }))
}

fn all_or_nothing(allows: Bool) -> Rule {
  if allows { :anything } else { :any_of([]) }
}

fn Reader.read_keyword(
  edit self,
  keyword: Str,
  at: Place,
  neighbours: Map<Text, Value>,
  draft: Draft,
  edit parts: Parts,
) fails InvalidSchema {
  outline = @outline
  value = outline.value(at)
  match keyword {
    "type" => parts.shape.types =
      types_in(value) else fail @malformed(at, "a type's name, or a list of different ones")
    "required" => parts.shape.required = required_in(value, draft)
      else fail @malformed(at, "a list of different strings, with at least one in draft 4")
    "enum" => {
      scalars = enum_in(value, draft)
        else fail @malformed(at, "a list, of one or more different values in draft 4")
      parts.rest.push(:constants(scalars))
    }
    "const" => if value is :scalar(scalar) { parts.rest.push(:constants([scalar])) }
    "properties" => parts.shape.properties = @properties(at)
    "additionalProperties" if draft.has_gap(neighbours, "patternProperties") => @skip(at)
    // Even draft 4 allows true or false here.
    "additionalProperties" => parts.shape.others = if value is :scalar(:bool(flag)) {
      all_or_nothing(flag)
    } else {
      @subschema(at)
    }
    "items" if draft.has_gap(neighbours, "prefixItems") => @skip(at)
    "items" => parts.shape.items = @subschema(at)
    "allOf" => parts.rest.append(@subschemas(at))
    "anyOf" => parts.rest.push(:any_of(@subschemas(at)))
    "oneOf" => parts.one_of = OneOf { place: at, options: @subschemas(at), neighbours: :anything }
    "$ref" => parts.rest.push(@reference(at))
    else => {}
  }
}

fn Reader.reference(edit self, at: Place) -> Rule fails InvalidSchema {
  outline = @outline
  :scalar(:text(reference)) = outline.value(at) else fail @malformed(at, "a string")
  target = match outline.follow(reference, at, edit @budget) {
    :at(place) if outline.draft(place).is_schema(outline.value(place)) => place
    :at(_) | :nowhere => fail :leads_nowhere(outline.pointer(at))
    :elsewhere => return :gap(at)
  }

  if not @being_read.has(target) { return @subschema(target) }
  if @recursive_refs_left == 0 { return :gap(at) }
  @recursive_refs_left -= 1
  rule = @subschema(target)
  @recursive_refs_left += 1
  rule
}

fn Reader.subschemas(edit self, at: Place) -> List<Rule> fails InvalidSchema {
  outline = @outline
  if outline.value(at) is not :list([_, ..]) {
    fail @malformed(at, "a list of one or more schemas")
  }

  outline.children(at).map(place => @subschema(place))
}

fn Reader.properties(edit self, at: Place) -> Map<Text, Rule> fails InvalidSchema {
  outline = @outline
  :record(members) = outline.value(at) else fail @malformed(at, "an object of schemas")
  var rules = Map<Text, Rule>()
  for position, place in outline.children(at) {
    key = members.key_at(position)
    @budget.spend_on_text(key.size)
    rules[key] = @subschema(place)
  }

  rules
}

// A subschema that depends on a gap beside it is dropped with that gap.
fn Reader.skip(self, at: Place) fails InvalidSchema {
  if @outline.value(at) is not :record(_) | :scalar(:bool(_)) { fail @malformed(at, "a schema") }
}

// A schema's size includes the square of its depth, which keeps all recursion over it shallow.
fn Reader.descend(edit self) fails InvalidSchema {
  @depth += 1
  if @depth > @deepest {
    @budget.spend(@depth * @depth - @deepest * @deepest)
    @deepest = @depth
  }
}

// Pays for a scalar, or for each item of a list.
fn Reader.pay_for(edit self, value: Value) fails InvalidSchema {
  if value is :scalar(scalar) { @budget.spend_on_scalar(scalar) }
  :list(items) = value else return
  for item in items {
    if item is :scalar(scalar) { @budget.spend_on_scalar(scalar) } else { @budget.spend(1) }
  }
}

fn Reader.malformed(self, at: Place, expected: Str) -> InvalidSchema {
  :malformed(@outline.pointer(at), expected)
}
