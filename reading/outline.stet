// Numbers the values in a JSON Schema's text, and finds what a reference among them leads to.

import url
import ../document { Value }
import ./draft { Draft, Role }
import ./refusal { Budget, InvalidSchema }
import ./rule { Place }

pub const top: Place = 0

// Relative addresses need a base, and we aren't told where the text came from. This one is several
// folders deep, so that "../a" isn't taken for "a".
const unknown_address = "unknown://unknown/%00/%00/%00/%00/%00/%00/%00/%00"

// A resource is the whole schema, or a subschema that has its own `$id`.
pub type Outline {
  nodes: List<Node> = [],
  addresses: Map<Place, Text> = Map(),
  resources: Map<Text, List<Place>> = Map(),
}

data Node {
  value: read Value,
  parent: Place,
  position: Size,
  scope: Scope,
  children: List<Place> = [],
}

// The draft is none if the `$schema` of the schema at `chosen_at` is unknown.
data Scope { draft: Draft? = :draft_2020, chosen_at: Place = top, resource: Place = top }

// :elsewhere is any reference that isn't a JSON Pointer into this text.
pub type Target = at(Place) | elsewhere | nowhere

pub fn Outline.of(root: Value, edit budget: Budget) -> Outline fails InvalidSchema {
  from root

  var outline = Outline {}
  outline.addresses[top] = unknown_address
  outline.add(Node { value: root, parent: top, position: 0, scope: Scope {} }, :schema, edit budget)
  outline
}

fn Outline.add(edit self, take node: Node, role: Role, edit budget: Budget) fails InvalidSchema {
  place = @nodes.size
  value = node.value
  if role is :schema and value is :record(keywords) {
    node.scope = @enter(place, keywords, node.scope, edit budget)
  }

  scope = node.scope
  @nodes.push(node)
  match value {
    :scalar(_) => {}
    :list(items) => for position, item in items {
      @nodes[place].children.push(@nodes.size)

      // allow(may-not-terminate): each call is on a part of the value, whose depth is limited.
      @add(Node { value: item, parent: place, position, scope }, role, edit budget)
    }
    :record(members) => for position in 0..members.size {
      inner: Role = match role {
        :schema => scope.draft?.role_of(members.key_at(position)) else :other
        :named_schemas => :schema
        :other => :other
      }

      @nodes[place].children.push(@nodes.size)
      @add(
        Node { value: members.value_at(position), parent: place, position, scope },
        inner,
        edit budget,
      )
    }
  }
}

// Returns the scope inside a schema, and notes its address if it has one.
fn Outline.enter(
  edit self,
  place: Place,
  keywords: Map<Text, Value>,
  outer: Scope,
  edit budget: Budget,
) -> Scope fails InvalidSchema {
  if outer.draft is some(around) and around.sees_only_ref(keywords) { return outer }

  var scope = outer
  if keywords.get("$schema") is some(choice) {
    scope.draft = Draft.chosen_by(choice)
    scope.chosen_at = place
  }

  some(:scalar(:text(id))) =
    keywords.get(if scope.draft == :draft_4 { "id" } else { "$id" }) else return scope
  written = id.cut('#').0
  if written.is_empty() { return scope }
  if @absolute(written, outer.resource, edit budget) is some(address) {
    if @addresses.get(outer.resource) == address { return scope }
    @resources.get_or_insert(address, []).push(place)
    @addresses[place] = address
  }

  Scope { ..scope, resource: place }
}

fn Outline.absolute(self, written: Str, resource: Place, edit budget: Budget) -> Text?
    fails InvalidSchema {
  base: Str = @addresses.get(resource) else ""
  budget.spend_on_text(base.size + written.size)
  url.resolve_as_written(base, written)
}

pub fn Outline.value(self, place: Place) -> read Value { @nodes[place].value }

// The places of a list's items, or of a record's members.
pub fn Outline.children(self, place: Place) -> [Place] { @nodes[place].children }

pub fn Outline.draft(self, place: Place) -> Draft fails InvalidSchema {
  scope = @nodes[place].scope
  scope.draft else fail :unknown_draft("{@pointer(scope.chosen_at)}/$schema")
}

pub fn Outline.pointer(self, place: Place) -> Text {
  var steps = List<Text>(), at = place
  while at != top {
    node = @nodes[at]
    steps.push(
      if @value(node.parent) is :record(members) {
        "/{members.key_at(node.position).replace("~", "~0").replace("/", "~1")}"
      } else {
        "/{node.position}"
      }
    )
    at = node.parent
  }

  steps.reversed().join("")
}

// Follows a reference that's written at `place`.
pub fn Outline.follow(self, reference: Str, place: Place, edit budget: Budget) -> Target
    fails InvalidSchema {
  budget.spend_on_text(reference.size)
  (written, fragment) = reference.cut('#')
  var at = @nodes[place].scope.resource
  if not written.is_empty() {
    address = @absolute(written, at, edit budget) else return :elsewhere
    some([only]) = @resources.get(address) else return :elsewhere
    at = only
  }

  pointer = (fragment else "").percent_decode() else return :nowhere
  if pointer.is_empty() { return :at(at) }
  steps = pointer.strip_prefix("/") else return :elsewhere
  for step in steps.split('/') { at = @child(at, step) else return :nowhere }
  :at(at)
}

// Takes one step of a JSON Pointer.
fn Outline.child(self, place: Place, step: Str) -> Place? {
  position = match @value(place) {
    :record(members) => {
      if step.count("~") != step.count("~0") + step.count("~1") { return none }
      try members.position(step.replace("~1", "/").replace("~0", "~"))
    }
    else => {
      index = try step.to_int()
      if step != "{index}" { return none }
      index
    }
  }

  @children(place).get(position)
}
