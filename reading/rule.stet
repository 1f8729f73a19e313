// A JSON Schema with its references unfolded, and what it means, whatever draft it came from.

import ../document { Scalar, Value }

// A value's position in the schema's text. Later ones have greater numbers.
pub type Place = Size

pub type Rule =
  | anything
  | constants(List<Scalar>)
  | shape(Box<Shape>)
  | all_of(List<Rule>)
  | any_of(List<Rule>)
  | one_of(Box<OneOf>)
  | gap(Place)  // This stands for the keyword there, and for those that depend on it.

// The keywords `type`, `items`, `properties`, `required` and `additionalProperties`.
pub data Shape {
  types: List<Type>,
  items: Rule = :anything,
  properties: Map<Text, Rule> = Map(),
  required: Set<Text> = Set(),
  others: Rule = :anything,
}

pub type Type = null | boolean | integer | number | string | array | object

// A `oneOf`, with the keywords beside it.
pub data OneOf { place: Place, options: List<Rule>, neighbours: Rule }

// The keyword at a gap allows this value.
pub data Pass { place: Place, value: Value }

// What it means to satisfy the whole JSON Schema. We don't know what its gaps allow, so claims are
// made for every list of passes.
pub spec fn conforms(value: Value, rule: Rule, passes: [Pass]) -> Bool {
  match rule {
    :anything => true
    :constants(scalars) => value is :scalar(scalar) and scalars.has(scalar)
    :shape(shape) => has_type_and_keys(value, shape) and match value {
      :scalar(_) => true
      :list(items) => every item in items { conforms(item, shape.items, passes) }
      :record(members) => every key, member in members {
        if shape.properties.get(key) is some(listed) {
          conforms(member, listed, passes)
        } else {
          conforms(member, shape.others, passes)
        }
      }
    }
    :all_of(rules) => every each in rules { conforms(value, each, passes) }
    :any_of(rules) => any each in rules { conforms(value, each, passes) }
    :one_of(choice) => conforms(value, choice.neighbours, passes)
      and (any each in choice.options { conforms(value, each, passes) })
      and every j in 0..choice.options.size {
        every i in 0..j {
          not (conforms(value, choice.options[i], passes)
            and conforms(value, choice.options[j], passes))
        }
      }
    :gap(place) => any pass in passes { pass.place == place and identical(pass.value, value) }
  }
}

// The same with the gaps waived.
pub spec fn conforms_waived(value: Value, rule: Rule) -> Bool {
  match rule {
    :anything | :gap(_) => true
    :constants(scalars) => value is :scalar(scalar) and scalars.has(scalar)
    :shape(shape) => has_type_and_keys(value, shape) and match value {
      :scalar(_) => true
      :list(items) => every item in items { conforms_waived(item, shape.items) }
      :record(members) => every key, member in members {
        if shape.properties.get(key) is some(listed) {
          conforms_waived(member, listed)
        } else {
          conforms_waived(member, shape.others)
        }
      }
    }
    :all_of(rules) => every each in rules { conforms_waived(value, each) }
    :any_of(rules) => any each in rules { conforms_waived(value, each) }
    :one_of(choice) => conforms_waived(value, choice.neighbours)
      and any each in choice.options { conforms_waived(value, each) }
  }
}

pub proof fn waiving_only_allows_more(value: Value, rule: Rule, passes: [Pass]) {
  claim conforms_waived(value, rule) or not conforms(value, rule, passes)

  match (rule, value) {
    (:shape(shape), :list(items)) => {
      prove every item in items {
        conforms_waived(item, shape.items) or not conforms(item, shape.items, passes)
      } by {
        waiving_only_allows_more(item, shape.items, passes)
      }
    }
    (:shape(shape), :record(members)) => {
      prove every _, member in members {
        conforms_waived(member, shape.others) or not conforms(member, shape.others, passes)
      } by {
        waiving_only_allows_more(member, shape.others, passes)
      }

      prove every key, member in members {
        if shape.properties.get(key) is some(listed) {
          conforms_waived(member, listed) or not conforms(member, listed, passes)
        }
      } by {
        if shape.properties.get(key) is some(listed) {
          waiving_only_allows_more(member, listed, passes)
        }
      }
    }
    (:all_of(rules) | :any_of(rules), _) => {
      prove every each in rules {
        conforms_waived(value, each) or not conforms(value, each, passes)
      } by {
        waiving_only_allows_more(value, each, passes)
      }
    }
    (:one_of(choice), _) => {
      waiving_only_allows_more(value, choice.neighbours, passes)
      prove every each in choice.options {
        conforms_waived(value, each) or not conforms(value, each, passes)
      } by {
        waiving_only_allows_more(value, each, passes)
      }
    }
    else => {}
  }
}

// The value has one of the types, and the required keys if it's a record.
pub spec fn has_type_and_keys(value: Value, shape: Shape) -> Bool {
  (any kind in shape.types { has_type(value, kind) })
    and if value is :record(members) {
      every key in shape.required { members.has(key) }
    } else {
      true
    }
}

pub spec fn has_type(value: Value, kind: Type) -> Bool {
  match kind {
    :null => value is :scalar(:null)
    :boolean => value is :scalar(:bool(_))
    :integer => value is :scalar(:number(number)) and number.is_integer
    :number => value is :scalar(:number(_))
    :string => value is :scalar(:text(_))
    :array => value is :list(_)
    :object => value is :record(_)
  }
}
