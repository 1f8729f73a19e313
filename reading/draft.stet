// The drafts of JSON Schema, which keywords each has, and which of those are gaps.

import ../document { Value }

pub table Draft | number: Int | path: Str {
  draft_4       | 4           | "draft-04"
  draft_6       | 6           | "draft-06"
  draft_7       | 7           | "draft-07"
  draft_2019    | 2019        | "draft/2019-09"
  draft_2020    | 2020        | "draft/2020-12"
}

// Returns the draft that a `$schema` chooses.
pub fn Draft.chosen_by(value: Value) -> Draft? {
  :scalar(:text(address)) = value else return none
  rest = try (address.strip_prefix("https://") else address.strip_prefix("http://"))
  Draft.all.first_where(draft => rest.trim_suffix("#") == "json-schema.org/{draft.path}/schema")
}

pub fn Draft.is_schema(self, value: Value) -> Bool {
  value is :record(_) or (value is :scalar(:bool(_)) and @number > 4)
}

// Whether the schema has a `$ref` that makes the draft ignore its other keywords.
pub fn Draft.sees_only_ref(self, keywords: Map<Text, Value>) -> Bool {
  @number < 2019 and keywords.has("$ref")
}

// Whether other drafts have this keyword, and this one doesn't.
pub fn Draft.lacks(self, keyword: Str) -> Bool {
  match keyword {
    "const" | "contains" | "propertyNames" => @number < 6
    "if" | "then" | "else" => @number < 7
    "dependentRequired" | "dependentSchemas" | "unevaluatedItems" | "unevaluatedProperties" =>
      @number < 2019
    "prefixItems" | "$dynamicRef" => @number < 2020
    "dependencies" => @number >= 2019
    "additionalItems" => @number >= 2020
    "$recursiveRef" => @number != 2019
    else => false
  }
}

// Whether the schema has this keyword, and it limits documents in a way that isn't understood. For
// `$ref` and `oneOf` that takes more than a look, and is decided elsewhere.
//
// A keyword that only acts through another, such as `then`, `additionalItems` or `minContains`, is
// part of that one's gap.
pub fn Draft.has_gap(self, keywords: Map<Text, Value>, keyword: Str) -> Bool {
  keywords.get(keyword) is some(value) and @is_gap(keyword, value, keywords)
}

// The same for a keyword whose value is at hand. An unknown keyword's length isn't paid for each
// time that it's reached, so this mustn't hash it.
pub fn Draft.is_gap(self, keyword: Str, value: Value, keywords: Map<Text, Value>) -> Bool {
  if @lacks(keyword) { return false }

  is_empty = value is :record(members) and members.is_empty()
  match keyword {
    "minimum" | "maximum" | "multipleOf" | "maxLength" | "maxItems" | "maxProperties" => true
    "pattern" | "not" | "contains" | "prefixItems" | "$recursiveRef" | "$dynamicRef" => true
    "exclusiveMinimum" | "exclusiveMaximum" => @number > 4 or value is not :scalar(:bool(_))
    "minLength" | "minItems" | "minProperties" =>
      not (value is :scalar(:number(least)) and least.spelling == "0")
    "uniqueItems" => value is not :scalar(:bool(false))
    "patternProperties" | "dependencies" | "dependentRequired" | "dependentSchemas" => not is_empty
    "propertyNames" | "unevaluatedItems" | "unevaluatedProperties" =>
      not (is_empty or value is :scalar(:bool(true)))
    "if" => keywords.has("then") or keywords.has("else")
    "items" => value is :list(_) and @number < 2020
    "const" => value is not :scalar(_)
    "enum" => value is :list(items) and items.any(item => item is not :scalar(_))
    else => false
  }
}

// What a value in the text is for. A list in a schema's place is a list of schemas.
pub type Role = schema | named_schemas | other

pub fn Draft.role_of(self, keyword: Str) -> Role {
  if @lacks(keyword) { return :other }

  match keyword {
    "allOf" | "anyOf" | "oneOf" | "not" | "if" | "then" | "else" | "contentSchema" => :schema
    "items" | "prefixItems" | "additionalItems" | "unevaluatedItems" | "contains" => :schema
    "additionalProperties" | "unevaluatedProperties" | "propertyNames" => :schema
    "properties" | "patternProperties" | "dependencies" | "dependentSchemas" => :named_schemas
    "definitions" | "$defs" => :named_schemas
    else => :other
  }
}
