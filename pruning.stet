// Removes the records that no document can satisfy from a schema.
//
// Such a record still requires its fields, so a document could be faulted for lacking one that no
// document of the version has.

import ./observation { Step, is_required }
import ./schema { Field, Record, Schema, has_a_document, have_same_documents, list_of, nothing }
import ./searching/search { example }

// This is as many keys as a Map can hold. It matters to the proofs that build a document.
pub const most_keys = (1 << 32) - 1

// No record, at any depth, requires a field that can't hold anything, or has no room for a key.
pub spec fn is_pruned(schema: Schema) -> Bool {
  match schema {
    :list(each) => is_pruned(each)
    :one_of(options) => every option in options { is_pruned(option) }
    :record(record) => is_pruned(record.others)
      and record.fields.size < most_keys
      and every _, field in record.fields {
        is_pruned(field.schema) and (not field.is_required or has_a_document(field.schema))
      }
    else => true
  }
}

pub spec fn is_pruning_of(pruned: Schema, schema: Schema) -> Bool {
  is_pruned(pruned) and have_same_documents(pruned, schema) and requires_no_more(pruned, schema)
}

pub spec fn requires_no_more(pruned: Schema, schema: Schema) -> Bool {
  every path: List<Step> { is_required(schema, path) or not is_required(pruned, path) }
}

pub fn prune(schema: Schema) -> Schema {
  claim is_pruned(result)
  claim have_same_documents(result, schema)
  claim requires_no_more(result, schema)

  match schema {
    :list(each) => list_of(prune(each))
    :one_of(options) => {
      var pruned = List<Schema>()
      for option in options { pruned.push(prune(option)) }
      :one_of(pruned)
    }
    :record(record) => {
      fields = prune_fields(record.fields) else return nothing
      if fields.size == most_keys { panic("a record has too many keys") }
      :record(Box.of(Record { fields, others: prune(record.others) }))
    }
    :anything | :bool | :integer | :number | :text | :constant(_) => schema
  }
}

// Returns none if a required field can't hold anything.
fn prune_fields(fields: Map<Text, Field>) -> Map<Text, Field>? {
  claim if result is none {
    any _, field in fields { field.is_required and not has_a_document(field.schema) }
  }

  claim if result is some(pruned) {
    every key: Text { is_pruned_field(pruned.get(key), fields.get(key)) }
  }

  var pruned = Map<Text, Field>()
  for key, field in fields {
    invariant every other: Text {
      if _rest.has(other) {
        not pruned.has(other)
      } else {
        is_pruned_field(pruned.get(other), fields.get(other))
      }
    }

    schema = prune(field.schema)
    if field.is_required and example([schema], []) is none { return none }
    pruned[key] = Field { schema, is_required: field.is_required }
  }

  pruned
}

spec fn is_pruned_field(pruned: Field?, field: Field?) -> Bool {
  before = field else return pruned is none
  pruned is some(after)
    and after.is_required == before.is_required
    and is_pruning_of(after.schema, before.schema)
    and (not after.is_required or has_a_document(after.schema))
}
