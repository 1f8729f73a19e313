// Proves that when a probe cites a field as missing, its absence makes the difference.

part of objection

// A probe's observation needs no trimming, since it stops at the first place that's at fault.
pub proof fn lone_absence_is_decisive(absence: Observation, schema: Schema, document: Value) {
  require is_pruned(schema)
    and are_true_of([absence], document)
    and are_conclusive([absence], schema)
  require if absence.found is :missing {
    not absence.path.is_empty()
      and may_hold(schema, absence.path[..absence.path.size - 1], holder_for(absence.path))
  }

  claim are_absences_decisive([absence], schema)

  if absence.found is :missing {
    holder = Observation {
      path: absence.path[..absence.path.size - 1],
      found: holder_for(absence.path),
    }

    holder_decides(document, absence.path)
    holder_can_be_there(holder.path, holder.found, schema, document)
  }
}

proof fn holder_can_be_there(path: List<Step>, holder: Found, schema: Schema, document: Value) {
  require path.size <= Size.max_items()
  require is_pruned(schema) and holder is :list | :record
  require may_hold(schema, path, holder) and is_found(document, path, holder)
  claim any value: Value { satisfies(value, schema) and is_found(value, path, holder) }

  if schema is :one_of(options) {
    prove every option in options {
      if may_hold(option, path, holder) {
        any value: Value { satisfies(value, option) and is_found(value, path, holder) }
      }
    } by {
      holder_can_be_there(path, holder, option, document)
    }
  } else {
    observations = [Observation { path, found: holder }]
    if path.first() is some(step) {
      if schema is :list(each) and step is :item(index) and document is :list(items) {
        holder_can_be_there(path[1..], holder, each, items[index])
      }

      if schema is :record(record) and step is :key(key) and document is :record(members) {
        if record.fields.get(key) is some(field) {
          holder_can_be_there(path[1..], holder, field.schema, members[key])
        } else {
          holder_can_be_there(path[1..], holder, record.others, members[key])
        }
      }

      a_document_is_left(observations, [step], schema, document)
    } else {
      a_document_is_left(observations, [], schema, document)
    }
  }
}
