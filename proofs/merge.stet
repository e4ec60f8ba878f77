// The terms that the proofs of a merge's steps share. They take two fields to be one if their
// origins are equal.

part of merge

internal spec fn is_keyed(fields: Map<Origin, Field>) -> Bool {
  every origin, field in fields { field.origin == origin }
}

internal spec fn has_distinct_origins(record: Record) -> Bool {
  every number, field in record.by_number {
    every other, rival in record.by_number { field.origin != rival.origin or number == other }
  }
}

internal spec fn has_origin(record: Record, origin: Origin) -> Bool {
  any _, field in record.by_number { field.origin == origin }
}

// Fields that share an addition have equal origins.
internal spec fn are_united(ours: Record, theirs: Record) -> Bool {
  every _, our in ours.by_number {
    every _, their in theirs.by_number {
      if our.origin.is_shared_with(their.origin) { our.origin == their.origin }
    }
  }
}

internal spec fn is_merge_of(merged: Record, ours: Record, theirs: Record) -> Bool {
  all_inherit(merged, :ours, ours)
    and all_inherit(merged, :theirs, theirs)
    and every _, field in merged.by_number { is_settled_by_origin(field, ours, theirs) }
}

// The field has the history that the fields with its origin decide.
internal spec fn is_settled_by_origin(field: Field, ours: Record, theirs: Record) -> Bool {
  opaque
  (every _, our in ours.by_number {
    every _, their in theirs.by_number {
      if our.origin == field.origin and their.origin == field.origin {
        field.history.settles(our.history, their.history)
      }
    }
  })
    and (has_origin(theirs, field.origin) or ours.has_history_of(field))
    and (has_origin(ours, field.origin) or theirs.has_history_of(field))
}

// No field was published under one number on our branch, and another on theirs.
internal spec fn agree_on_published(ours: Record, theirs: Record) -> Bool {
  every number, our in ours.by_number {
    every other, their in theirs.by_number {
      if our.origin == their.origin and our.is_published() and their.is_published() {
        number == other
      }
    }
  }
}

internal spec fn all_inherit(merged: Record, side: Side, before: Record) -> Bool {
  every _, field in merged.by_number {
    every _, was in before.by_number { field.origin != was.origin or inherits(field, side, was) }
  }
}

proof fn stays_settled(ours: Record, theirs: Record, fields: Map<Origin, Field>, merged: Record) {
  require every _, field in fields { is_settled_by_origin(field, ours, theirs) }
  require every _, field in merged.by_number {
    fields.get(field.origin) is some(joined)
      and joined.origin == field.origin
      and joined.history == field.history
  }

  claim every _, field in merged.by_number { is_settled_by_origin(field, ours, theirs) }
}
