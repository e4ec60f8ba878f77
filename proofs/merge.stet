// The terms that the proofs of merge.stet use. They take two fields to be one if their origins are
// equal.

part of merge

internal spec fn is_keyed(fields: Map<Origin, Field>) -> Bool {
  every origin, field in fields { field.origin == origin }
}

internal spec fn has_distinct_origins(record: Record) -> Bool {
  every number, field in record.by_number {
    every other, rival in record.by_number { field.origin != rival.origin or number == other }
  }
}

internal spec fn has_origin(record: Record, origin: Origin) -> Bool {
  any _, field in record.by_number { field.origin == origin }
}

// Fields that share an addition have equal origins.
internal spec fn are_united(ours: Record, theirs: Record) -> Bool {
  every _, our in ours.by_number {
    every _, their in theirs.by_number {
      if our.origin.is_shared_with(their.origin) { our.origin == their.origin }
    }
  }
}

internal spec fn is_merge_of(merged: Record, ours: Record, theirs: Record) -> Bool {
  all_inherit(merged, :ours, ours)
    and all_inherit(merged, :theirs, theirs)
    and every _, field in merged.by_number { is_settled_by_origin(field, ours, theirs) }
}

// The field has the history that the fields with its origin decide.
internal spec fn is_settled_by_origin(field: Field, ours: Record, theirs: Record) -> Bool {
  opaque
  (every _, our in ours.by_number {
    every _, their in theirs.by_number {
      if our.origin == field.origin and their.origin == field.origin {
        field.history.settles(our.history, their.history)
      }
    }
  })
    and (has_origin(theirs, field.origin) or ours.has_history_of(field))
    and (has_origin(ours, field.origin) or theirs.has_history_of(field))
}

spec fn has_no_earlier_namesake(fields: [Field], at: Int) -> Bool {
  if 0 <= at < fields.size and fields[at].is_live() {
    every earlier in 0..at { not fields[earlier].is_live_as(fields[at].name()) }
  }
}

// If the field at `at` has a name that the other one has given up, that's declared or already so.
spec fn may_take(
  fields: [Field],
  at: Int,
  other: Int,
  reuses: Reuses,
  branches: [Map<Origin, Field>],
) -> Bool {
  if fields.get(at) is some(taker)
      and fields.get(other) is some(holder)
      and taker.has_name_of(holder)
      and not holder.is_live_as(taker.name()) {
    reuses.declares(taker.name(), taker.origin, holder.origin)
      or any branch in branches { has_reuse(branch, taker, holder) }
  }
}

spec fn are_guarded(fields: Map<Origin, Field>, ours: Record, theirs: Record) -> Bool {
  opaque
  every origin, taker in fields {
    every other, holder in fields {
      if origin != other and taker.has_name_of(holder) {
        ours.permits(taker.name(), origin, other) or theirs.permits(taker.name(), origin, other)
      }
    }
  }
}

proof fn guards_each(
  ours: Record,
  theirs: Record,
  fields: Map<Origin, Field>,
  reuses: Reuses,
  branches: [Map<Origin, Field>],
) {
  require is_keyed(fields)
  require every origin, field in fields {
    every other, rival in fields {
      if field.is_live() and rival.is_live_as(field.name()) { origin == other }
    }
  }

  require every at in 0..fields.size {
    every other in 0..fields.size { may_take(fields.values(), at, other, reuses, branches) }
  }

  require every name: Text, taker: Origin, holder: Origin {
    if reuses.declares(name, taker, holder) {
      ours.reuses.declares(name, taker, holder) or theirs.reuses.declares(name, taker, holder)
    }
  }

  require every branch in branches { ours.has_fields(branch) or theirs.has_fields(branch) }
  claim are_guarded(fields, ours, theirs)
}

proof fn names_stay_guarded(
  ours: Record,
  theirs: Record,
  fields: Map<Origin, Field>,
  merged: Record,
) {
  require are_guarded(fields, ours, theirs) and has_distinct_origins(merged)
  require every _, field in merged.by_number {
    fields.get(field.origin) is some(joined) and field.is_like(joined)
  }

  claim merged.guards_names(ours, theirs)
}

// No field was published under one number on our branch, and another on theirs.
internal spec fn agree_on_published(ours: Record, theirs: Record) -> Bool {
  every number, our in ours.by_number {
    every other, their in theirs.by_number {
      if our.origin == their.origin and our.is_published() and their.is_published() {
        number == other
      }
    }
  }
}

internal spec fn all_inherit(merged: Record, side: Side, before: Record) -> Bool {
  every _, field in merged.by_number {
    every _, was in before.by_number { field.origin != was.origin or inherits(field, side, was) }
  }
}

proof fn stays_settled(ours: Record, theirs: Record, fields: Map<Origin, Field>, merged: Record) {
  require every _, field in fields { is_settled_by_origin(field, ours, theirs) }
  require every _, field in merged.by_number {
    fields.get(field.origin) is some(joined)
      and joined.origin == field.origin
      and joined.history == field.history
  }

  claim every _, field in merged.by_number { is_settled_by_origin(field, ours, theirs) }
}
