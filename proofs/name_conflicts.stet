// What follows for a merged record if it has no name conflicts.

part of name_conflicts

spec fn has_no_earlier_namesake(fields: [Field], at: Int) -> Bool {
  if 0 <= at < fields.size and fields[at].is_live() {
    every earlier in 0..at { not fields[earlier].is_live_as(fields[at].name()) }
  }
}

// If the field at `at` has a name that the other one has given up, that's declared or already so.
spec fn may_take(
  fields: [Field],
  at: Int,
  other: Int,
  reuses: Reuses,
  branches: [Map<Origin, Field>],
) -> Bool {
  if fields.get(at) is some(taker)
      and fields.get(other) is some(holder)
      and taker.has_name_of(holder)
      and not holder.is_live_as(taker.name()) {
    reuses.declares(taker.name(), taker.origin, holder.origin)
      or any branch in branches { has_reuse(branch, taker, holder) }
  }
}

spec fn are_guarded(fields: Map<Origin, Field>, ours: Record, theirs: Record) -> Bool {
  opaque
  every origin, taker in fields {
    every other, holder in fields {
      if origin != other and taker.has_name_of(holder) {
        ours.permits(taker.name(), origin, other) or theirs.permits(taker.name(), origin, other)
      }
    }
  }
}

internal proof fn guards_each(
  ours: Record,
  theirs: Record,
  fields: Map<Origin, Field>,
  reuses: Reuses,
  branches: [Map<Origin, Field>],
) {
  require is_keyed(fields)
  require every origin, field in fields {
    every other, rival in fields {
      if field.is_live() and rival.is_live_as(field.name()) { origin == other }
    }
  }

  require every at in 0..fields.size {
    every other in 0..fields.size { may_take(fields.values(), at, other, reuses, branches) }
  }

  require every name: Text, taker: Origin, holder: Origin {
    if reuses.declares(name, taker, holder) {
      ours.reuses.declares(name, taker, holder) or theirs.reuses.declares(name, taker, holder)
    }
  }

  require every branch in branches { ours.has_fields(branch) or theirs.has_fields(branch) }
  claim are_guarded(fields, ours, theirs)
}

internal proof fn names_stay_guarded(
  ours: Record,
  theirs: Record,
  fields: Map<Origin, Field>,
  merged: Record,
) {
  require are_guarded(fields, ours, theirs) and has_distinct_origins(merged)
  require every _, field in merged.by_number {
    fields.get(field.origin) is some(joined) and field.is_like(joined)
  }

  claim merged.guards_names(ours, theirs)
}
