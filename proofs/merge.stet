// The terms that only the proofs inside merge.stet use.

part of merge

spec fn is_keyed(fields: Map<Origin, Field>) -> Bool {
  every origin, field in fields {
    field.origin == origin and field.history.has_had(origin.name)
  }
}

// `fields` has all that a branch knew of the field `was`, and that agrees with `before`.
spec fn has_joined(fields: Map<Origin, Field>, before: Map<Origin, Field>, was: Field) -> Bool {
  fields.get(was.origin) is some(field)
    and field.continues(was)
    and field.history.remembers(was.history)
    and match before.get(was.origin) {
      some(our) => field.history.settles(our.history, was.history)
        and (our.published_in is none or was.published_in is none or our.number == was.number)
      none => field == was
    }
}

spec fn has_no_earlier_namesake(fields: [Field], at: Int) -> Bool {
  if 0 <= at < fields.size and fields[at].is_live() {
    every earlier in 0..at { not fields[earlier].is_live_as(fields[at].name()) }
  }
}

// No field was published under one number on our branch, and another on theirs.
spec fn agree_on_published(ours: Record, theirs: Record) -> Bool {
  every number, our in ours.by_number {
    every other, their in theirs.by_number {
      if our.origin == their.origin and our.is_published() and their.is_published() {
        number == other
      }
    }
  }
}

spec fn all_inherit(merged: Record, side: Side, before: Record) -> Bool {
  every _, field in merged.by_number {
    every _, was in before.by_number { field.origin != was.origin or inherits(field, side, was) }
  }
}

// `our_fields` is what joining our branch left, and `fields` what joining theirs then made of it.
proof fn settles_each(
  ours: Record,
  theirs: Record,
  our_fields: Map<Origin, Field>,
  fields: Map<Origin, Field>,
) {
  require is_keyed(fields)
  require every _, our in ours.by_number { our_fields.get(our.origin) == our }
  require every origin, _ in our_fields { ours.has_origin(origin) }
  require every _, their in theirs.by_number { has_joined(fields, our_fields, their) }
  require every origin, field in fields {
    theirs.has_origin(origin) or our_fields.get(origin) == field
  }

  claim every _, field in fields { is_settled(field, ours, theirs) }
}

proof fn stays_settled(ours: Record, theirs: Record, fields: Map<Origin, Field>, merged: Record) {
  require every _, field in fields { is_settled(field, ours, theirs) }
  require every _, field in merged.by_number {
    fields.get(field.origin) is some(joined)
      and joined.origin == field.origin
      and joined.history == field.history
  }

  claim merged.settles(ours, theirs)
}
