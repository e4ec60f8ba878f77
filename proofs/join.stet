// The term and the lemma that the proof of `join_fields` uses.

part of join

// `fields` has all that a branch knew of the field `was`, and that agrees with `before`.
spec fn has_taken_in(fields: Map<Origin, Field>, before: Map<Origin, Field>, was: Field) -> Bool {
  fields.get(was.origin) is some(field)
    and field.continues(was)
    and field.history.remembers(was.history)
    and match before.get(was.origin) {
      some(our) => field.history.settles(our.history, was.history)
        and (our.published_in is none or was.published_in is none or our.number == was.number)
      none => field == was
    }
}

// `fields` is what joining their branch made of `our_fields`.
proof fn settles_each(
  ours: Record,
  theirs: Record,
  our_fields: Map<Origin, Field>,
  fields: Map<Origin, Field>,
) {
  require is_keyed(fields)
  require every _, our in ours.by_number { our_fields.get(our.origin) == our }
  require every origin, _ in our_fields { has_origin(ours, origin) }
  require every _, their in theirs.by_number { has_taken_in(fields, our_fields, their) }
  require every origin, field in fields {
    has_origin(theirs, origin) or our_fields.get(origin) == field
  }

  claim every _, field in fields { is_settled_by_origin(field, ours, theirs) }
}
