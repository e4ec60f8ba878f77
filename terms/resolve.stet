// The terms in which claims about resolutions are stated.

part of resolve

// They share an addition, or a resolution declares them the same and they have one type and have
// had a name in common.
internal spec fn are_same(our: Field, their: Field, resolutions: [Resolution]) -> Bool {
  our.origin.is_shared_with(their.origin)
    or (has_same_field(resolutions, our.number, their.number)
      and our.origin.type_name == their.origin.type_name
      and any event in our.history.events { their.history.has_had(event.name) })
}

internal spec fn has_same_field(resolutions: [Resolution], our: Int, their: Int) -> Bool {
  any resolution in resolutions {
    resolution is :same_field(_, ours, theirs) and ours == our and theirs == their
  }
}

// Each field is made of at most one of ours and one of theirs, which are the same, and it has no
// addition that they didn't.
internal spec fn joins_as_declared(
  merged: Record,
  ours: Record,
  theirs: Record,
  resolutions: [Resolution],
) -> Bool {
  opaque
  every _, field in merged.by_number {
    has_one_of(field, ours)
      and has_one_of(field, theirs)
      and has_no_new_addition(field, ours, theirs)
      and every _, our in ours.by_number {
        every _, their in theirs.by_number {
          if field.origin.is_shared_with(our.origin) and field.origin.is_shared_with(their.origin) {
            are_same(our, their, resolutions)
          }
        }
      }
  }
}

spec fn has_one_of(field: Field, before: Record) -> Bool {
  every number, was in before.by_number {
    every other, rival in before.by_number {
      if field.origin.is_shared_with(was.origin) and field.origin.is_shared_with(rival.origin) {
        number == other
      }
    }
  }
}

spec fn has_no_new_addition(field: Field, ours: Record, theirs: Record) -> Bool {
  every addition: Addition {
    if field.origin.has(addition) {
      gives(ours, field, addition) or gives(theirs, field, addition)
    }
  }
}

spec fn gives(before: Record, field: Field, addition: Addition) -> Bool {
  any _, was in before.by_number {
    field.origin.includes(was.origin) and was.origin.has(addition)
  }
}

internal spec fn is_undeclared_contest(
  ours: Record,
  theirs: Record,
  resolutions: [Resolution],
  number: Int,
) -> Bool {
  ours.by_number.get(number) is some(our)
    and theirs.by_number.get(number) is some(their)
    and our.is_published()
    and their.is_published()
    and not are_same(our, their, resolutions)
}

// The conflicts show both fields for each number that the branches published differently.
internal spec fn shows_undeclared_contests(
  conflicts: [Conflict],
  ours: Record,
  theirs: Record,
  resolutions: [Resolution],
) -> Bool {
  every number, our in ours.by_number {
    if is_undeclared_contest(ours, theirs, resolutions, number) {
      shows_both(conflicts, our, theirs.by_number[number])
    }
  }
}
