// The terms in which claims about a revision are stated.

part of revise

// The live fields are the schema's, with its types and any numbers that it chose.
internal spec fn follows(record: Record, entries: [FieldSpec]) -> Bool {
  (every entry in entries {
    any _, field in record.by_number { field.is_live_as(entry.name) and fits(field, entry) }
  })
    and every _, field in record.by_number {
      if field.is_live() { lists(entries, field.name()) }
    }
}

spec fn fits(field: Field, entry: FieldSpec) -> Bool {
  field.origin.type_name == entry.type_name
    and (entry.number is none or entry.number == field.number)
}

spec fn lists(entries: [FieldSpec], name: Str) -> Bool {
  any entry in entries { entry.name == name }
}

// Each field is still at its number, with its meaning, events and release. Or else it was live and
// unpublished, and is unchanged at the number that the schema gives its name.
internal spec fn moves_as_asked(before: Record, after: Record, wanted: RecordSpec) -> Bool {
  opaque
  every number, was in before.by_number {
    (after.by_number.get(number) is some(field) and field.extends(was))
      or has_moved(was, after, wanted)
  }
}

internal spec fn has_moved(was: Field, after: Record, wanted: RecordSpec) -> Bool {
  was.published_in is none and any entry in wanted.fields {
    was.is_live_as(entry.name)
      and entry.number is some(to)
      and after.by_number.get(to) is some(field)
      and field.is_like(was)
  }
}

// Each field that a rename gives a different name has that name, at its old number.
internal spec fn has_renamed(before: Record, after: Record, renames: [Rename]) -> Bool {
  opaque
  every rename in renames {
    every number, was in before.by_number {
      if was.is_live_as(rename.from) and rename.to != rename.from {
        holds_as(after, number, was, rename.to)
      }
    }
  }
}

// The field that `was` became has this number, and is live under this name.
spec fn holds_as(record: Record, number: Int, was: Field, name: Str) -> Bool {
  record.by_number.get(number) is some(field) and field.extends(was) and field.is_live_as(name)
}

// Each rename is of a live field, and none may be left over from an earlier revision.
internal spec fn has_fresh_renames(record: Record, wanted: RecordSpec) -> Bool {
  opaque
  every rename in wanted.renames {
    has_live(record, rename.from) and not may_be_left_over(record, wanted, rename)
  }
}

spec fn has_live(record: Record, name: Str) -> Bool {
  any _, field in record.by_number { field.is_live_as(name) }
}

// The field that has the new name once had the old one, and the schema gives that name no number.
spec fn may_be_left_over(record: Record, wanted: RecordSpec, rename: Rename) -> Bool {
  rename.from != rename.to
    and (any _, field in record.by_number {
      field.is_live_as(rename.to) and field.history.has_had(rename.from)
    })
    and every entry in wanted.fields { entry.name != rename.to or entry.number is none }
}

// A live field stays live if the schema still lists its name and type, and no rename or restore
// takes that name or gives it to another. It has the number that the schema gives, or its old one.
internal spec fn has_kept(before: Record, after: Record, wanted: RecordSpec) -> Bool {
  opaque
  every number, was in before.by_number {
    every entry in wanted.fields {
      if was.is_live_as(entry.name) and is_left_alone(was, wanted) {
        holds_as(after, entry.number else number, was, entry.name)
      }
    }
  }
}

spec fn is_left_alone(field: Field, wanted: RecordSpec) -> Bool {
  (any entry in wanted.fields {
    entry.name == field.name() and entry.type_name == field.origin.type_name
  })
    and (every rename in wanted.renames {
      (rename.from == field.name()) == (rename.to == field.name())
    })
    and every restore in wanted.restores { restore.name != field.name() }
}

// Each restore brings back the retired field that had its number.
internal spec fn has_restored(before: Record, after: Record, restores: [Restore]) -> Bool {
  opaque
  every restore in restores {
    before.by_number.get(restore.number) is some(was)
      and not was.is_live()
      and holds_as(after, restore.number, was, restore.name)
  }
}
