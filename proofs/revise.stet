// The terms that only the proofs inside revise.stet use.

part of revise

spec fn renames_each_once(renames: [Rename]) -> Bool {
  every later in 0..renames.size {
    every earlier in 0..later { renames[earlier].from != renames[later].from }
  }
}

spec fn restores_each_once(restores: [Restore]) -> Bool {
  every later in 0..restores.size {
    every earlier in 0..later { restores[earlier].number != restores[later].number }
  }
}

spec fn are_retired(restores: [Restore], record: Record) -> Bool {
  every restore in restores {
    record.by_number.get(restore.number) is some(field) and not field.is_live()
  }
}

spec fn indexes_live(live: Map<Text, Int>, record: Record) -> Bool {
  every number, field in record.by_number {
    not field.is_live() or live.get(field.name()) == number
  }
}

spec fn lists_each_once(entries: [FieldSpec]) -> Bool {
  every later in 0..entries.size {
    every earlier in 0..later { entries[earlier].name != entries[later].name }
  }
}

// Each name that a rename or a restore gives is in the schema, and goes to only one field.
spec fn gives_each_once(wanted: RecordSpec) -> Bool {
  (every rename in wanted.renames {
    lists(wanted.fields, rename.to)
      and (every other in wanted.renames { other.to != rename.to or other.from == rename.from })
      and (every restore in wanted.restores { restore.name != rename.to })
  })
    and every restore in wanted.restores {
      lists(wanted.fields, restore.name) and every other in wanted.restores {
        other.name != restore.name or other.number == restore.number
      }
    }
}

spec fn are_distinct(names: [Text]) -> Bool {
  every later in 0..names.size {
    every earlier in 0..later { names[earlier] != names[later] }
  }
}

// Each name that it gives is in the schema, and goes to only one field.
spec fn Plan.is_one_to_one(self) -> Bool {
  (every from, name in @renames {
    @types.has(name)
      and @declared_names.has(name)
      and (every other, to in @renames { to != name or other == from })
      and (every _, restored in @restores { restored != name })
  })
    and every number, name in @restores {
      @types.has(name)
        and @declared_names.has(name)
        and every other, restored in @restores { restored != name or other == number }
    }
}

spec fn Plan.has_updated(self, was: Field, field: Field) -> Bool {
  field.number == was.number and field.origin == was.origin and match @next_name(was) {
    some(name) => field.is_live_as(name)
    none => not field.is_live()
  }
}

// The entry is for an existing field that fits it, or else it's among the additions.
spec fn is_placed(
  entry: FieldSpec,
  record: Record,
  kept: Map<Text, Int>,
  added: [Addition],
) -> Bool {
  match kept.get(entry.name) {
    some(number) => record.by_number.get(number) is some(field) and fits(field, entry)
    none => any addition in added {
      addition.origin.name == entry.name
        and addition.origin.type_name == entry.type_name
        and addition.number == entry.number
    }
  }
}

spec fn adds_each_once(added: [Addition]) -> Bool {
  every later in 0..added.size {
    every earlier in 0..later { added[earlier].origin.name != added[later].origin.name }
  }
}

spec fn are_new(added: [Addition], record: Record) -> Bool {
  every addition in added {
    addition.origin.others.is_empty()
      and every _, field in record.by_number { not field.origin.is_shared_with(addition.origin) }
  }
}

spec fn lists_sources(sources: [Source], record: Record, number: Int, type_name: Str) -> Bool {
  if record.by_number.get(number) is some(field) and field.origin.type_name == type_name {
    every source: Source { not field.origin.has(source) or sources.has(source) }
  }
}

spec fn have_free_names(added: [Addition], record: Record) -> Bool {
  every addition in added {
    every _, field in record.by_number { not field.is_live_as(addition.origin.name) }
  }
}

spec fn has_added(record: Record, addition: Addition) -> Bool {
  any _, field in record.by_number {
    field.origin == addition.origin
      and field.is_live_as(addition.origin.name)
      and (addition.number is none or addition.number == field.number)
  }
}

spec fn is_among(field: Field, added: [Addition]) -> Bool {
  field.is_live_as(field.origin.name) and any addition in added { field.origin == addition.origin }
}

// No two of the fields that `before` didn't have were added under one name.
spec fn adds_names_once(before: Record, after: Record) -> Bool {
  every number, field in after.by_number {
    every other, rival in after.by_number {
      before.by_number.has(number)
        or before.by_number.has(other)
        or number == other
        or field.origin.name != rival.origin.name
    }
  }
}

proof fn keeps_names_distinct(plan: Plan, before: Record, after: Record) {
  require plan.is_one_to_one()
  require every number, field in after.by_number {
    before.by_number.get(number) is some(was) and plan.has_updated(was, field)
  }

  claim if before.knows_its_numbers() and before.has_distinct_names() { after.has_distinct_names() }
}
