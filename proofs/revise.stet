// The terms that only the proofs inside revise.stet use.

part of revise

spec fn renames_each_once(renames: [Rename]) -> Bool {
  every later in 0..renames.size {
    every earlier in 0..later { renames[earlier].from != renames[later].from }
  }
}

spec fn restores_each_once(restores: [Restore]) -> Bool {
  every later in 0..restores.size {
    every earlier in 0..later { restores[earlier].number != restores[later].number }
  }
}

spec fn are_retired(restores: [Restore], record: Record) -> Bool {
  every restore in restores {
    record.by_number.get(restore.number) is some(field) and not field.is_live()
  }
}

spec fn indexes_live(live: Map<Text, Int>, record: Record) -> Bool {
  every number, field in record.by_number {
    not field.is_live() or live.get(field.name()) == number
  }
}

spec fn lists_each_once(entries: [FieldSpec]) -> Bool {
  every later in 0..entries.size {
    every earlier in 0..later { entries[earlier].name != entries[later].name }
  }
}

// Each name that a rename or a restore gives is in the schema, and goes to only one field.
spec fn gives_each_once(wanted: RecordSpec) -> Bool {
  (every rename in wanted.renames {
    lists(wanted.fields, rename.to)
      and (every other in wanted.renames { other.to != rename.to or other.from == rename.from })
      and (every restore in wanted.restores { restore.name != rename.to })
  })
    and every restore in wanted.restores {
      lists(wanted.fields, restore.name) and every other in wanted.restores {
        other.name != restore.name or other.number == restore.number
      }
    }
}

spec fn are_distinct(names: [Text]) -> Bool {
  every later in 0..names.size {
    every earlier in 0..later { names[earlier] != names[later] }
  }
}

// Each name that it gives is in the schema, and goes to only one field.
spec fn Plan.is_one_to_one(self) -> Bool {
  (every from, name in @renames {
    @types.has(name)
      and @given_names.has(name)
      and (every other, to in @renames { to != name or other == from })
      and (every _, restored in @restores { restored != name })
  })
    and every number, name in @restores {
      @types.has(name)
        and @given_names.has(name)
        and every other, restored in @restores { restored != name or other == number }
    }
}

spec fn Plan.has_updated(self, was: Field, field: Field) -> Bool {
  field.number == was.number and field.origin == was.origin and match @next_name(was) {
    some(name) => field.is_live_as(name) and (not was.is_live_as(name) or field.is_like(was))
    none => not field.is_live()
  }
}

// The entry is for an existing field that fits it or may move, or else for one that's really new.
spec fn is_acceptable(
  entry: FieldSpec,
  record: Record,
  kept: Map<Text, Int>,
  revision: Str,
) -> Bool {
  opaque
  match kept.get(entry.name) {
    some(number) => record.by_number.get(number) is some(field) and can_fit(field, entry)
    none => not record.has_separate_additions() or every _, field in record.by_number {
      not field.origin.is_shared_with(new_origin(entry, revision))
    }
  }
}

spec fn can_fit(field: Field, entry: FieldSpec) -> Bool {
  field.origin.type_name == entry.type_name and (fits(field, entry) or may_move(field, entry))
}

// The new field comes from an entry that isn't for an existing field.
spec fn is_from_entry(
  new_field: NewField,
  entries: [FieldSpec],
  kept: Map<Text, Int>,
  revision: Str,
) -> Bool {
  opaque
  any entry in entries {
    not kept.has(entry.name) and new_field.origin == new_origin(entry, revision)
  }
}

// The entry is for an existing field that fits it or may move, or else it's among the new fields.
spec fn is_placed(
  entry: FieldSpec,
  record: Record,
  kept: Map<Text, Int>,
  added: [NewField],
) -> Bool {
  match kept.get(entry.name) {
    some(number) => record.by_number.get(number) is some(field) and can_fit(field, entry)
    none => is_added(entry, added)
  }
}

proof fn accepted_fields_are_placed(
  record: Record,
  entries: [FieldSpec],
  kept: Map<Text, Int>,
  added: [NewField],
  revision: Str,
) {
  require every entry in entries { is_acceptable(entry, record, kept, revision) }
  require every entry in entries { kept.has(entry.name) or is_added(entry, added) }
  require every new_field in added { is_from_entry(new_field, entries, kept, revision) }
  claim every entry in entries { is_placed(entry, record, kept, added) }
  claim if record.has_separate_additions() { are_new(added, record) }
}

spec fn asks_to_move(
  entry: FieldSpec,
  record: Record,
  kept: Map<Text, Int>,
  from: Int,
  to: Int,
) -> Bool {
  kept.get(entry.name) == from
    and entry.number == to
    and to != from
    and record.by_number.get(from) is some(field)
    and may_move(field, entry)
}

spec fn is_listed_move(
  entry: FieldSpec,
  record: Record,
  kept: Map<Text, Int>,
  moves: Map<Int, Int>,
) -> Bool {
  if kept.get(entry.name) is some(from)
      and entry.number is some(to)
      and asks_to_move(entry, record, kept, from, to) {
    moves.has(from)
  }
}

spec fn has_arrived(before: Record, after: Record, from: Int, to: Int) -> Bool {
  before.by_number.get(from) is some(was)
    and after.by_number.get(to) is some(field)
    and field.is_like(was)
}

// Each field of `after` is one of `before`, at the number that the moves give it or its old one.
spec fn comes_from(before: Record, after: Record, moves: Map<Int, Int>) -> Bool {
  every number, field in after.by_number {
    any from, was in before.by_number {
      (moves.get(from) else from) == number and field.is_like(was)
    }
  }
}

proof fn moving_keeps_fields_apart(
  before: Record,
  after: Record,
  moves: Map<Int, Int>,
  added: [NewField],
) {
  require comes_from(before, after, moves)
  claim if before.has_separate_additions() { after.has_separate_additions() }
  claim if before.has_distinct_names() { after.has_distinct_names() }
  claim if are_new(added, before) { are_new(added, after) }
  claim if have_free_names(added, before) { have_free_names(added, after) }
}

// Once the moves are made, an existing field will fit the entry, or else it's among the new fields.
spec fn is_on_its_way(
  entry: FieldSpec,
  record: Record,
  moves: Map<Int, Int>,
  added: [NewField],
) -> Bool {
  (any number, field in record.by_number {
    field.is_live_as(entry.name)
      and field.origin.type_name == entry.type_name
      and (entry.number is none or entry.number == (moves.get(number) else number))
  }) or is_added(entry, added)
}

spec fn is_added(entry: FieldSpec, added: [NewField]) -> Bool {
  any new_field in added {
    new_field.origin.name == entry.name
      and new_field.origin.type_name == entry.type_name
      and new_field.number == entry.number
  }
}

// Each move is of a field that may move, and that `named` has as it was, to the schema's number.
spec fn are_asked_for(
  moves: Map<Int, Int>,
  before: Record,
  named: Record,
  wanted: RecordSpec,
) -> Bool {
  every from, to in moves {
    before.by_number.get(from) is some(was)
      and named.by_number.get(from) is some(field)
      and field.is_like(was)
      and any entry in wanted.fields { may_move(was, entry) and entry.number == to }
  }
}

// The moves leave each field that keeps its name at the schema's number, or else at its old one.
spec fn are_all_asked(moves: Map<Int, Int>, before: Record, wanted: RecordSpec) -> Bool {
  every number, was in before.by_number {
    every entry in wanted.fields {
      if was.is_live_as(entry.name) and is_left_alone(was, wanted) {
        (entry.number else number) == (moves.get(number) else number)
      }
    }
  }
}

spec fn has_made(moves: Map<Int, Int>, before: Record, after: Record) -> Bool {
  every number, _ in before.by_number {
    has_arrived(before, after, number, moves.get(number) else number)
  }
}

spec fn keeps_live(before: Record, named: Record, wanted: RecordSpec) -> Bool {
  every number, was in before.by_number {
    if was.is_live() and is_left_alone(was, wanted) { holds_as(named, number, was, was.name()) }
  }
}

proof fn moving_carries_over(
  before: Record,
  named: Record,
  after: Record,
  moves: Map<Int, Int>,
  wanted: RecordSpec,
) {
  require named.keeps_all(before) and are_asked_for(moves, before, named, wanted)
  require has_renamed(before, named, wanted.renames)
    and has_restored(before, named, wanted.restores)
  require keeps_live(before, named, wanted)
  claim if has_made(moves, named, after) { moves_as_asked(before, after, wanted) }
  claim if has_made(moves, named, after) { has_renamed(before, after, wanted.renames) }
  claim if has_made(moves, named, after) { has_restored(before, after, wanted.restores) }
  claim if has_made(moves, named, after) and are_all_asked(moves, before, wanted) {
    has_kept(before, after, wanted)
  }
}

proof fn moving_follows(
  named: Record,
  moved: Record,
  after: Record,
  moves: Map<Int, Int>,
  added: [NewField],
  entries: [FieldSpec],
) {
  require comes_from(named, moved, moves)
    and moved.knows_its_numbers()
    and after.knows_its_numbers()
  require every _, field in named.by_number { not field.is_live() or lists(entries, field.name()) }
  require every new_field in added { lists(entries, new_field.origin.name) }
  require every number, field in after.by_number {
    moved.by_number.get(number) == field or is_among(field, added)
  }

  claim if has_made(moves, named, after)
      and (every entry in entries { is_on_its_way(entry, named, moves, added) })
      and (every new_field in added { has_added(after, new_field) }) {
    follows(after, entries)
  }
}

spec fn adds_each_once(added: [NewField]) -> Bool {
  every later in 0..added.size {
    every earlier in 0..later { added[earlier].origin.name != added[later].origin.name }
  }
}

spec fn are_new(added: [NewField], record: Record) -> Bool {
  every new_field in added {
    new_field.origin.others.is_empty()
      and every _, field in record.by_number { not field.origin.is_shared_with(new_field.origin) }
  }
}

spec fn have_free_names(added: [NewField], record: Record) -> Bool {
  every new_field in added {
    every _, field in record.by_number { not field.is_live_as(new_field.origin.name) }
  }
}

spec fn has_added(record: Record, new_field: NewField) -> Bool {
  any _, field in record.by_number {
    field.origin == new_field.origin
      and field.is_live_as(new_field.origin.name)
      and (new_field.number is none or new_field.number == field.number)
  }
}

spec fn is_among(field: Field, added: [NewField]) -> Bool {
  field.is_live_as(field.origin.name)
    and any new_field in added { field.origin == new_field.origin }
}

// No two of the fields that `before` didn't have were added under one name.
spec fn adds_names_once(before: Record, after: Record) -> Bool {
  every number, field in after.by_number {
    every other, rival in after.by_number {
      before.by_number.has(number)
        or before.by_number.has(other)
        or number == other
        or field.origin.name != rival.origin.name
    }
  }
}

proof fn keeps_names_distinct(plan: Plan, before: Record, after: Record) {
  require plan.is_one_to_one()
  require every number, field in after.by_number {
    before.by_number.get(number) is some(was) and plan.has_updated(was, field)
  }

  claim if before.knows_its_numbers() and before.has_distinct_names() { after.has_distinct_names() }
}
