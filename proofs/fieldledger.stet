// The terms and lemmas that only the proofs of `Ledger.apply` and `Ledger.merge` use.

part of fieldledger

// What this part of the schema should make of the ledger's record with this key, if it has one.
spec fn Ledger.leads_to(self, wanted: RecordSpec, key: Text, record: Record) -> Bool {
  opaque
  name_before = wanted.renamed_from else wanted.name
  follows(record, wanted.fields)
    and if @record(name_before) is some(was) {
      @keys.get(name_before) == key
        and has_renamed(was, record, wanted.renames)
        and has_restored(was, record, wanted.restores)
        and has_kept(was, record, wanted)
        and has_fresh_renames(was, wanted)
    }
}

// The record with this key is still `was`, or has moved just what its part of the schema asked.
spec fn is_revision_of(
  record: Record,
  was: Record,
  key: Text,
  keys: Map<Text, Text>,
  schema: [RecordSpec],
) -> Bool {
  identical(record, was) or any wanted in schema {
    keys.get(wanted.name) == key and moves_as_asked(was, record, wanted)
  }
}

proof fn retiring_moves_nothing(
  before: Ledger,
  revised: Ledger,
  after: Ledger,
  listed: Set<Text>,
  schema: [RecordSpec],
) {
  require every name, key in before.keys { revised.keys.get(name) == key }
  require every key, was in before.by_key {
    revised.by_key.get(key) is some(record)
      and is_revision_of(record, was, key, revised.keys, schema)
  }

  require every wanted in schema {
    revised.keys.get(wanted.name) is some(key) and listed.has(key)
  }

  require every key in listed { identical(after.by_key.get(key), revised.by_key.get(key)) }
  require identical(after.keys, revised.keys) and after.keeps_all(revised)
  claim after.moves_as_asked(before, schema)
  claim after.keeps_published(before)
}

// A contest is among the conflicts over records' names, or else among those within a record.
proof fn contests_are_shown(
  conflicts: [Conflict],
  of_names: [Conflict],
  of_records: [Conflict],
  ours: Ledger,
  theirs: Ledger,
  resolutions: [Resolution],
  by_record: Map<Text, List<Resolution>>,
) {
  require every conflict in of_names { conflicts.has(conflict) }
  require every conflict in of_records { conflicts.has(conflict) }
  require every name, _ in theirs.keys { ours.shows_namesakes(of_names, theirs, name) }
  require every key, given in by_record {
    every resolution in given { ours.resolutions_for(key, resolutions).has(resolution) }
  }

  require every key, our in ours.by_key {
    if theirs.by_key.get(key) is some(their) {
      shows_undeclared_contests(of_records, our, their, by_record.get(key) else [])
    }
  }

  claim every record: Text, number: Int {
    if ours.contests(theirs, resolutions, record, number)
        and ours.field(record, number) is some(our)
        and theirs.field(record, number) is some(their) {
      shows_both(conflicts, our, their)
    }
  }
}

// If each ledger has a different record under this name, the conflicts show every number that both
// of those published.
spec fn Ledger.shows_namesakes(self, conflicts: [Conflict], theirs: Ledger, name: Str) -> Bool {
  if @keys.get(name) != theirs.keys.get(name)
      and @record(name) is some(our)
      and theirs.record(name) is some(their) {
    shows_contests(conflicts, our, their)
  }
}

proof fn settling_keeps_restored(merged: Ledger, ours: Ledger, theirs: Ledger) {
  require are_settled(merged.by_key, ours.by_key, theirs.by_key)
  require every key, _ in ours.by_key { merged.by_key.has(key) }
  require every key, _ in theirs.by_key { merged.by_key.has(key) }
  claim merged.keeps_restored(ours, theirs)
  claim merged.keeps_restored(theirs, ours)

  prove every key, record in merged.by_key {
    (if ours.by_key.get(key) is some(our) { record.keeps_restored(our, theirs.by_key.get(key)) })
      and if theirs.by_key.get(key) is some(their) {
        record.keeps_restored(their, ours.by_key.get(key))
      }
  } by {
    settled_record_keeps_restored(record, ours.by_key.get(key), theirs.by_key.get(key))
  }
}
