// The terms that only the proof of `Ledger.apply` uses.

part of fieldledger

// What this part of the schema should make of the ledger's record with this key, if it has one.
spec fn Ledger.leads_to(self, wanted: RecordSpec, key: Text, record: Record) -> Bool {
  opaque
  name_before = wanted.renamed_from else wanted.name
  follows(record, wanted.fields)
    and if @record(name_before) is some(was) {
      @keys.get(name_before) == key
        and has_renamed(was, record, wanted.renames)
        and has_restored(was, record, wanted.restores)
        and has_kept(was, record, wanted)
        and has_fresh_renames(was, wanted)
    }
}

// The record with this key is still `was`, or has moved just what its part of the schema asked.
spec fn is_revision_of(
  record: Record,
  was: Record,
  key: Text,
  keys: Map<Text, Text>,
  schema: [RecordSpec],
) -> Bool {
  identical(record, was) or any wanted in schema {
    keys.get(wanted.name) == key and moves_as_asked(was, record, wanted)
  }
}

proof fn retiring_moves_nothing(
  before: Ledger,
  revised: Ledger,
  after: Ledger,
  listed: Set<Text>,
  schema: [RecordSpec],
) {
  require every name, key in before.keys { revised.keys.get(name) == key }
  require every key, was in before.by_key {
    revised.by_key.get(key) is some(record)
      and is_revision_of(record, was, key, revised.keys, schema)
  }

  require every wanted in schema {
    revised.keys.get(wanted.name) is some(key) and listed.has(key)
  }

  require every key in listed { identical(after.by_key.get(key), revised.by_key.get(key)) }
  require identical(after.keys, revised.keys) and after.keeps_all(revised)
  claim after.moves_as_asked(before, schema)
  claim after.keeps_published(before)
}
