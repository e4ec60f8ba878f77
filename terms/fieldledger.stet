// The terms in which the Ledger's claims are stated.

part of fieldledger

// Every number that `before` had, live or retired, still has the same meaning, events and release.
spec fn Ledger.keeps_all(self, before: Ledger) -> Bool {
  every record: Text, number: Int {
    if before.field(record, number) is some(was) {
      @field(record, number) is some(field) and field.extends(was)
    }
  }
}

// Each field of `before` is still at its number, with its meaning, events and release. Or else it
// was live and unpublished, and is unchanged at the number that the schema gives it.
spec fn Ledger.moves_as_asked(self, before: Ledger, schema: [RecordSpec]) -> Bool {
  every name: Text, number: Int {
    if before.field(name, number) is some(was) {
      (@field(name, number) is some(field) and field.extends(was)) or any wanted in schema {
        @keys.get(wanted.name) == @keys.get(name)
          and @record(name) is some(record)
          and has_moved(was, record, wanted)
      }
    }
  }
}

// Every number that `before` had published, live or retired, still has the same meaning.
spec fn Ledger.keeps_published(self, before: Ledger) -> Bool {
  every record: Text, number: Int {
    if before.field(record, number) is some(was) and was.published_in is not none {
      @field(record, number) is some(field) and field.continues(was)
    }
  }
}

// Each field that one side had is still at its number, or a renumbering says where it went.
spec fn Ledger.accounts_for(self, moves: [Renumbering], side: Side, before: Ledger) -> Bool {
  every name: Text, number: Int {
    if before.field(name, number) is some(was) {
      @record(name) is some(record) and is_traced(record, moves, side, number, was)
    }
  }
}

// No field that's live in `before` is retired here, if it has a restore that `other` doesn't hold.
spec fn Ledger.keeps_restored(self, before: Ledger, other: Ledger) -> Bool {
  every key, was in before.by_key {
    @by_key.get(key) is some(record) and record.keeps_restored(was, other.by_key.get(key))
  }
}

// The resolutions that give the record with this key, by any name that it has had.
spec fn Ledger.resolutions_for(self, key: Text, resolutions: [Resolution]) -> [Resolution] {
  opaque

  claim every resolution in result {
    resolutions.has(resolution) and @keys.get(resolution.record()) == key
  }

  claim every resolution in resolutions {
    @keys.get(resolution.record()) != key or result.has(resolution)
  }

  resolutions.filter(resolution => @keys.get(resolution.record()) == key)
}

// Two fields became one only if they were already, or were declared so, and no two of one ledger
// did.
spec fn Ledger.joins_as_declared(
  self,
  ours: Ledger,
  theirs: Ledger,
  resolutions: [Resolution],
) -> Bool {
  every key, record in @by_key {
    if ours.by_key.get(key) is some(our) and theirs.by_key.get(key) is some(their) {
      joins_as_declared(record, our, their, ours.resolutions_for(key, resolutions))
    }
  }
}

// In a record whose fields they all hold, with those that we published at our numbers, each field
// has our number or theirs.
spec fn Ledger.needs_no_new_number(self, ours: Ledger, theirs: Ledger) -> Bool {
  every key, record in @by_key {
    if ours.by_key.get(key) is some(our) and theirs.by_key.get(key) is some(their) {
      not their.holds_all_of(our) or record.has_numbers_of(our, their)
    }
  }
}

// A published field's name passed to another only if that was declared, or a ledger had it so. A
// record that only one of them has is as it was.
spec fn Ledger.guards_names(self, ours: Ledger, theirs: Ledger) -> Bool {
  every key, record in @by_key {
    if ours.by_key.get(key) is some(our) and theirs.by_key.get(key) is some(their) {
      record.guards_names(our, their)
    }
  }
}

// Both ledgers published this number, for fields that aren't the same and aren't declared so.
spec fn Ledger.contests(
  self,
  theirs: Ledger,
  resolutions: [Resolution],
  record: Text,
  number: Int,
) -> Bool {
  @keys.get(record) is some(key)
    and @field(record, number) is some(our)
    and theirs.field(record, number) is some(their)
    and our.is_published()
    and their.is_published()
    and not are_same(our, their, @resolutions_for(key, resolutions))
}

// The renumbering names a record in which an unpublished field of `before` did move as it says.
spec fn Ledger.has_made(self, move: Renumbering, before: Ledger) -> Bool {
  @keys.get(move.record) is some(key)
    and before.by_key.get(key) is some(was)
    and @by_key.get(key) is some(record)
    and is_real(move, was, record)
}

// The fields that the schema renames or restores are at their old numbers, under the names that it
// gives them. So are those that it leaves alone, unless it gives them other numbers.
spec fn Ledger.has_carried_over(self, before: Ledger, wanted: RecordSpec) -> Bool {
  if before.record(wanted.renamed_from else wanted.name) is some(was) {
    @record(wanted.name) is some(record)
      and has_renamed(was, record, wanted.renames)
      and has_restored(was, record, wanted.restores)
      and has_kept(was, record, wanted)
  }
}

// The record that the schema is about had each field that it renames, and none of those renames may
// have been done already.
spec fn Ledger.has_renamed_afresh(self, before: Ledger, wanted: RecordSpec) -> Bool {
  name_before = wanted.renamed_from else wanted.name
  if before.record(name_before) is some(was) {
    has_fresh_renames(was, wanted) and @keys.get(name_before) == @keys.get(wanted.name)
  }
}

// The record's live fields are those that the schema lists.
spec fn Ledger.follows(self, wanted: RecordSpec) -> Bool {
  @record(wanted.name) is some(record) and follows(record, wanted.fields)
}

// The record with this key has no live field.
spec fn Ledger.has_dropped(self, key: Text) -> Bool {
  if @by_key.get(key) is some(record) {
    every _, field in record.by_number { not field.is_live() }
  }
}
