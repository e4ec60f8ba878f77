// Claims about several calls. Nothing runs this code.

import ./fieldledger { Ledger, RecordSpec }
import ./record { Record }
import ./revise { follows, has_fresh_renames, has_renamed }

// Says whether a revision is accepted twice in a row. One that renames a field of an existing
// record never is, so a swap that's left in can't swap two numbers back.
pub fn is_accepted_twice(before: Ledger, first: Str, second: Str, schema: [RecordSpec]) -> Bool {
  claim if result {
    every wanted in schema {
      if before.record(wanted.renamed_from else wanted.name) is not none { renames_nothing(wanted) }
    }
  }

  var once = copy before
  once.apply(first, schema) catch _ { return false }
  var twice = copy once
  twice.apply(second, schema) catch _ { return false }
  prove every wanted in schema {
    if before.record(wanted.renamed_from else wanted.name) is not none { renames_nothing(wanted) }
  } by {
    if before.record(wanted.renamed_from else wanted.name) is some(was)
        and once.record(wanted.name) is some(middle)
        and twice.record(wanted.name) is some(last) {
      renames_only_once(was, middle, last, wanted)
    }
  }

  true
}

spec fn renames_nothing(wanted: RecordSpec) -> Bool {
  every rename in wanted.renames { rename.from == rename.to }
}

proof fn renames_only_once(before: Record, once: Record, twice: Record, wanted: RecordSpec) {
  require has_fresh_renames(before, wanted) and has_fresh_renames(once, wanted)
  require has_renamed(before, once, wanted.renames)
  require has_renamed(once, twice, wanted.renames)
  require follows(once, wanted.fields) and follows(twice, wanted.fields)
  require once.knows_its_numbers() and twice.knows_its_numbers() and twice.has_distinct_names()
  claim renames_nothing(wanted)
}
