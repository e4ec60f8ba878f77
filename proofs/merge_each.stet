// The terms and the lemma that only proofs use.

part of merge_each

spec fn is_made(
  move: Renumbering,
  key: Text,
  merged: Record,
  ours: Map<Text, Record>,
  theirs: Map<Text, Record>,
) -> Bool {
  side = if move.side == :ours { ours } else { theirs }
  side.get(key) is some(before) and is_real(move, before, merged)
}

spec fn are_numbered(records: Map<Text, Record>, numbering: Numbering) -> Bool {
  every _, record in records { record.is_numbered(numbering) }
}

spec fn have_distinct_names(records: Map<Text, Record>) -> Bool {
  every _, record in records { record.has_distinct_names() }
}

internal proof fn settled_record_keeps_restored(record: Record, ours: Record?, theirs: Record?) {
  require is_settled_record(record, ours, theirs)
  require if ours is some(our) { our.has_separate_additions() }
  require if theirs is some(their) { their.has_separate_additions() }
  claim if ours is some(our) { record.keeps_restored(our, theirs) }
  claim if theirs is some(their) { record.keeps_restored(their, ours) }

  if ours is some(our) and theirs is not none {
    prove every _, field in record.by_number {
      every _, was in our.by_number {
        if field.origin.is_shared_with(was.origin) and is_restored_unseen(was, field, theirs) {
          field.is_live()
        }
      }
    }
  }
}
