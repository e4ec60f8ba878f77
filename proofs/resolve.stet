// How the merge of two united records is also a merge of the records as they were.

part of resolve

// The fields of this pair are one already, or may be and are declared so.
spec fn is_allowed(ours: Record, theirs: Record, resolutions: [Resolution], pair: Pair) -> Bool {
  ours.by_number.get(pair.ours) is some(our)
    and theirs.by_number.get(pair.theirs) is some(their)
    and are_same(our, their, resolutions)
}

// `left` and `right` are ready for `merge_records`.
spec fn stand_for(
  left: Record,
  right: Record,
  ours: Record,
  theirs: Record,
  resolutions: [Resolution],
) -> Bool {
  is_widened(left, ours)
    and is_widened(right, theirs)
    and left.shares_no_addition()
    and right.shares_no_addition()
    and share_as_allowed(left, right, ours, theirs, resolutions)
    and has_additions_of(left, ours, right, theirs)
    and has_additions_of(right, theirs, left, ours)
}

spec fn share_as_allowed(
  left: Record,
  right: Record,
  ours: Record,
  theirs: Record,
  resolutions: [Resolution],
) -> Bool {
  every number, one in left.by_number {
    every other, field in right.by_number {
      if one.origin.is_shared_with(field.origin) {
        is_allowed(ours, theirs, resolutions, Pair { ours: number, theirs: other })
      }
    }
  }
}

// Each field of `left` has its origin in `ours`, or that joined with its partner's in `theirs`.
spec fn has_additions_of(left: Record, ours: Record, right: Record, theirs: Record) -> Bool {
  every number, one in left.by_number {
    ours.by_number.get(number) is some(our)
      and (one.origin == our.origin or any other, field in right.by_number {
        field.origin == one.origin
          and theirs.by_number.get(other) is some(their)
          and one.origin.is_union_of(our.origin, their.origin)
      })
  }
}

proof fn plain_records_stand(ours: Record, theirs: Record, resolutions: [Resolution]) {
  require ours.shares_no_addition() and theirs.shares_no_addition()
  require every _, field in ours.by_number { field.origin.others.is_empty() }
  require every _, field in theirs.by_number { field.origin.others.is_empty() }
  claim stand_for(ours, theirs, ours, theirs, resolutions)
  claim are_united(ours, theirs)
}

proof fn united_records_stand(
  left: Record,
  right: Record,
  ours: Record,
  theirs: Record,
  resolutions: [Resolution],
  pairs: [Pair],
) {
  require ours.shares_no_addition() and theirs.shares_no_addition()
  require is_widened(left, ours) and is_widened(right, theirs)
  require is_matching(pairs, ours, theirs) and have_paired_origins(left, right, ours, theirs, pairs)
  require every pair in pairs { is_allowed(ours, theirs, resolutions, pair) }
  claim stand_for(left, right, ours, theirs, resolutions)
  claim if lists_known(pairs, ours, theirs) { are_united(left, right) }

  uniting_keeps_fields_apart(left, right, ours, theirs, pairs)
}

proof fn contests_remain(
  left: Record,
  right: Record,
  ours: Record,
  theirs: Record,
  resolutions: [Resolution],
) {
  require stand_for(left, right, ours, theirs, resolutions)
  claim every number, _ in ours.by_number {
    if is_undeclared_contest(ours, theirs, resolutions, number) {
      is_contested(left, right, number)
    }
  }
}

// A merged field that shares an addition with one of `before` has that one's origin in `after`.
spec fn is_found_by_origin(merged: Record, after: Record, before: Record) -> Bool {
  every _, field in merged.by_number {
    every number, was in before.by_number {
      after.by_number.get(number) is some(one)
        and field.origin.is_shared_with(was.origin) == (field.origin == one.origin)
    }
  }
}

spec fn has_origins_of(merged: Record, left: Record, right: Record) -> Bool {
  every _, field in merged.by_number {
    has_origin(left, field.origin) or has_origin(right, field.origin)
  }
}

proof fn finds_by_origin(merged: Record, left: Record, right: Record, ours: Record) {
  require is_widened(left, ours) and left.shares_no_addition() and are_united(left, right)
  require has_origins_of(merged, left, right)
  claim is_found_by_origin(merged, left, ours)
}

proof fn stays_separate(merged: Record, left: Record, right: Record) {
  require left.shares_no_addition() and right.shares_no_addition() and are_united(left, right)
  require has_origins_of(merged, left, right) and has_distinct_origins(merged)
  claim merged.shares_no_addition()
}

proof fn keeps_additions(
  merged: Record,
  left: Record,
  right: Record,
  ours: Record,
  theirs: Record,
) {
  require is_widened(left, ours) and is_widened(right, theirs)
  require has_additions_of(left, ours, right, theirs)
  require all_inherit(merged, :ours, left) or all_inherit(merged, :theirs, left)
  require all_inherit(merged, :ours, right) or all_inherit(merged, :theirs, right)
  require every _, field in ours.by_number { field.knows_its_additions() }
  require every _, field in theirs.by_number { field.knows_its_additions() }
  claim every _, field in merged.by_number {
    if has_origin(left, field.origin) {
      field.knows_its_additions()
        and has_no_new_addition(field, ours, theirs)
        and has_no_new_addition(field, theirs, ours)
    }
  }
}

proof fn carries_over(merged: MergedRecord, side: Side, after: Record, before: Record) {
  require is_widened(after, before)
  require merged.record.keeps_published(after)
  require accounts_for(merged.record, merged.renumberings, side, after)
  claim merged.record.keeps_published(before)
  claim accounts_for(merged.record, merged.renumberings, side, before)
  claim every move in merged.renumberings {
    if is_real(move, after, merged.record) { is_real(move, before, merged.record) }
  }
}

proof fn settles_as_they_were(
  merged: Record,
  left: Record,
  right: Record,
  ours: Record,
  theirs: Record,
) {
  require is_widened(left, ours) and is_widened(right, theirs)
  require has_additions_of(left, ours, right, theirs)
    and has_additions_of(right, theirs, left, ours)
  require is_found_by_origin(merged, left, ours) and is_found_by_origin(merged, right, theirs)
  require every _, field in merged.by_number { is_settled_by_origin(field, left, right) }
  claim merged.settles(ours, theirs)
}

proof fn joins_only_allowed(
  merged: Record,
  left: Record,
  right: Record,
  ours: Record,
  theirs: Record,
  resolutions: [Resolution],
) {
  require left.shares_no_addition() and right.shares_no_addition()
  require share_as_allowed(left, right, ours, theirs, resolutions)
  require is_found_by_origin(merged, left, ours) and is_found_by_origin(merged, right, theirs)
  require every _, field in merged.by_number { has_no_new_addition(field, ours, theirs) }
  claim joins_as_declared(merged, ours, theirs, resolutions)
}

proof fn numbers_as_they_were(
  merged: Record,
  left: Record,
  right: Record,
  ours: Record,
  theirs: Record,
) {
  require is_widened(left, ours) and is_widened(right, theirs)
  claim if theirs.holds_all_of(ours) { right.holds_all_of(left) }
  claim if merged.has_numbers_of(left, right) { merged.has_numbers_of(ours, theirs) }
}

proof fn names_as_they_were(
  merged: Record,
  left: Record,
  right: Record,
  ours: Record,
  theirs: Record,
) {
  require is_widened(left, ours) and is_widened(right, theirs) and merged.guards_names(left, right)
  claim merged.guards_names(ours, theirs)
}

// All that `merge_resolved` claims of a merge that succeeds.
proof fn merges_as_they_were(
  merged: MergedRecord,
  left: Record,
  right: Record,
  ours: Record,
  theirs: Record,
  resolutions: [Resolution],
) {
  require ours.has_separate_additions() and theirs.has_separate_additions()
  require stand_for(left, right, ours, theirs, resolutions) and are_united(left, right)
  require has_distinct_origins(merged.record) and is_merge_of(merged.record, left, right)
  require loses_nothing(merged, left, right) and merged.record.guards_names(left, right)
  require if right.holds_all_of(left) { merged.record.has_numbers_of(left, right) }
  claim merged.record.has_separate_additions() and merged.record.settles(ours, theirs)
  claim loses_nothing(merged, ours, theirs) and merged.record.guards_names(ours, theirs)
  claim joins_as_declared(merged.record, ours, theirs, resolutions)
  claim if theirs.holds_all_of(ours) { merged.record.has_numbers_of(ours, theirs) }

  record = merged.record
  stays_separate(record, left, right)
  finds_by_origin(record, left, right, ours)    // This is for our fields.
  finds_by_origin(record, right, left, theirs)  // The same holds from their side.
  keeps_additions(record, left, right, ours, theirs)
  keeps_additions(record, right, left, theirs, ours)  // And so does this.
  carries_over(merged, :ours, left, ours)
  carries_over(merged, :theirs, right, theirs)
  settles_as_they_were(record, left, right, ours, theirs)
  joins_only_allowed(record, left, right, ours, theirs, resolutions)
  numbers_as_they_were(record, left, right, ours, theirs)
  names_as_they_were(record, left, right, ours, theirs)
}

internal spec fn loses_nothing(merged: MergedRecord, ours: Record, theirs: Record) -> Bool {
  merged.record.keeps_published(ours)
    and merged.record.keeps_published(theirs)
    and accounts_for(merged.record, merged.renumberings, :ours, ours)
    and accounts_for(merged.record, merged.renumberings, :theirs, theirs)
    and every move in merged.renumberings {
      is_real(move, if move.side == :ours { ours } else { theirs }, merged.record)
    }
}

// What holds of a merge under some resolutions also holds under more.
internal proof fn more_resolutions(
  merged: Record,
  ours: Record,
  theirs: Record,
  some_of: [Resolution],
  all: [Resolution],
) {
  require every resolution in some_of { all.has(resolution) }
  require joins_as_declared(merged, ours, theirs, some_of)
  claim joins_as_declared(merged, ours, theirs, all)
}
