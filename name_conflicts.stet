// Checks the names that a merge would leave a record's fields with.

part proofs/name_conflicts

import ./conflict { Conflict }
import ./field { Field }
import ./history { index_names, is_indexed }
import ./merge { has_distinct_origins, is_keyed }
import ./origin { Origin }
import ./record { Record }
import ./reuse { has_reuse, is_undeclared_reuse }
import ./succession { Reuses }

// Checks each live field against every field that has had its name.
internal fn name_conflicts(
  record: Str,
  fields: [Field],
  reuses: Reuses,
  branches: [Map<Origin, Field>],
) -> List<Conflict> {
  claim if result.is_empty() {
    every at in 0..fields.size { has_no_earlier_namesake(fields, at) }
  }

  claim if result.is_empty() {
    every at in 0..fields.size {
      every other in 0..fields.size { may_take(fields, at, other, reuses, branches) }
    }
  }

  positions = positions_by_name(fields)
  var conflicts = List<Conflict>()
  for at, taker in fields {
    invariant if conflicts.is_empty() {
      every done in 0..at { has_no_earlier_namesake(fields, done) }
    }

    invariant if conflicts.is_empty() {
      every done in 0..at {
        every other in 0..fields.size { may_take(fields, done, other, reuses, branches) }
      }
    }

    if not taker.is_live() { continue }
    declared = reuses.taken_from(taker.name(), taker.origin)
    rivals = positions[taker.name()].filter(other => {
      is_live_clash(fields, at, other)
        or is_undeclared_reuse(taker, fields[other], declared, branches)
    })

    conflicts.append(rivals.map(other => :name_taken(record, taker, fields[other])))
  }

  conflicts
}

// For each name, the positions of the fields that have had it.
fn positions_by_name(fields: [Field]) -> Map<Text, List<Int>> {
  claim every at in 0..fields.size { is_indexed(result, fields[at].history, at) }

  var positions = Map<Text, List<Int>>()
  for at, field in fields { index_names(edit positions, field.history, at) }

  positions
}

// Two live fields can't have one name. Only the later one clashes, so that a pair is reported once.
fn is_live_clash(fields: [Field], at: Int, other: Int) -> Bool {
  other < at and fields[other].is_live_as(fields[at].name())
}
