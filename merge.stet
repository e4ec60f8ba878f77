// Merges what two branches know of one record, in three steps: join.stet joins the fields,
// name_conflicts.stet checks their names, and places.stet numbers them.

part proofs/merge, terms/merge

import ./conflict { Conflict, MergeFailed, Renumbering, Side, shows_both }
import ./field { Field }
import ./join { Joined, join_fields }
import ./name_conflicts { guards_each, name_conflicts, names_stay_guarded }
import ./numbering { Numbering }
import ./origin { Origin }
import ./places { Places, moves_of, placing_keeps_fields }
import ./record { Record }

internal data MergedRecord { record: Record, renumberings: List<Renumbering> }

// The name to keep if the branches' names conflict, by our number for the field. The record's own
// has no number.
internal type Choices = Map<Int?, Text>

// Two fields are one just if their origins are equal, so `unite` comes first if any were declared
// the same.
internal fn merge_records(
  ours: Record,
  theirs: Record,
  choices: Choices,
  numbering: Numbering,
) -> MergedRecord fails MergeFailed {
  proved require ours.knows_its_numbers() and has_distinct_origins(ours)
  proved require theirs.knows_its_numbers() and has_distinct_origins(theirs)
  proved require are_united(ours, theirs)
  claim if succeeds {
    has_distinct_origins(result.record) and result.record.has_distinct_names()
  }

  claim if succeeds {
    result.record.keeps_published(ours) and result.record.keeps_published(theirs)
  }

  claim if succeeds {
    accounts_for(result.record, result.renumberings, :ours, ours)
      and accounts_for(result.record, result.renumberings, :theirs, theirs)
  }

  claim if succeeds {
    every move in result.renumberings {
      is_real(move, if move.side == :ours { ours } else { theirs }, result.record)
    }
  }

  claim if succeeds and theirs.holds_all_of(ours) { result.record.has_numbers_of(ours, theirs) }
  claim if succeeds { result.record.guards_names(ours, theirs) }
  claim if succeeds { is_merge_of(result.record, ours, theirs) }
  claim if succeeds {
    result.record.history.has_names_of(ours.history, theirs.history)
  }

  claim if succeeds and ours.is_numbered(numbering) and theirs.is_numbered(numbering) {
    result.record.is_numbered(numbering)
  }

  claim if succeeds {
    every number, _ in ours.by_number { not is_contested(ours, theirs, number) }
  }

  claim if fails MergeFailed(failure) {
    not failure.conflicts.is_empty() and shows_contests(failure.conflicts, ours, theirs)
  }

  var conflicts = List<Conflict>()
  history = ours.history.merged_with(theirs.history)
    else ours.history.merged_by_choice(theirs.history, choices.get(none)) else {
      conflicts.push(:record_renamed_twice(ours.history, theirs.history))
      ours.history
    }

  name = history.name()
  conflicts.append(number_conflicts(name, ours, theirs))
  Joined { fields, conflicts: field_conflicts } = join_fields(name, ours, theirs, choices)
  conflicts.append(field_conflicts)
  reuses = ours.reuses.joined(theirs.reuses)
  branches = [ours.by_origin(), theirs.by_origin()]
  conflicts.append(name_conflicts(name, fields.values(), reuses, branches))
  if not conflicts.is_empty() { fail MergeFailed { conflicts } }

  prove every origin, field in fields {
    every other, rival in fields {
      if field.is_live() and rival.is_live_as(field.name()) { origin == other }
    }
  }

  proof guards_each(ours, theirs, fields, reuses, branches)
  places = Places.assign(name, ours, theirs, numbering)
  record = Record { history, by_number: places.numbered(fields), reuses }
  proof placing_keeps_fields(places, ours, theirs, fields, record)
  proof stays_settled(ours, theirs, fields, record)
  proof names_stay_guarded(ours, theirs, fields, record)
  renumberings = moves_of(:ours, ours, record, places) + moves_of(:theirs, theirs, record, places)
  MergedRecord { record, renumberings }
}

internal fn number_conflicts(record: Str, ours: Record, theirs: Record) -> List<Conflict> {
  claim shows_contests(result, ours, theirs)

  var conflicts = List<Conflict>()
  numbers = ours.numbers()
  for at, number in numbers {
    invariant every done in numbers[..at] {
      if is_contested(ours, theirs, done) {
        shows_both(conflicts, ours.by_number[done], theirs.by_number[done])
      }
    }

    our = ours.by_number[number]
    their = theirs.by_number.get(number) else continue
    if our.is_published() and their.is_published() and not our.origin.overlaps(their.origin) {
      conflicts.push(:number_published_twice(record, our, their))
    }
  }

  conflicts
}
