// Joins what two branches know of each field: its history, and whether it's published.

part proofs/join

import ./conflict { Conflict }
import ./field { Field }
import ./merge {
  Choices, agree_on_published, has_distinct_origins, has_origin, inherits, is_keyed,
  is_settled_by_origin,
}
import ./origin { Origin }
import ./record { Record }

// Only the published fields' numbers are final.
internal data Joined { fields: Map<Origin, Field>, conflicts: List<Conflict> }

internal fn join_fields(record: Str, ours: Record, theirs: Record, choices: Choices) -> Joined {
  proved require has_distinct_origins(ours) and has_distinct_origins(theirs)
  proved require ours.knows_its_numbers() and theirs.knows_its_numbers()
  claim is_keyed(result.fields)
  claim every _, our in ours.by_number {
    result.fields.get(our.origin) is some(field) and field.extends(our)
  }

  claim if result.conflicts.is_empty() {
    every _, their in theirs.by_number {
      result.fields.get(their.origin) is some(field) and inherits(field, :theirs, their)
    }
  }

  claim if result.conflicts.is_empty() { agree_on_published(ours, theirs) }
  claim if result.conflicts.is_empty() {
    every _, field in result.fields { is_settled_by_origin(field, ours, theirs) }
  }

  var fields = ours.by_origin(), conflicts = List<Conflict>()
  spec our_fields = fields
  numbers = theirs.numbers()
  for at, number in numbers {
    invariant every origin, our in our_fields {
      fields.get(origin) is some(field)
        and field.extends(our)
        and (not our.is_published() or field.number == our.number)
    }

    invariant every origin, field in fields {
      our_fields.get(origin) == field
        or any done in numbers[..at] { theirs.by_number.get(done)?.origin == origin }
    }

    invariant every done in numbers[..at] {
      if conflicts.is_empty() and theirs.by_number.get(done) is some(was) {
        has_taken_in(fields, our_fields, was)
      }
    }

    their = theirs.by_number[number]
    if edit fields.get(their.origin) is some(our) {
      conflicts.append(join_field(edit our, record, their, choices))
    } else {
      fields[their.origin] = their
    }
  }

  proof if conflicts.is_empty() { settles_each(ours, theirs, our_fields, fields) }
  Joined { fields, conflicts }
}

fn join_field(edit our: Field, record: Str, their: Field, choices: Choices) -> List<Conflict> {
  claim our.extends(old our)
  claim our.number
    == if their.is_published() and not (old our).is_published() {
      their.number
    } else {
      old our.number
    }

  claim if result.is_empty() { our.history.remembers(their.history) }
  claim if result.is_empty() { our.history.settles((old our).history, their.history) }
  claim if result.is_empty() and (old our).is_published() and their.is_published() {
    our.number == their.number
  }

  claim if their.is_published() { our.is_published() }

  var conflicts = List<Conflict>()
  if our.is_published() and their.is_published() and our.number != their.number {
    conflicts.push(:field_published_twice(record, our, their))
  }

  merged = our.history.merged_as_field(their.history)
    else our.history.merged_by_choice(their.history, choices.get(our.number))

  match merged {
    some(history) => our.history = history
    none => conflicts.push(:field_renamed_twice(record, our, their))
  }

  // The number goes with the release, since a conflict may show the field before it's placed.
  if their.is_published() and not our.is_published() {
    our.published_in = their.published_in
    our.number = their.number
  }

  conflicts
}
