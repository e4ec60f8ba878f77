// What a revision tells its caller, which is worked out by comparing the records before and after.

import ./field { Field }
import ./origin { Origin }
import ./record { Record }

// A field that a revision changed. If it moved, `moved_from` is the number that it had, and nothing
// else about it changed. Otherwise the latest event in its history says how.
pub data Change { record: Text, field: Field, moved_from: Int? = none }

pub Change is Shown {
  fn text(self) -> Text {
    how = match @moved_from {
      some(from) => "moved from {from}"
      none => "{@field.history.latest().action}"
    }

    "{@record}.{@field.name()} = {@field.number}: {how}"
  }
}

// The records are by key. The changes are in order of record's name, and then of number.
internal fn changes_between(before: Map<Text, Record>, after: Map<Text, Record>) -> List<Change> {
  proved require every _, record in before {
    record.knows_its_numbers() and record.has_separate_additions()
  }

  proved require every _, record in after {
    record.knows_its_numbers() and record.has_separate_additions()
  }

  claim reports_moves(result, before, after)

  var changes = List<Change>()
  keys = after.keys().sorted_by(key => after[key].name())
  for at, key in keys {
    invariant every done in keys[..at] {
      if after.get(done) is some(record) and before.get(done) is some(was) {
        lists_moves(changes, was, record)
      }
    }

    invariant every change in changes {
      change.moved_from is none or any its_key, record in after {
        before.get(its_key) is some(was) and is_real_move(change, was, record)
      }
    }

    changes.append(changes_to(after[key], before.get(key)))
  }

  changes
}

// `before` is none for a new record.
fn changes_to(record: Record, before: read Record?) -> List<Change> {
  proved require record.knows_its_numbers() and record.has_separate_additions()
  proved require if before is some(was) { was.knows_its_numbers() and was.has_separate_additions() }
  claim if before is some(was) { lists_moves(result, was, record) }
  claim every change in result {
    change.moved_from is none or (before is some(was) and is_real_move(change, was, record))
  }

  left = if before is some(was) { numbers_left(was, record) } else { Map<Origin, Int>() }
  var changes = List<Change>()
  fields = record.fields()
  for at, field in fields {
    invariant every done in fields[..at] {
      if left.get(done.origin) is some(from) and before?.by_number.get(done.number) != done {
        changes.has(Change { record: record.name(), field: done, moved_from: from })
      }
    }

    if before is some(was) and was.by_number.get(field.number) == field { continue }
    changes.push(Change { record: record.name(), field, moved_from: left.get(field.origin) })
  }

  changes
}

// The number that each field had in `before`, if it has left it.
fn numbers_left(before: Record, after: Record) -> Map<Origin, Int> {
  claim every origin, number in result {
    before.by_number.get(number)?.origin == origin and after.by_number.get(number)?.origin != origin
  }

  claim every number, was in before.by_number {
    after.by_number.get(number)?.origin == was.origin or result.has(was.origin)
  }

  var left = Map<Origin, Int>()
  for number, was in before.by_number {
    if after.by_number.get(number) is some(field) and field.origin == was.origin { continue }
    left[was.origin] = number
  }

  left
}

// The changes have a move for each field whose number isn't what it was in `before`, and no other.
internal spec fn reports_moves(
  changes: [Change],
  before: Map<Text, Record>,
  after: Map<Text, Record>,
) -> Bool {
  (every key, record in after {
    if before.get(key) is some(was) { lists_moves(changes, was, record) }
  })
    and every change in changes {
      change.moved_from is none or any key, record in after {
        before.get(key) is some(was) and is_real_move(change, was, record)
      }
    }
}

spec fn lists_moves(changes: [Change], before: Record, after: Record) -> Bool {
  every from, was in before.by_number {
    every to, field in after.by_number {
      if field.origin == was.origin and to != from {
        changes.has(Change { record: after.name(), field, moved_from: from })
      }
    }
  }
}

spec fn is_real_move(change: Change, before: Record, after: Record) -> Bool {
  change.record == after.name()
    and change.moved_from is some(from)
    and from != change.field.number
    and before.by_number.get(from)?.origin == change.field.origin
    and after.by_number.get(change.field.number) == change.field
}
