// The rule for passing a name from one field to another. A revision has to declare a reuse, the
// record remembers it (succession.stet), and a merge asks for it if the name was a published
// field's.

import ./field { Field }
import ./origin { Addition, Origin }
import ./record { Record }
import ./schema { Reason }
import ./succession { Reuse, Reuses }

// What a revision is checked against. `numbers` has the fields that have had each name before the
// revision, and `reused` the names that it lets pass to another field.
internal data Reservations { numbers: Map<Text, List<Int>>, reused: read Set<Text> }

// Says why a field can't have this name. `taker` is its number, or none for a new field.
internal fn Reservations.refusal(self, record: Record, name: Str, taker: Int?) -> Reason? {
  holder = try @blocker(record, name, taker)
  if @reused.has(name) { none } else { :name_taken(name, record.by_number[holder]) }
}

// Says whether a field gets this name by a declared reuse. A reused name that isn't needed is
// ignored, so that one that's left in can't cover a field that nobody looked at.
internal fn Reservations.is_reuse(self, record: Record, name: Str, taker: Int?) -> Bool {
  @reused.has(name) and @blocker(record, name, taker) is not none
}

// Returns the number of another field that has had this name, unless `taker` has the name already.
fn Reservations.blocker(self, record: Record, name: Str, taker: Int?) -> Int? {
  if taker is some(number) and record.by_number[number].is_live_as(name) { return none }
  (try @numbers.get(name)).last_where(other => other != taker)
}

// `namesakes` has the numbers of all the fields that have had the name, which may include the
// taker.
internal fn reuse_by(record: Record, taker: Origin, name: Str, namesakes: [Int]) -> Reuse {
  from = namesakes.map(number => record.by_number[number].origin).filter(origin => origin != taker)
  Reuse { name, taker, from }
}

// What its reuses would be, if each live field had declared one from every other that has had its
// name. A saved record that lists no reuses has these.
internal fn apparent_reuses(record: Record) -> Reuses {
  var held = List<Reuse>()
  for name, numbers in record.numbers_by_name() {
    if numbers.size == 1 { continue }
    taker = numbers.first_where(number => record.by_number[number].is_live_as(name)) else continue
    held.push(reuse_by(record, record.by_number[taker].origin, name, numbers))
  }

  var reuses = Reuses.new()
  reuses.declare(held)
  reuses
}

// A merge can't leave `taker` with a name that a published `holder` has given up, unless a revision
// declared that or a branch already had it so. `declared` is what `Reuses.taken_from` gives for it.
internal fn is_undeclared_reuse(
  taker: Field,
  holder: Field,
  declared: Set<Addition>,
  branches: [Map<Origin, Field>],
) -> Bool {
  not holder.is_live_as(taker.name())
    and holder.is_published()
    and not holder.origin.is_among(declared)
    and not branches.any(branch => has_reuse(branch, taker, holder))
}

// Says whether the taker's name had already passed to it on this branch, from a published holder.
internal fn has_reuse(branch: Map<Origin, Field>, taker: Field, holder: Field) -> Bool {
  branch.get(taker.origin) is some(taker_there)
    and taker_there.is_live_as(taker.name())
    and branch.get(holder.origin) is some(holder_there)
    and holder_there.is_published()
    and holder_there.history.has_had(taker.name())
}
