// The terms in which claims about a merge's renumberings and conflicts are stated.

part of merge

internal spec fn accounts_for(
  merged: Record,
  moves: [Renumbering],
  side: Side,
  before: Record,
) -> Bool {
  every number, was in before.by_number { is_traced(merged, moves, side, number, was) }
}

// A field that one side had is still at its number, or a renumbering says where it went.
internal spec fn is_traced(
  merged: Record,
  moves: [Renumbering],
  side: Side,
  number: Int,
  was: Field,
) -> Bool {
  (merged.by_number.get(number) is some(field) and inherits(field, side, was))
    or any move in moves {
      move.record == merged.name()
        and move.side == side
        and move.from == number
        and inherits(move.field, side, was)
        and merged.by_number.get(move.field.number) == move.field
    }
}

// It's the same field, with every event that this side knew of. If both sides published it, it
// keeps our release.
internal spec fn inherits(field: Field, side: Side, was: Field) -> Bool {
  field.continues(was)
    and field.history.remembers(was.history)
    and (side == :theirs or was.published_in is none or field.published_in == was.published_in)
}

// The field that had the number `from` was unpublished, and now has another number, as `move` says.
internal spec fn is_real(move: Renumbering, before: Record, merged: Record) -> Bool {
  before.by_number.get(move.from) is some(was)
    and was.published_in is none
    and move.record == merged.name()
    and move.field.origin.includes(was.origin)
    and move.field.number != move.from
    and merged.by_number.get(move.field.number) == move.field
}

internal spec fn is_contested(ours: Record, theirs: Record, number: Int) -> Bool {
  ours.by_number.get(number) is some(our)
    and theirs.by_number.get(number) is some(their)
    and our.is_published()
    and their.is_published()
    and not our.origin.is_shared_with(their.origin)
}

// The conflicts show both fields for each number that the branches published differently.
internal spec fn shows_contests(conflicts: [Conflict], ours: Record, theirs: Record) -> Bool {
  every number, our in ours.by_number {
    if is_contested(ours, theirs, number) { shows_both(conflicts, our, theirs.by_number[number]) }
  }
}
