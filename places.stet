// Gives each field its number in a merge, and lists those that moved.

part proofs/places

import ./conflict { MergeFailed, Renumbering, Side }
import ./field { Field }
import ./merge {
  accounts_for, agree_on_published, all_inherit, are_united, has_distinct_origins, has_origin,
  inherits, is_contested, is_keyed, is_real, is_traced,
}
import ./numbering { Numbering }
import ./origin { Origin }
import ./record { Record }

// The numbers that have been given out so far, in both directions.
internal type Places { origins: Map<Int, Origin> = Map(), numbers: Map<Origin, Int> = Map() }
  claim every origin, number in @numbers { @origins.get(number) == origin }
  claim every _, origin in @origins { @numbers.has(origin) }
  claim every method except [add_published] {
    if (old self).places_each_once() { @places_each_once() }
  }
  claim every method {
    every number, origin in old @origins { @origins.get(number) == origin }
  }

// Gives each field of either branch its number.
internal fn Places.assign(record: Str, ours: Record, theirs: Record, numbering: Numbering) -> Places
    fails MergeFailed {
  proved require every number, _ in ours.by_number { not is_contested(ours, theirs, number) }
  proved require has_distinct_origins(ours) and has_distinct_origins(theirs)
  proved require are_united(ours, theirs)
  proved require theirs.knows_its_numbers() and agree_on_published(ours, theirs)
  claim if succeeds {
    result.has_all(ours) and result.has_all(theirs) and result.places_each_once()
  }

  claim if succeeds { result.has_published(ours) and result.has_published(theirs) }
  claim if succeeds and ours.is_numbered(numbering) and theirs.is_numbered(numbering) {
    result.is_within(numbering)
  }

  claim if theirs.holds_all_of(ours) { succeeds and result.is_from(ours, theirs) }
  claim if fails MergeFailed(failure) { not failure.conflicts.is_empty() }

  spec is_numbered = ours.is_numbered(numbering) and theirs.is_numbered(numbering)
  var places = Places {}
  places.add_published(ours)
  places.add_published(theirs)
  prove places.has_published(ours)
  prove places.has_published(theirs)
  prove places.places_each_once()
  prove if is_numbered { places.is_within(numbering) }
  proof nothing_blocks(places, ours, theirs)
  places.add_drafts(ours, theirs)
  prove if is_numbered { places.is_within(numbering) }
  places.add_displaced(record, ours, theirs, numbering)
  places
}

// Does nothing if the number is taken or the field has one already.
fn Places.offer(edit self, number: Int, origin: Origin) {
  if @origins.has(number) or @numbers.has(origin) { return }
  @origins[number] = origin
  @numbers[origin] = number
}

fn Places.add_published(edit self, record: Record) {
  claim every number, field in record.by_number {
    if field.is_published() { @origins.has(number) }
  }

  claim every number, origin in @origins {
    (old @origins).has(number)
      or (record.by_number.get(number) is some(field)
        and field.is_published()
        and field.origin == origin)
  }

  for number, field in record.by_number {
    if field.is_published() and not @origins.has(number) {
      @origins[number] = field.origin
      @numbers[field.origin] = number
    }
  }
}

// Our unpublished fields keep our numbers, where no published field has them. A field that this
// leaves without a number takes theirs, if the fields in its way can all take theirs too.
fn Places.add_drafts(edit self, ours: Record, theirs: Record) {
  claim if theirs.knows_its_numbers() {
    every number, _ in @origins {
      (old @origins).has(number) or ours.by_number.has(number) or theirs.by_number.has(number)
    }
  }

  claim if (old self).is_unblocked(ours, theirs) {
    @has_all(ours) and @has_all(theirs) and @is_from(ours, theirs)
  }

  adopted = @adopted_numbers(ours, theirs)
  for at, number in adopted {
    invariant if (old self).is_unblocked(ours, theirs) {
      @has_adopted(old self, adopted[..at], theirs)
    }

    @offer(number, theirs.by_number[number].origin)
  }

  proof if (old self).is_unblocked(ours, theirs) {
    adopting_makes_room(old self, self, adopted, ours, theirs)
  }

  spec moved = self
  for number, field in ours.by_number {
    invariant every taken, origin in @origins {
      moved.origins.get(taken) == origin or ours.by_number.get(taken)?.origin == origin
    }

    invariant every origin, _ in moved.numbers { @numbers.has(origin) }
    invariant every done, our in ours.by_number {
      _rest.has(done) or moved.origins.has(done) or @numbers.has(our.origin)
    }

    @offer(number, field.origin)
  }
}

// The numbers that go to the unpublished fields that they gave them to. Only the published fields
// may have been placed.
fn Places.adopted_numbers(self, ours: Record, theirs: Record) -> List<Int> {
  claim if @is_unblocked(ours, theirs) { @clears(result, ours, theirs) }
  claim if @is_unblocked(ours, theirs) {
    every number, field in theirs.by_number {
      @has_room_for(field.origin, ours) or result.has(number)
    }
  }

  our_numbers = ours.numbers_by_origin()
  their_numbers = theirs.numbers_by_origin()
  var adopted = List<Int>()
  for number, field in theirs.by_number {
    invariant if @is_unblocked(ours, theirs) { @clears(adopted, ours, theirs) }
    invariant if @is_unblocked(ours, theirs) {
      every done, their in theirs.by_number {
        _rest.has(done) or @has_room_for(their.origin, ours) or adopted.has(done)
      }
    }

    if @numbers.has(field.origin) { continue }
    if our_numbers.get(field.origin) is some(our) and not @origins.has(our) { continue }
    adopted.append(@chain_from(number, ours, their_numbers))
  }

  adopted
}

// Returns `first`, then their number for our field that's in its way, and so on. It's empty if that
// meets a published field, or one that only we have. No two of their fields have one number, so a
// chain never loops or joins another.
fn Places.chain_from(self, first: Int, ours: Record, their_numbers: Map<Origin, Int>) -> List<Int> {
  claim every number in result {
    if ours.by_number.get(number) is some(our) and not @numbers.has(our.origin) {
      their_numbers.get(our.origin) is some(next) and result.has(next)
    }
  }

  claim if not @origins.has(first) and @can_all_move(ours, their_numbers) { result.has(first) }

  var chain = List<Int>(), number = first
  while not @origins.has(number) {
    invariant if not @origins.has(first) and @can_all_move(ours, their_numbers) {
      not @origins.has(number)
    }

    chain.push(number)
    our = ours.by_number.get(number) else return chain
    if @numbers.has(our.origin) { return chain }  // It has left for the number that they published.
    number = their_numbers.get(our.origin) else break
  }

  []
}

// Gives each field that's left a number that neither branch has used.
fn Places.add_displaced(edit self, record: Str, ours: Record, theirs: Record, numbering: Numbering)
    fails MergeFailed {
  proved require every number, _ in @origins {
    ours.by_number.has(number) or theirs.by_number.has(number)
  }

  claim every number, _ in @origins { (old @origins).has(number) or numbering.allows(number) }
  claim if succeeds { @has_all(ours) and @has_all(theirs) }
  claim if (old self).has_all(ours) and (old self).has_all(theirs) {
    succeeds and identical(self, old self)
  }

  var highest = (ours.numbers() + theirs.numbers()).max()
  fields = ours.fields() + theirs.fields()
  for at, field in fields {
    invariant every number, _ in @origins { highest is some(top) and number <= top }
    invariant every done in fields[..at] { @numbers.has(done.origin) }
    invariant if (old self).has_all(ours) and (old self).has_all(theirs) {
      identical(self, old self)
    }

    if @numbers.has(field.origin) { continue }
    number = numbering.next_after(highest)
      else fail MergeFailed { conflicts: [:out_of_numbers(record, field)] }

    @offer(number, field.origin)
    highest = number
  }
}

internal fn Places.numbered(self, fields: Map<Origin, Field>) -> Map<Int, Field> {
  claim every number, origin in @origins {
    result.get(number) is some(field)
      and field.number == number
      and fields.get(origin) is some(joined)
      and field == Field { ..joined, number }
  }

  claim every number, _ in result { @origins.has(number) }

  var by_number = Map<Int, Field>()
  for number, origin in @origins { by_number[number] = Field { ..fields[origin], number } }
  by_number
}

internal fn moves_of(
  side: Side,
  before: Record,
  merged: Record,
  places: Places,
) -> List<Renumbering> {
  proved require every number, origin in places.origins {
    merged.by_number.get(number) is some(field)
      and field.number == number
      and field.origin == origin
  }

  proved require places.has_all(before) and all_inherit(merged, side, before)
  claim accounts_for(merged, result, side, before)
  claim if places.has_published(before) {
    every move in result { move.side == side and is_real(move, before, merged) }
  }

  var renumberings = List<Renumbering>()
  numbers = before.numbers()
  for at, from in numbers {
    invariant every done in numbers[..at] {
      if before.by_number.get(done) is some(was) {
        is_traced(merged, renumberings, side, done, was)
      }
    }

    // The proof is slow without this.
    invariant if places.has_published(before) {
      every move in renumberings { move.side == side and is_real(move, before, merged) }
    }

    origin = before.by_number[from].origin
    if merged.by_number.get(from)?.origin == origin { continue }
    field = merged.by_number[places.numbers[origin]]
    renumberings.push(Renumbering { record: merged.name(), side, from, field })
  }

  renumberings
}
