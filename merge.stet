// Merges what two branches know of one record.

import ./conflict { Conflict, MergeFailed, Renumbering, Side }
import ./field { Field, Origin }
import ./numbering { Numbering }
import ./record { Record }

internal data MergedRecord { record: Record, renumberings: List<Renumbering> }

internal fn merge_records(ours: Record, theirs: Record, numbering: Numbering) -> MergedRecord
    fails MergeFailed {
  var conflicts = List<Conflict>()
  history = ours.history.merged_with(theirs.history) else {
    conflicts.push(:record_renamed_twice(ours.history, theirs.history))
    ours.history
  }

  name = history.name()
  conflicts.append(number_conflicts(name, ours, theirs))
  fields = join_fields(name, ours, theirs, edit conflicts)
  conflicts.append(name_conflicts(name, fields.values(), [ours.by_origin(), theirs.by_origin()]))
  if not conflicts.is_empty() { fail MergeFailed { conflicts } }

  var places = Places {}
  places.add_published(ours)
  places.add_published(theirs)
  places.add_drafts(ours, theirs)
  places.add_displaced(name, ours, theirs, numbering)

  var by_number = Map<Int, Field>()
  for number, origin in places.origins { by_number[number] = Field { ..fields[origin], number } }
  record = Record { history, by_number }
  renumberings = moves(:ours, ours, record, places) + moves(:theirs, theirs, record, places)
  MergedRecord { record, renumberings }
}

fn number_conflicts(record: Str, ours: Record, theirs: Record) -> List<Conflict> {
  var conflicts = List<Conflict>()
  for number in ours.numbers() {
    our = ours.by_number[number]
    their = theirs.by_number.get(number) else continue
    if our.is_published() and their.is_published() and our.origin != their.origin {
      conflicts.push(:number_published_twice(record, our, their))
    }
  }

  conflicts
}

// Returns each field once, with all that either branch knows of it. Its number isn't settled yet.
fn join_fields(
  record: Str,
  ours: Record,
  theirs: Record,
  edit conflicts: List<Conflict>,
) -> Map<Origin, Field> {
  var fields = ours.by_origin()
  for number in theirs.numbers() {
    their = theirs.by_number[number]
    if edit fields.get(their.origin) is some(our) {
      if our.is_published() and their.is_published() and our.number != their.number {
        conflicts.push(:field_published_twice(record, our, their))
      }

      match our.history.merged_with(their.history) {
        some(history) => our.history = history
        none => conflicts.push(:field_renamed_twice(record, our, their))
      }

      if not our.is_published() { our.published_in = their.published_in }
    } else {
      fields[their.origin] = their
    }
  }

  fields
}

// Two live fields can't have one name. Nor can a live field have a name that a published one used
// to have, unless a branch declared that reuse.
fn name_conflicts(record: Str, fields: [Field], branches: [Map<Origin, Field>]) -> List<Conflict> {
  var holders = Map<Text, List<Int>>()
  for at, field in fields {
    for name in field.history.names() { holders.get_or_insert(name, []).push(at) }
  }

  var conflicts = List<Conflict>()
  for at, taker in fields {
    if not taker.is_live() { continue }
    for other in holders[taker.name()] {
      holder = fields[other]
      is_conflict = if holder.is_live_as(taker.name()) {
        other < at  // Each pair is reported once, and a field isn't paired with itself.
      } else {
        holder.is_published() and not branches.any(branch => has_reuse(branch, taker, holder))
      }

      if is_conflict { conflicts.push(:name_taken(record, taker, holder)) }
    }
  }

  conflicts
}

// Says whether the taker's name had already passed to it from the holder on this branch.
fn has_reuse(branch: Map<Origin, Field>, taker: Field, holder: Field) -> Bool {
  branch.get(taker.origin) is some(taker_there)
    and taker_there.is_live_as(taker.name())
    and branch.get(holder.origin) is some(holder_there)
    and holder_there.history.has_had(taker.name())
}

// The numbers that have been settled so far, in both directions.
type Places { origins: Map<Int, Origin> = Map(), numbers: Map<Origin, Int> = Map() }

// Does nothing if the number is taken or the field has one already.
fn Places.offer(edit self, number: Int, origin: Origin) {
  if @origins.has(number) or @numbers.has(origin) { return }
  @origins[number] = origin
  @numbers[origin] = number
}

fn Places.add_published(edit self, record: Record) {
  for number, field in record.by_number {
    if field.is_published() { @offer(number, field.origin) }
  }
}

// Our unpublished fields have the first choice. But one that's on both branches takes the number
// that they gave it, if that makes room for a field that only they have. So a branch that has
// already been merged into theirs accepts what that merge decided.
fn Places.add_drafts(edit self, ours: Record, theirs: Record) {
  our_fields = ours.by_origin()
  their_fields = theirs.by_origin()
  for number, field in ours.by_number {
    their = their_fields.get(field.origin) else continue
    rival = theirs.by_number.get(number) else continue
    if not our_fields.has(rival.origin) and not ours.by_number.has(their.number) {
      @offer(their.number, field.origin)
    }
  }

  for number, field in ours.by_number { @offer(number, field.origin) }
  for number, field in theirs.by_number { @offer(number, field.origin) }
}

// Gives each field that's left a number that neither branch has used.
fn Places.add_displaced(edit self, record: Str, ours: Record, theirs: Record, numbering: Numbering)
    fails MergeFailed {
  var highest = (ours.numbers() + theirs.numbers()).max()
  for field in ours.fields() + theirs.fields() {
    if @numbers.has(field.origin) { continue }
    number = numbering.next_after(highest)
      else fail MergeFailed { conflicts: [:out_of_numbers(record, field)] }

    @offer(number, field.origin)
    highest = number
  }
}

fn moves(side: Side, before: Record, merged: Record, places: Places) -> List<Renumbering> {
  var renumberings = List<Renumbering>()
  for from in before.numbers() {
    to = places.numbers[before.by_number[from].origin]
    if to != from {
      renumberings.push(Renumbering {
        record: merged.name(),
        side,
        from,
        field: merged.by_number[to],
      })
    }
  }

  renumberings
}
