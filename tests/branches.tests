// Three branches revise, publish and merge at random, beside a plain model of what each has done.

import fieldledger {
  Conflict, Ledger, Numbering, Origin, Reason, RecordSpec, Renumbering, Side, Span,
}
import random
import ./model { KnownRecord, join, names, numbers_above, published_twice }

// `allowed` spells out the ledger's numbering, as far as a run can get.
data Branch { ledger: Ledger, allowed: List<Int>, known: List<KnownRecord> = [] }

const record_names: List<Text> = ["P", "Q", "R", "S", "T"]

fn Branch.new(has_few_numbers: Bool) -> Branch {
  if not has_few_numbers {
    return Branch { ledger: Ledger.new(), allowed: List.filled_by(200, at => at + 1) }
  }

  excluded = [Span { first: 9, last: 10 }, Span { first: 4, last: 4 }]
  Branch {
    ledger: Ledger.new(Numbering { first: 2, last: 14, excluded }),
    allowed: [2, 3, 5, 6, 7, 8, 11, 12, 13, 14],
  }
}

test "branches agree with the model, whatever they do" (
  seed: u64,
  has_few_numbers: Bool,
  has_one_label: Bool,
  has_one_record: Bool,
) {
  var rng = random.new(seed), branches = List.filled(3, Branch.new(has_few_numbers))
  usable = record_names.first_items(if has_one_record { 1 } else { record_names.size })
  for turn in 0..40 {
    other = copy branches[rng.below(3)]
    edit branch = branches[rng.below(3)]
    match rng.below(11) {
      0 => branch.publish("release {turn}")
      1..=4 => branch.merge_both_ways(other)
      5 => branch = Branch { ..other, ledger: Ledger.from_json(other.ledger.to_json()) }
      else => branch.revise(edit rng, if has_one_label { "fix" } else { "turn {turn}" }, usable)
    }

    branch.expect_agreement()
  }
}

fn Branch.expect_agreement(self) {
  expect @ledger.records().map(record => "{record.name()}")
    == @known.map(known => known.name).sorted()

  for name in record_names {
    match @known.first_where(known => known.has_had(name)) {
      some(known) => @expect_record(name, known)
      none => expect @ledger.record(name) is none
    }
  }

  expect Ledger.from_json(@ledger.to_json()) == @ledger
}

// `name` is any name that the record has had.
fn Branch.expect_record(self, name: Str, model: KnownRecord) {
  record = @ledger.record(name) else panic("record {name} was lost")
  expect record.name() == model.name
  expect record.fields().map(field => field.number)
    == model.fields.map(known => known.number).sorted()

  var live = Map<Text, Int>()
  for known in model.fields {
    field = @ledger.field(name, known.number) else panic("number {known.number} was lost")
    expect field.number == known.number and @allowed.has(field.number)
    expect field.origin == known.origin and field.type_name() == known.origin.type_name
    expect field.published_in == known.release and field.is_published() == known.is_published()
    expect Set.of(field.history.events) == known.events
    expect Set.of(field.history.names()) == Set.of(known.events.map(event => event.name))
    expect field.is_live() == (known.name is not none)
    if known.name is some(live_name) { live[live_name] = known.number }
  }

  expect record.live_numbers() == live
  for field_name in names {
    expect @ledger.number(name, field_name) == live.get(field_name)
  }
}

fn Branch.find(self, key: Str) -> KnownRecord? { @known.first_where(known => known.key == key) }

fn Branch.publish(edit self, release: Str) {
  @ledger.publish(release)
  for edit known in @known { known.publish(release) }
}

// Adds, drops, renames and revises records. Any that it adds or renames gets a `usable` name.
fn Branch.revise(edit self, edit rng: random.Rng, revision: Str, usable: [Text]) {
  var next = copy @known, schema = List<RecordSpec>(), problems = List<Text>()
  name = usable[rng.below(usable.size)]
  holder = next.find_where(known => known.has_had(name))
  if holder is none and (next.size < 2 or rng.below(6) == 0) {
    next.push(KnownRecord.new(revision, name))
  }

  var may_rename = next.size == @known.size
  for at, edit known in next {
    if at < @known.size and rng.below(12) == 0 {
      known.drop(revision)
      continue
    }

    var renamed_from: Text? = none
    if may_rename and (holder else at) == at and known.name != name and rng.below(6) == 0 {
      renamed_from = known.name
      known.rename(revision, name)
      may_rename = false
    }

    revised = known.revise(edit rng, revision, @allowed)
    schema.push(RecordSpec { ..revised.wanted, renamed_from })
    problems.extend(revised.problems.map(problem => "{known.name}: {problem}"))
  }

  rng.shuffle(edit schema)
  @expect_reuse_is_needed(revision, schema)
  @apply(revision, schema, next, problems)
}

fn Branch.expect_reuse_is_needed(self, revision: Str, schema: [RecordSpec]) {
  for at, wanted in schema {
    if wanted.reused_names.is_empty() { continue }
    var tried = copy @ledger, undeclared = copy schema
    _ = undeclared[at].reused_names.remove(0)
    expect tried.apply(revision, undeclared) fails _
    expect tried == @ledger
  }
}

fn Branch.apply(
  edit self,
  revision: Str,
  schema: [RecordSpec],
  next: [KnownRecord],
  problems: [Text],
) {
  before = copy @ledger
  changes = @ledger.apply(revision, schema) catch refused {
    found = refused.problems.map(problem => "{problem.record}: {reason_words(problem.reason)}")
    expect found.sorted() == problems.sorted()
    expect @ledger == before
    return
  }

  expect problems.is_empty()
  expected = next.flat_map(record => {
    record.fields
      .filter(known => @find(record.key)?.find(known.origin) != known)
      .map(known => (record.name, known.number))
  })

  expect changes.map(change => (change.record, change.field.number)) == expected.sorted()
  expect changes.all(change => @ledger.field(change.record, change.field.number) == change.field)
  @known = next

  // Applying it again is refused, or changes nothing.
  var again = copy @ledger
  _ = again.apply(revision, schema) catch _ {}
  expect again == @ledger
}

fn reason_words(reason: Reason) -> Text {
  match reason {
    :number_taken(_, holder) => "{holder.number} is taken"
    :number_not_allowed(_, number) => "{number} isn't allowed"
    :out_of_numbers(name) => "no number for {name}"
    else => "{reason}"
  }
}

fn Branch.merge_both_ways(edit self, theirs: Branch) {
  expect @conflicts_with(theirs).is_empty() == theirs.conflicts_with(self).is_empty()

  var reversed = copy theirs
  reversed.merge(self)
  @merge(theirs)
}

// The two branches' versions of each record. One that a branch doesn't have is there with no
// fields.
fn Branch.pairs(self, theirs: Branch) -> List<(KnownRecord, KnownRecord)> {
  only_theirs = theirs.known.filter(their => @find(their.key) is none)
  @known.map(our => (our, theirs.find(our.key) else KnownRecord { ..our, fields: [] }))
    + only_theirs.map(their => (KnownRecord { ..their, fields: [] }, their))
}

fn Branch.conflicts_with(self, theirs: Branch) -> List<Text> {
  var conflicts = List<Text>()
  for name in record_names {
    our = @known.first_where(known => known.has_had(name)) else continue
    their = theirs.known.first_where(known => known.has_had(name)) else continue
    if our.key == their.key { continue }
    conflicts.push("{name} names two records")
    conflicts.extend(published_twice(our, their).map(conflict => "{name}: {conflict}"))
  }

  for (our, their) in @pairs(theirs) {
    joined = join(our, their)
    conflicts.extend(joined.conflicts.map(conflict => "{joined.record.name}: {conflict}"))
  }

  conflicts
}

// The records in which more fields may need a new number than there are left. A field only needs
// one if the other branch has another use for its own.
fn Branch.crowded(self, theirs: Branch) -> List<Text> {
  @pairs(theirs).filter_map(((our, their)) => {
    clashes = our.fields.count(known => {
      their.at(known.number) is some(rival) and rival.origin != known.origin
    })

    joined = join(our, their)
    is_short = numbers_above(our.fields + their.fields, @allowed).size < clashes
    if is_short and joined.conflicts.is_empty() { some(joined.record.name) } else { none }
  })
}

fn Branch.merge(edit self, theirs: Branch) {
  ours = copy self
  conflicts = ours.conflicts_with(theirs)
  moves = @ledger.merge(theirs.ledger) catch failure {
    expect @ledger == ours.ledger and not failure.conflicts.is_empty()
    var found = List<Text>()
    for conflict in failure.conflicts {
      if conflict is :out_of_numbers(record, _) {
        expect ours.crowded(theirs).has(record)
      } else {
        found.push(conflict_words(conflict, ours, theirs))
      }
    }

    expect found.sorted() == conflicts.sorted()
    return
  }

  expect conflicts.is_empty()
  @known = ours.pairs(theirs).map(((our, their)) => @merged_record(our, their, moves))
  expect moves.all(move => @known.any(known => known.name == move.record))
  expect moves.all(move => @ledger.field(move.record, move.field.number) == move.field)
  @expect_agreement()

  // Merging the same branch again changes nothing.
  var again = copy @ledger
  _ = again.merge(theirs.ledger)
  expect again == @ledger
}

// What the model has for a record, once the ledger has merged it.
fn Branch.merged_record(
  self,
  ours: KnownRecord,
  theirs: KnownRecord,
  moves: [Renumbering],
) -> KnownRecord {
  var merged = join(ours, theirs).record
  its_moves = moves.filter(move => move.record == merged.name)
  follow_moves(edit merged, its_moves, ours, theirs)

  // The numbers that neither branch had are the next ones that the format allows.
  fresh = merged.fields
    .map(known => known.number)
    .filter(number => { ours.at(number) is none and theirs.at(number) is none })

  spare = numbers_above(ours.fields + theirs.fields, @allowed)
  expect fresh.sorted() == spare.first_items(fresh.size)

  // The merge may record that it retired or kept a field, and no other event.
  for edit known in merged.fields {
    field = @ledger.field(merged.name, known.number) else panic("number {known.number} was lost")
    latest = field.history.latest()
    if latest.revision == "a merge" and latest.action is :retired | :kept {
      known.events.add(latest)
    }
  }

  merged
}

// The model learns of new numbers only from the moves that were reported.
fn follow_moves(
  edit merged: KnownRecord,
  moves: [Renumbering],
  ours: KnownRecord,
  theirs: KnownRecord,
) {
  var numbers = Map<Origin, Int>(), used_moves = 0
  for (side, branch, other) in [(Side.ours, ours, theirs), (Side.theirs, theirs, ours)] {
    for known in branch.fields {
      var number = known.number
      if moves.first_where(move => move.side == side and move.from == number) is some(move) {
        expect not known.is_published() and move.field.number != number
        expect move.field.origin == known.origin

        // Nothing moves unless the other branch has another use for its number, or another number
        // for it.
        expect other.fields.any(it => (it.number == number) != (it.origin == known.origin))
        number = move.field.number
        used_moves += 1
      }

      expect numbers.get_or_insert(known.origin, number) == number
    }
  }

  expect used_moves == moves.size
  for edit known in merged.fields { known.number = numbers[known.origin] }
}

fn conflict_words(conflict: Conflict, ours: Branch, theirs: Branch) -> Text {
  match conflict {
    :number_published_twice(record, our, their) => {
      // One branch may not know the name that the other gave the record.
      keys = ours.pairs(theirs)
        .filter(((left, right)) => join(left, right).record.name == record)
        .map(((left, _)) => left.key)

      expect (keys + [record]).any(name => {
        ours.ledger.field(name, our.number) == our
          and theirs.ledger.field(name, our.number) == their
      })

      "{record}: {our.number} published twice"
    }
    :field_published_twice(record, our, their) =>
      "{record}: {our.number} published as {their.number} too"
    :field_renamed_twice(record, our, _) => "{record}: {our.number} renamed twice"
    :name_taken(record, taker, holder) => {
      expect taker.origin != holder.origin and holder.history.has_had(taker.name())
      "{record}: {taker.name()} is taken"
    }
    :record_renamed_twice(our, _) => "{our.name()}: renamed twice"
    :record_name_taken(name, _, _) => "{name} names two records"
    else => "{conflict}"
  }
}
