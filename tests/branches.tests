// Three branches revise, publish and merge at random, beside a plain model of what each has done.

import fieldledger {
  Conflict, Ledger, Numbering, Origin, Reason, RecordSpec, Renumbering, Side, Span,
}
import random
import ./model { KnownRecord, join, names, numbers_above }

// `allowed` spells out the ledger's numbering, as far as a run can get.
data Branch { ledger: Ledger, allowed: List<Int>, known: KnownRecord = KnownRecord {} }

fn Branch.new(has_few_numbers: Bool) -> Branch {
  excluded = [Span { first: 9, last: 10 }, Span { first: 4, last: 4 }]
  var branch = if has_few_numbers {
    Branch {
      ledger: Ledger.new(Numbering { first: 2, last: 14, excluded }),
      allowed: [2, 3, 5, 6, 7, 8, 11, 12, 13, 14],
    }
  } else {
    Branch { ledger: Ledger.new(), allowed: List.filled_by(200, at => at + 1) }
  }

  branch.ledger.apply("start", [RecordSpec { name: "R", fields: [] }])
  branch
}

test "branches agree with the model, whatever they do" (
  seed: u64,
  has_few_numbers: Bool,
  has_one_label: Bool,
) {
  var rng = random.new(seed), branches = List.filled(3, Branch.new(has_few_numbers))
  for turn in 0..40 {
    other = copy branches[rng.below(3)]
    edit branch = branches[rng.below(3)]
    match rng.below(11) {
      0 => branch.publish("release {turn}")
      1..=4 => branch.merge_both_ways(other)
      5 => branch = Branch { ..other, ledger: Ledger.from_json(other.ledger.to_json()) }
      else => branch.revise(edit rng, if has_one_label { "fix" } else { "turn {turn}" })
    }

    branch.expect_agreement()
  }
}

fn Branch.expect_agreement(self) {
  record = @ledger.records()[0]
  expect record.fields().map(field => field.number)
    == @known.fields.map(known => known.number).sorted()

  var live = Map<Text, Int>()
  for known in @known.fields {
    field = @ledger.field("R", known.number) else panic("number {known.number} was lost")
    expect field.number == known.number and @allowed.has(field.number)
    expect field.origin == known.origin and field.type_name() == known.origin.type_name
    expect field.published_in == known.release and field.is_published() == known.is_published()
    expect Set.of(field.history.events) == known.events
    expect Set.of(field.history.names()) == Set.of(known.events.map(event => event.name))
    expect field.is_live() == (known.name is not none)
    if known.name is some(name) { live[name] = known.number }
  }

  expect record.live_numbers() == live
  for name in names { expect @ledger.number("R", name) == live.get(name) }
  expect Ledger.from_json(@ledger.to_json()) == @ledger
}

fn Branch.publish(edit self, release: Str) {
  @ledger.publish(release)
  @known.publish(release)
}

fn Branch.revise(edit self, edit rng: random.Rng, revision: Str) {
  before = copy @ledger
  var next = copy @known
  revised = next.revise(edit rng, revision, @allowed)
  reused = revised.wanted.reused_names
  if not reused.is_empty() {
    undeclared = RecordSpec { ..revised.wanted, reused_names: reused[1..] }
    expect @ledger.apply(revision, [undeclared]) fails _
    expect @ledger == before
  }

  changes = @ledger.apply(revision, [revised.wanted]) catch refused {
    expect refused.problems.map(problem => reason_words(problem.reason)) == revised.problems
    expect @ledger == before
    return
  }

  expect revised.problems.is_empty()
  expect changes.map(change => change.field.number)
    == next.fields.filter(known => not @known.fields.has(known)).map(known => known.number).sorted()

  @known = next
}

fn reason_words(reason: Reason) -> Text {
  match reason {
    :number_taken(_, holder) => "{holder.number} is taken"
    :number_not_allowed(_, number) => "{number} isn't allowed"
    :out_of_numbers(name) => "no number for {name}"
    else => "{reason}"
  }
}

fn Branch.merge_both_ways(edit self, theirs: Branch) {
  var reversed = copy theirs
  expect join(@known, theirs.known).conflicts.is_empty()
    == join(theirs.known, @known).conflicts.is_empty()

  reversed.merge(self)
  @merge(theirs)
}

fn Branch.merge(edit self, theirs: Branch) {
  ours = copy self
  joined = join(ours.known, theirs.known)
  spare = numbers_above(ours.known.fields + theirs.known.fields, @allowed)
  moves = @ledger.merge(theirs.ledger) catch failure {
    expect @ledger == ours.ledger
    found = failure.conflicts.map(conflict => conflict_words(conflict, ours.ledger, theirs.ledger))
    if joined.conflicts.is_empty() {
      // A field only needs a new number if the other branch has another use for its own.
      clashes = ours.known.fields.count(our => {
        theirs.known.at(our.number) is some(their) and their.origin != our.origin
      })

      expect found == ["out of numbers"] and spare.size < clashes
    } else {
      expect found.sorted() == joined.conflicts.sorted()
    }

    return
  }

  expect joined.conflicts.is_empty()
  @known = joined.record
  follow_moves(edit @known, moves, ours.known, theirs.known)

  // The numbers that neither branch had are the next ones that the format allows.
  fresh = @known.fields.map(known => known.number).filter(number => {
    ours.known.at(number) is none and theirs.known.at(number) is none
  })

  expect fresh.sorted() == spare.first_items(fresh.size)

  // The merge may record that it retired a field, and no other event.
  for edit known in @known.fields {
    field = @ledger.field("R", known.number) else panic("number {known.number} was lost")
    latest = field.history.latest()
    if latest.revision == "a merge" and latest.action == :retired { known.events.add(latest) }
  }

  @expect_agreement()

  // Merging the same branch again changes nothing.
  var again = copy @ledger
  _ = again.merge(theirs.ledger)
  expect again == @ledger
}

// The model learns of new numbers only from the moves that were reported.
fn follow_moves(
  edit merged: KnownRecord,
  moves: [Renumbering],
  ours: KnownRecord,
  theirs: KnownRecord,
) {
  var numbers = Map<Origin, Int>(), used_moves = 0
  for (side, branch, other) in [(Side.ours, ours, theirs), (Side.theirs, theirs, ours)] {
    for known in branch.fields {
      var number = known.number
      if moves.first_where(move => move.side == side and move.from == number) is some(move) {
        expect not known.is_published() and move.field.number != number
        expect move.field.origin == known.origin

        // Nothing moves unless the other branch has another use for its number, or another number
        // for it.
        expect other.fields.any(it => (it.number == number) != (it.origin == known.origin))
        number = move.field.number
        used_moves += 1
      }

      expect numbers.get_or_insert(known.origin, number) == number
    }
  }

  expect used_moves == moves.size
  for edit known in merged.fields { known.number = numbers[known.origin] }
}

fn conflict_words(conflict: Conflict, ours: Ledger, theirs: Ledger) -> Text {
  match conflict {
    :number_published_twice(_, our, their) => {
      expect ours.field("R", our.number) == our and theirs.field("R", our.number) == their
      "{our.number} published twice"
    }
    :field_published_twice(_, our, their) => "{our.number} published as {their.number} too"
    :field_renamed_twice(_, our, _) => "{our.number} renamed twice"
    :name_taken(_, taker, holder) => {
      expect taker.origin != holder.origin and holder.history.has_had(taker.name())
      "{taker.name()} is taken"
    }
    :out_of_numbers(_, _) => "out of numbers"
    else => "{conflict}"
  }
}
