// Three branches revise, publish and merge at random, beside a plain model of what each has done.
// Every field gets a type that no other has, so its type says what its number means.

import fieldledger { Conflict, FieldSpec, Ledger, RecordSpec, Rename, Restore, Side }
import random

data Known { meaning: Text, number: Int, name: Text?, names: Set<Text>, is_published: Bool = false }
data Branch { ledger: Ledger, known: List<Known> = [] }

// With so few, names often collide.
const names: List<Text> = ["a", "b", "c", "d", "e", "f", "g", "h", "i"]

test "branches agree with the model, whatever they do" (seed: u64) {
  var rng = random.new(seed), start = Ledger.new()
  start.apply("start", [RecordSpec { name: "R", fields: [] }])
  var branches = List.filled(3, Branch { ledger: start })
  for turn in 0..40 {
    other = copy branches[rng.below(3)]
    edit branch = branches[rng.below(3)]
    match rng.below(10) {
      0 => branch.publish()
      1..=4 => branch.merge(other)
      else => branch.revise(edit rng, "turn {turn}")
    }

    branch.expect_agreement()
  }
}

fn Branch.expect_agreement(self) {
  expect @ledger.records()[0].fields().size == @known.size
  for known in @known {
    field = @ledger.field("R", known.number) else panic("number {known.number} was lost")
    expect field.number == known.number and field.type_name() == known.meaning
    expect field.is_published() == known.is_published
    expect Set.of(field.history.names()) == known.names
    expect field.is_live() == (known.name is not none)
    if known.name is some(name) { expect @ledger.number("R", name) == known.number }
  }

  expect Ledger.from_json(@ledger.to_json()) == @ledger
}

fn Branch.publish(edit self) {
  @ledger.publish("release")
  for edit known in @known {
    if known.name is not none { known.is_published = true }
  }
}

// Decides what becomes of each field, and then words that as a schema with its declarations.
fn Branch.revise(edit self, edit rng: random.Rng, revision: Str) {
  var free = names.filter(name => not @known.any(known => known.name == name))
  var next = copy @known, wanted = RecordSpec { name: "R", fields: [] }
  var changed = List<Int>()
  for at, edit known in next {
    if rng.below(6) != 0 { continue }
    if known.name is some(name) { free.push(name) }
    known.name = none
    if rng.below(2) == 0 { changed.push(at) }
  }

  rng.shuffle(edit free)
  for at in changed {
    name = free.pop() else break
    next[at].name = name
    match @known[at].name {
      some(from) => wanted.renames.push(Rename { from, to: name })
      none => wanted.restores.push(Restore { number: next[at].number, name })
    }
  }

  for count in 0..rng.below(3) {
    name = free.pop() else break
    number = (next.map(known => known.number).max() else 0) + 1
    next.push(Known { meaning: "{revision}.{count}", number, name, names: Set() })
  }

  var reused = List<Text>()
  for at, edit known in next {
    name = known.name else continue
    wanted.fields.push(FieldSpec { name, type_name: known.meaning })
    known.names.add(name)
    if @known.get(at)?.name == name { continue }
    if @known.any(other => other.meaning != known.meaning and other.names.has(name)) {
      reused.push(name)
    }
  }

  if not reused.is_empty() {
    before = copy @ledger
    expect @ledger.apply(revision, [RecordSpec { ..wanted, reused_names: reused[1..] }]) fails _
    expect @ledger == before
  }

  @ledger.apply(revision, [RecordSpec { ..wanted, reused_names: reused }])
  @known = next
}

fn Branch.find(self, meaning: Str) -> Known? {
  @known.first_where(known => known.meaning == meaning)
}

fn Branch.merge(edit self, theirs: Branch) {
  ours = copy self
  var reversed = copy theirs.ledger, contested = Set<Int>()
  for our in ours.known {
    if our.is_published and theirs.known.any(their => {
      their.is_published and their.number == our.number and their.meaning != our.meaning
    }) {
      contested.add(our.number)
    }
  }

  moves = @ledger.merge(theirs.ledger) catch failure {
    expect @ledger == ours.ledger
    expect reversed.merge(ours.ledger) fails _
    expect failure.conflicts.all(conflict => is_real(conflict, ours, theirs))
    expect contested == Set.of(failure.conflicts.filter_map(conflict => {
      if conflict is :number_published_twice(_, our, _) { some(our.number) } else { none }
    }))

    return
  }

  expect contested.is_empty()
  expect reversed.merge(ours.ledger) succeeds

  // The model learns of new numbers only from the moves that were reported.
  @known = []
  var used_moves = 0
  for (side, branch, other) in [(Side.ours, ours, theirs), (Side.theirs, theirs, ours)] {
    for known in branch.known {
      var number = known.number
      if moves.first_where(move => move.side == side and move.from == number) is some(move) {
        expect not known.is_published and move.field.number != number

        // Nothing moves unless the other branch has another use for its number, or another number
        // for it.
        expect other.known.any(it => (it.number == number) != (it.meaning == known.meaning))
        number = move.field.number
        used_moves += 1
      }

      field = @ledger.field("R", number) else panic("number {number} was lost")
      twin = other.find(known.meaning) else known
      name: Text? = if field.is_live() { field.name() } else { none }
      expect field.type_name() == known.meaning
      expect name == known.name or name == twin.name
      if @find(known.meaning) is not none { continue }
      @known.push(Known {
        meaning: known.meaning,
        number,
        name,
        names: known.names.union(twin.names),
        is_published: known.is_published or twin.is_published,
      })
    }
  }

  expect used_moves == moves.size

  // Merging the same branch again changes nothing.
  var again = copy @ledger
  _ = again.merge(theirs.ledger)
  expect again == @ledger
}

fn is_real(conflict: Conflict, ours: Branch, theirs: Branch) -> Bool {
  match conflict {
    :number_published_twice(_, our, their) =>
      ours.ledger.field("R", our.number) == our and theirs.ledger.field("R", our.number) == their
    :field_published_twice(_, field, _) => ours.find(field.type_name()) is some(our)
      and theirs.find(field.type_name()) is some(their)
      and our.is_published
      and their.is_published
      and our.number != their.number
    :field_renamed_twice(_, field, _) => ours.find(field.type_name())?.name is some(our)
      and theirs.find(field.type_name())?.name is some(their)
      and our != their
    :name_taken(_, taker, holder) => taker.type_name() != holder.type_name()
      and (ours.known + theirs.known).any(known => {
        known.meaning == holder.type_name() and known.names.has(taker.name())
      })
    else => false
  }
}
