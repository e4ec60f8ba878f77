// Three branches revise, publish and merge at random, beside a plain model of what each has done.

import fieldledger {
  Conflict, Field, FieldSpec, Ledger, Numbering, Origin, Reason, RecordSpec, Renumbering,
  Resolution, Side, Span,
}
import random
import ./helpers { reloaded }
import ./model {
  Known, KnownRecord, Resolved, are_one, join, merged_numbers, names, published_twice, resolve,
}

// `allowed` spells out the ledger's numbering, as far as a run can get.
data Branch {
  ledger: Ledger,
  allowed: List<Int>,
  known: List<KnownRecord> = [],
  has_few_names: Bool = false,
}

const record_names: List<Text> = ["P", "Q", "R", "S", "T"]

fn Branch.new(has_few_numbers: Bool) -> Branch {
  if not has_few_numbers {
    return Branch { ledger: Ledger.new(), allowed: List.filled_by(200, at => at + 1) }
  }

  excluded = [Span { first: 9, last: 10 }, Span { first: 4, last: 4 }]
  Branch {
    ledger: Ledger.new(Numbering { first: 2, last: 14, excluded }),
    allowed: [2, 3, 5, 6, 7, 8, 11, 12, 13, 14],
  }
}

// No revision can add a twin, but a saved ledger may hold some.
const saved_twins = """
  \{"format":1,"numbering":\{},"records":[
    \{"history":[\{"step":0,"revision":"fix","action":"added","name":"P"}],"fields":[
      \{"number":1,"type":"int","repeat":0,"history":[
        \{"step":0,"revision":"fix","action":"added","name":"a"},
        \{"step":1,"revision":"fix","action":"retired","name":"a"}]},
      \{"number":2,"type":"int","repeat":1,"history":[
        \{"step":0,"revision":"fix","action":"added","name":"a"}]}]}]}
  """

fn Branch.load_twins(edit self) {
  @ledger = Ledger.from_json(saved_twins)
  var fields = @ledger.records()[0].fields().map(field => Known {
    origin: field.origin,
    number: field.number,
    name: if field.is_live() { field.name() } else { none },
    events: Set.of(field.history.events),
  })

  fields[1].reuses.add(("a", fields[0].origin))  // An old file's reuse counts as declared.
  @known = [KnownRecord { ..KnownRecord.new("fix", "P"), fields }]
}

test "branches agree with the model, whatever they do" (
  seed: u64,
  has_few_numbers: Bool,
  has_one_label: Bool,
  has_one_record: Bool,
) {
  var rng = random.new(seed), branches = List.filled(3, Branch.new(has_few_numbers))
  usable = record_names.first_items(if has_one_record { 1 } else { record_names.size })
  for turn in 0..40 {
    other = copy branches[rng.below(3)]
    edit branch = branches[rng.below(3)]
    match rng.below(11) {
      0 => branch.publish("release {turn}")
      1..=4 => branch.merge_both_ways(other)
      5 => branch = Branch { ..other, ledger: reloaded(other.ledger) }
      else => branch.revise(edit rng, if has_one_label { "fix" } else { "turn {turn}" }, usable)
    }

    branch.expect_agreement()
  }
}

test "branches agree with the model, whatever resolutions they give" (
  seed: u64,
  has_one_label: Bool,
  has_few_names: Bool,
  has_twins: Bool,
) {
  var rng = random.new(seed), base = Branch { ..Branch.new(false), has_few_names }
  usable = record_names.first_items(if has_few_names { 1 } else { 3 })
  if not has_few_names { base.revise(edit rng, "first", usable) }
  var branches = List.filled(4, base)
  if has_twins { branches[0].load_twins() }
  for turn in 0..60 {
    other = copy branches[rng.below(4)]
    edit branch = branches[rng.below(4)]
    match rng.below(14) {
      0 => branch.publish("release {turn}")
      1..=5 => branch.merge(other, branch.some_resolutions(edit rng, other))
      6 => branch.merge_both_ways(other)
      7 => branch = other
      else => branch.revise(edit rng, if has_one_label { "fix" } else { "turn {turn}" }, usable)
    }

    branch.expect_agreement()
  }
}

// Drafts compete for two names, and only later does a merge show that some were released.
test "branches agree with the model, if an old copy of one is published" (
  seed: u64,
  has_few_labels: Bool,
) {
  var rng = random.new(seed)
  var branches = List.filled(3, Branch { ..Branch.new(false), has_few_names: true })
  var releases = List<Branch>()
  for turn in 0..30 {
    other = copy branches[rng.below(3)]
    edit branch = branches[rng.below(3)]
    label = "turn {if has_few_labels { rng.below(3) } else { turn }}"
    if rng.below(2) == 0 { branch.merge(other) } else { branch.revise(edit rng, label, ["P"]) }

    releases.push(branch)
    releases[turn].publish("release {turn}")
    var released = copy releases[rng.below(releases.size)]
    released.merge_both_ways(branch)
  }
}

// Most of those that might help, and now and then one that's made up.
fn Branch.some_resolutions(self, edit rng: random.Rng, theirs: Branch) -> List<Resolution> {
  var given = List<Resolution>()
  for our in @known {
    their = theirs.find(our.key) else continue
    record = if rng.below(2) == 0 { our.key } else { our.name }
    given.push(:keep_name(record, none, if rng.below(2) == 0 { our.name } else { their.name }))
    for known in our.fields {
      other = their.fields.first_where(it => are_one(it.origin, known.origin))
        else their.fields.first_where(it => it.may_be(known) and rng.below(4) > 0)
        else continue

      if rng.below(2) == 0 or known.origin != other.origin {
        given.push(:same_field(record, known.number, other.number))
      }

      name = (if rng.below(2) == 0 { known.name } else { other.name }) else continue
      given.push(:keep_name(record, known.number, name))
    }
  }

  record = record_names[rng.below(2)]
  match rng.below(8) {
    0 => given.push(:same_field(record, rng.below(5), rng.below(5)))
    1 => given.push(:keep_name(record, rng.below(5), names[rng.below(3)]))
    2 => given.push(:keep_name(record, none, record_names[rng.below(3)]))
    3 => given = given + given
    else => {}
  }

  rng.shuffle(edit given)
  given
}

fn Branch.expect_agreement(self) {
  expect @ledger.records().map(record => "{record.name()}")
    == @known.map(known => known.name).sorted()

  for name in record_names {
    match @known.first_where(known => known.has_had(name)) {
      some(known) => @expect_record(name, known)
      none => expect @ledger.record(name) is none
    }
  }

  expect reloaded(@ledger) == @ledger
}

// `name` is any name that the record has had.
fn Branch.expect_record(self, name: Str, model: KnownRecord) {
  record = @ledger.record(name) else panic("record {name} was lost")
  expect record.name() == model.name
  expect record.fields().map(field => field.number)
    == model.fields.map(known => known.number).sorted()

  var live = Map<Text, Int>()
  for known in model.fields {
    field = @ledger.field(name, known.number) else panic("number {known.number} was lost")
    expect field.number == known.number and @allowed.has(field.number)
    expect field.origin == known.origin and field.type_name() == known.origin.type_name
    expect field.published_in == known.release and field.is_published() == known.is_published()
    expect Set.of(field.history.events) == known.events
    expect Set.of(field.history.names()) == Set.of(known.events.map(event => event.name))
    expect field.is_live() == (known.name is not none)
    if known.name is some(live_name) { live[live_name] = known.number }
  }

  expect record.live_numbers() == live
  for field_name in names {
    expect @ledger.number(name, field_name) == live.get(field_name)
  }
}

fn Branch.find(self, key: Str) -> KnownRecord? { @known.first_where(known => known.key == key) }

fn Branch.publish(edit self, release: Str) {
  @ledger.publish(release)
  for edit known in @known { known.publish(release) }
}

// Adds, drops, renames and revises records. Any that it adds or renames gets a `usable` name.
fn Branch.revise(edit self, edit rng: random.Rng, revision: Str, usable: [Text]) {
  var next = copy @known, schema = List<RecordSpec>(), problems = List<Text>()
  name = usable[rng.below(usable.size)]
  holder = next.find_where(known => known.has_had(name))
  if holder is none and (next.size < 2 or rng.below(6) == 0) {
    next.push(KnownRecord.new(revision, name))
  }

  var may_rename = next.size == @known.size
  for at, edit known in next {
    if at < @known.size and rng.below(12) == 0 {
      known.drop(revision)
      continue
    }

    var renamed_from: Text? = none
    if may_rename and (holder else at) == at and known.name != name and rng.below(6) == 0 {
      renamed_from = known.name
      known.rename(revision, name)
      may_rename = false
    }

    revised = known.revise(edit rng, revision, @allowed, @has_few_names)
    schema.push(RecordSpec { ..revised.wanted, renamed_from })
    problems.extend(revised.problems.map(problem => "{known.name}: {problem}"))
  }

  rng.shuffle(edit schema)
  @expect_reuse_is_needed(revision, schema)
  @apply(revision, schema, next, problems)
}

fn Branch.expect_reuse_is_needed(self, revision: Str, schema: [RecordSpec]) {
  for at, wanted in schema {
    if wanted.reused_names.is_empty() { continue }
    var tried = copy @ledger, undeclared = copy schema
    _ = undeclared[at].reused_names.remove(0)
    expect tried.apply(revision, undeclared) fails _
    expect tried == @ledger
  }
}

fn Branch.apply(
  edit self,
  revision: Str,
  schema: [RecordSpec],
  next: [KnownRecord],
  problems: [Text],
) {
  before = copy @ledger
  changes = @ledger.apply(revision, schema) catch refused {
    found = refused.problems.map(problem => "{problem.record}: {reason_words(problem.reason)}")
    expect found.sorted() == problems.sorted()
    expect @ledger == before
    return
  }

  expect problems.is_empty()
  expected = next.flat_map(record => {
    record.fields.filter(known => @find(record.key)?.find(known.origin) != known).map(known => {
      had = @find(record.key)?.find(known.origin)?.number
      (record.name, known.number, if had == known.number { none } else { had })
    })
  })

  expect changes.map(change => (change.record, change.field.number, change.moved_from))
    == expected.sorted_by(change => (change.0, change.1))

  expect changes.all(change => @ledger.field(change.record, change.field.number) == change.field)
  @known = next

  // A backport of a new field is taken for that field, and no other.
  for change in changes {
    if change.moved_from is none and change.field.history.latest().action == :added {
      expect backport(revision, change.field)?.origin == change.field.origin
    }
  }

  // Applying it again is refused, or changes nothing.
  var again = copy @ledger
  _ = again.apply(revision, schema) catch _ {}
  expect again == @ledger
}

// The field that a branch with no history gets, if it adds this one under the same label.
fn backport(revision: Str, field: Field) -> Field? {
  var ledger = Ledger.new()
  fields = [FieldSpec { name: field.name(), type_name: field.type_name() }]
  ledger.apply(revision, [RecordSpec { name: "P", fields }]).first()?.field
}

fn reason_words(reason: Reason) -> Text {
  match reason {
    :number_taken(_, holder) => "{holder.number} is taken"
    :number_not_allowed(_, number) => "{number} isn't allowed"
    :number_changed(wanted, field) => "{field.number} can't change to {wanted}"
    :out_of_numbers(name) => "no number for {name}"
    :already_added(name, _) => "{name} has a twin"
    else => "{reason}"
  }
}

fn Branch.merge_both_ways(edit self, theirs: Branch) {
  expect @conflicts_with(theirs).is_empty() == theirs.conflicts_with(self).is_empty()

  var reversed = copy theirs
  reversed.merge(self)
  @merge(theirs)
}

// The two branches' versions of each record. One that a branch doesn't have is there with no
// fields.
fn Branch.pairs(self, theirs: Branch, given: [Resolution]) -> List<Resolved> {
  only_theirs = theirs.known.filter(their => @find(their.key) is none)
  @known.map(our => {
    its_own = given.filter(resolution => our.has_had(record_of(resolution)))
    resolve(our, theirs.find(our.key) else KnownRecord { ..our, fields: [] }, its_own)
  }) + only_theirs.map(their => resolve(KnownRecord { ..their, fields: [] }, their, []))
}

fn record_of(resolution: Resolution) -> Text {
  match resolution {
    :same_field(record, _, _) | :keep_name(record, _, _) => record
  }
}

fn Branch.conflicts_with(self, theirs: Branch, given: [Resolution] = []) -> List<Text> {
  distinct = Set.of(given).keys()
  var conflicts = distinct
    .filter(resolution => not @known.any(our => our.has_had(record_of(resolution))))
    .map(resolution => "can't {resolution}")

  for name in record_names {
    our = @known.first_where(known => known.has_had(name)) else continue
    their = theirs.known.first_where(known => known.has_had(name)) else continue
    if our.key == their.key { continue }
    conflicts.push("{name} names two records")
    conflicts.extend(published_twice(our, their).map(conflict => "{name}: {conflict}"))
  }

  for Resolved { ours: our, theirs: their, bad, is_tangled } in @pairs(theirs, distinct) {
    conflicts.extend(bad.map(resolution => "can't {resolution}"))
    if is_tangled {
      conflicts.push("{our.name}: held apart")
      conflicts.extend(published_twice(our, their).map(conflict => "{our.name}: {conflict}"))
      continue
    }

    joined = join(our, their)
    conflicts.extend(joined.conflicts.map(conflict => "{joined.record.name}: {conflict}"))
  }

  conflicts
}

// The records that have no conflict, but in which a merge runs out of numbers.
fn Branch.records_out_of_numbers(self, theirs: Branch, given: [Resolution]) -> List<Text> {
  @pairs(theirs, given).filter_map(pair => {
    joined = join(pair.ours, pair.theirs)
    if pair.is_tangled or not joined.conflicts.is_empty() { return none }
    is_short = merged_numbers(pair.ours, pair.theirs, @allowed) is none
    if is_short { some(joined.record.name) } else { none }
  })
}

fn Branch.merge(edit self, theirs: Branch, given: [Resolution] = []) {
  ours = copy self
  conflicts = ours.conflicts_with(theirs, given)
  moves = @ledger.merge(theirs.ledger, given) catch failure {
    expect @ledger == ours.ledger and not failure.conflicts.is_empty()
    var found = List<Text>(), ran_out = List<Text>()
    for conflict in failure.conflicts {
      for field in fields_of(conflict) {
        expect not field.is_published() or ours.has_released(field) or theirs.has_released(field)
      }

      if conflict is :out_of_numbers(record, _) {
        ran_out.push(record)
      } else if conflict is :held_apart(record, side, first, second, joined) {
        (holder, joiner) = if side == :ours { (ours, theirs) } else { (theirs, ours) }
        key = (ours.known.first_where(known => known.name == record) else panic("no record")).key
        expect first.number < second.number and joiner.ledger.field(key, joined.number) == joined
        for field in [first, second] {
          expect holder.ledger.field(key, field.number) == field
            and are_one(field.origin, joined.origin)
        }

        found.push_unique("{record}: held apart")
      } else {
        found.push(conflict_words(conflict, ours, theirs, given))
      }
    }

    expect found.sorted() == conflicts.sorted()
    expect ran_out.sorted() == ours.records_out_of_numbers(theirs, given).sorted()
    return
  }

  expect conflicts.is_empty()
  @known = ours.pairs(theirs, given).map(pair => @merged_record(pair.ours, pair.theirs, moves))
  expect moves.all(move => @known.any(known => known.name == move.record))
  expect moves.all(move => @ledger.field(move.record, move.field.number) == move.field)
  @expect_agreement()

  // Merging the same branch again changes nothing.
  var again = copy @ledger
  _ = again.merge(theirs.ledger)
  expect again == @ledger
  if not given.is_empty() {
    _ = again.merge(theirs.ledger, given) catch _ {}
    expect again == @ledger

    // Nor do they need any resolution to merge us.
    var reversed = copy theirs.ledger
    _ = reversed.merge(@ledger)
  }
}

// What the model has for a record, once the ledger has merged it.
fn Branch.merged_record(
  self,
  ours: KnownRecord,
  theirs: KnownRecord,
  moves: [Renumbering],
) -> KnownRecord {
  var merged = join(ours, theirs).record
  its_moves = moves.filter(move => move.record == merged.name)
  follow_moves(edit merged, its_moves, ours, theirs)
  expect merged_numbers(ours, theirs, @allowed)
    == Map.of(merged.fields, known => (known.origin, known.number))

  // The merge may record that it retired or kept a field, and no other event.
  for edit known in merged.fields {
    field = @ledger.field(merged.name, known.number) else panic("number {known.number} was lost")
    latest = field.history.latest()
    if latest.revision == "a merge" and latest.action is :retired | :kept {
      known.events.add(latest)
    }
  }

  merged
}

// The model learns of new numbers only from the moves that were reported.
fn follow_moves(
  edit merged: KnownRecord,
  moves: [Renumbering],
  ours: KnownRecord,
  theirs: KnownRecord,
) {
  var numbers = Map<Origin, Int>(), used_moves = 0
  for (side, branch, other) in [(Side.ours, ours, theirs), (Side.theirs, theirs, ours)] {
    for known in branch.fields {
      var number = known.number
      if moves.first_where(move => move.side == side and move.from == number) is some(move) {
        expect not known.is_published() and move.field.number != number
        expect move.field.origin == known.origin

        // Nothing moves unless the other branch has another use for its number, or another number
        // for it.
        expect other.fields.any(it => (it.number == number) != (it.origin == known.origin))
        number = move.field.number
        used_moves += 1
      }

      expect numbers.get_or_insert(known.origin, number) == number
    }
  }

  expect used_moves == moves.size
  for edit known in merged.fields { known.number = numbers[known.origin] }
}

// Every field that the conflict shows.
fn fields_of(conflict: Conflict) -> List<Field> {
  match conflict {
    :number_published_twice(_, one, other)
      | :field_published_twice(_, one, other)
      | :field_renamed_twice(_, one, other)
      | :name_taken(_, one, other) => [one, other]
    :out_of_numbers(_, field) => [field]
    :held_apart(_, _, first, second, joined) => [first, second, joined]
    :record_renamed_twice(_, _) | :record_name_taken(_, _, _) | :different_numberings => []
    :bad_resolution(_, objection) => match objection {
      :different_types(one, other)
        | :no_name_in_common(one, other)
        | :different_numbers(one, other)
        | :held_apart(_, one, other)
        | :contradicts_declaration(_, one, other) => [one, other]
      :no_such_record(_) | :no_such_field(_, _) => []
      :not_a_current_name(_, _) | :contradicts_choice(_) => []
    }
  }
}

// Says whether it has this field under the same number, with the same release.
fn Branch.has_released(self, field: Field) -> Bool {
  @known.any(record => {
    record.at(field.number) is some(known)
      and are_one(known.origin, field.origin)
      and known.release == field.published_in
  })
}

fn conflict_words(conflict: Conflict, ours: Branch, theirs: Branch, given: [Resolution]) -> Text {
  match conflict {
    :number_published_twice(record, our, their) => {
      // One branch may not know the name that the other gave the record.
      keys = ours.pairs(theirs, given)
        .filter(
          pair => pair.ours.name == record or join(pair.ours, pair.theirs).record.name == record
        )
        .map(pair => pair.ours.key)

      expect (keys + [record]).any(name => {
        ours.ledger.field(name, our.number) == our
          and theirs.ledger.field(name, our.number) == their
      })

      "{record}: {our.number} published twice"
    }
    :field_published_twice(record, our, their) =>
      "{record}: {our.number} published as {their.number} too"
    :field_renamed_twice(record, our, _) => "{record}: {our.number} renamed twice"
    :name_taken(record, taker, holder) => {
      expect taker.origin != holder.origin and holder.history.has_had(taker.name())
      "{record}: {taker.name()} is taken"
    }
    :record_renamed_twice(our, _) => "{our.name()}: renamed twice"
    :record_name_taken(name, _, _) => "{name} names two records"
    :bad_resolution(resolution, _) => "can't {resolution}"
    else => "{conflict}"
  }
}
