// A plain model of one record on one branch. It uses the package's data types, and none of its
// code.

import fieldledger {
  Action, Event, FieldSpec, Origin, RecordSpec, Rename, Resolution, Restore, Source,
}
import random

// A field. `name` is none while it's retired. `choice` is only set for a merge that needs one.
// `reuses` has each name that a revision declared for it, with each field known to have had that.
pub data Known {
  origin: Origin,
  number: Int,
  name: Text?,
  events: Set<Event> = Set(),
  release: Text? = none,
  reuses: Set<(Text, Origin)> = Set(),
  choice: Text? = none,
}

pub fn Known.is_published(self) -> Bool { @release is not none }

pub fn Known.has_had(self, name: Str) -> Bool { @events.any(event => event.name == name) }

fn Known.namings(self) -> Set<Event> {
  @events.filter(event => event.action is :renamed | :restored | :chosen)
}

// Says whether its name wins over the one that the field has on another branch.
fn Known.has_last_word(self, other: Known) -> Bool {
  @events.has_all(other.events)
    or (@namings().has_all(other.namings()) and @namings().size > other.namings().size)
}

fn Known.note(edit self, revision: Str, action: Action, name: Str) {
  @events.add(Event { step: next_step(@events), revision, action, name })
}

fn next_step(events: Set<Event>) -> Int { (events.map(event => event.step).max() else -1) + 1 }

// `key` is the name that it was added under.
pub data KnownRecord {
  key: Text,
  name: Text,
  events: Set<Event>,
  fields: List<Known> = [],
  choice: Text? = none,
}

pub fn KnownRecord.new(revision: Str, name: Str) -> KnownRecord {
  events = Set.of([Event { step: 0, revision, action: :added, name }])
  KnownRecord { key: name, name, events }
}

pub fn KnownRecord.has_had(self, name: Str) -> Bool { @events.any(event => event.name == name) }

pub fn KnownRecord.rename(edit self, revision: Str, name: Str) {
  @events.add(Event { step: next_step(@events), revision, action: :renamed, name })
  @name = name
}

pub fn KnownRecord.drop(edit self, revision: Str) {
  for edit known in @fields {
    if known.name.take() is some(name) { known.note(revision, :retired, name) }
  }
}

pub fn KnownRecord.find(self, origin: Origin) -> Known? {
  @fields.first_where(known => known.origin == origin)
}

pub fn KnownRecord.at(self, number: Int) -> Known? {
  @fields.first_where(known => known.number == number)
}

pub fn KnownRecord.publish(edit self, release: Str) {
  for edit known in @fields {
    if known.name is not none { known.release = known.release else release }
  }
}

// The allowed numbers that are above all of these fields' numbers, lowest first.
pub fn numbers_above(fields: [Known], allowed: [Int]) -> List<Int> {
  allowed.filter(number => fields.all(known => known.number < number))
}

// With so few, they often collide.
pub const names: List<Text> = ["a", "b", "c", "d", "e", "f", "g", "h", "i"]
const types: List<Text> = ["int", "string"]

// A revision of one record, and a few words for each reason to refuse it.
pub data Revised { wanted: RecordSpec, problems: List<Text> = [] }

// Decides what becomes of each field, and words that as a schema with its declarations. If it
// `has_few_names`, there are just two names and one type, and fields change more often.
pub fn KnownRecord.revise(
  edit self,
  edit rng: random.Rng,
  revision: Str,
  allowed: [Int],
  has_few_names: Bool,
) -> Revised {
  before = copy self
  var revised = Revised { wanted: RecordSpec { name: @name, fields: [] } }
  var free = @change_fields(edit rng, revision, edit revised.wanted, has_few_names)
  for known in @fields {
    name = known.name else continue

    // A rename that may have been done already needs the field's number.
    is_repeat = before.find(known.origin)?.name is some(from)
      and from != name
      and before.fields.any(was => was.name == name and was.has_had(from))

    number: Int? = if is_repeat or rng.below(4) == 0 { known.number } else { none }
    revised.wanted.fields.push(FieldSpec { name, type_name: known.origin.type_name, number })
  }

  if rng.below(3) == 0 { @renumber(edit rng, before, allowed, edit revised) }

  var added = List<FieldSpec>()
  for _ in 0..rng.below(3) {
    name = free.pop() else break
    type_name = types[rng.below(if has_few_names { 1 } else { 2 })]

    // A schema has no way to drop a field and add its double at once.
    if before.fields.any(was => {
      was.name == name and was.origin.type_name == type_name and @find(was.origin)?.name is none
    }) {
      continue
    }

    // A twin is refused, so with many, a run with one label would seldom get anywhere.
    if before.has_twin(revision, name, type_name) and rng.below(4) > 0 { continue }

    number: Int? = if rng.below(5) == 0 { rng.below(16) } else { none }
    added.push(FieldSpec { name, type_name, number })
  }

  revised.wanted.fields.extend(added)
  for entry in added.sorted_by(entry => entry.number is none) {
    if before.has_twin(revision, entry.name, entry.type_name) {
      revised.problems.push("{entry.name} has a twin")
    }

    if @add(entry, revision, allowed) is some(problem) { revised.problems.push(problem) }
  }

  for entry in revised.wanted.fields {
    // It's none for a new field, since a twin has the origin of an old one.
    taker = @fields.first_where(known => known.name == entry.name and not added.has(entry))?.origin
    if before.fields.any(was => was.origin == taker and was.name == entry.name) { continue }
    holders = before.fields.filter(was => was.origin != taker and was.has_had(entry.name))
    if not holders.is_empty() { revised.wanted.reused_names.push(entry.name) }
    edit known = @fields.first_where(it => it.name == entry.name) else continue
    known.reuses.extend(holders.map(holder => (entry.name, holder.origin)))
  }

  revised
}

// Retires, renames and restores some fields, and returns the names that no live field has now.
fn KnownRecord.change_fields(
  edit self,
  edit rng: random.Rng,
  revision: Str,
  edit wanted: RecordSpec,
  has_few_names: Bool,
) -> List<Text> {
  var chosen = List<Int>()
  usable = names.first_items(if has_few_names { 2 } else { names.size })
  var free = usable.filter(name => not @fields.any(known => known.name == name))
  for at, known in @fields {
    if rng.below(if has_few_names { 3 } else { 6 }) != 0 { continue }
    if known.name is some(name) { free.push(name) }
    chosen.push(at)
  }

  rng.shuffle(edit free)
  for at in chosen {
    edit known = @fields[at]
    next: Text? = if rng.below(2) == 0 { free.pop() } else { none }
    match (copy known.name, next) {
      (some(from), some(to)) => {
        wanted.renames.push(Rename { from, to })
        if from != to { known.note(revision, :renamed, to) }
      }
      (none, some(name)) => {
        wanted.restores.push(Restore { number: known.number, name })
        known.note(revision, :restored, name)
      }
      (some(name), none) => known.note(revision, :retired, name)
      (none, none) => {}
    }

    known.name = next
  }

  free
}

// Gives some of the listed fields other numbers, which are often each other's. Now and then it
// tries that on one that can't move.
fn KnownRecord.renumber(
  edit self,
  edit rng: random.Rng,
  before: KnownRecord,
  allowed: [Int],
  edit revised: Revised,
) {
  var moving = List<Known>()
  for edit entry in revised.wanted.fields {
    known = @fields.first_where(it => it.name == entry.name) else panic("it isn't live")
    if not known.is_published() and before.find(known.origin)?.name == known.name {
      if rng.below(3) > 0 { moving.push(known) }
    } else if rng.below(12) == 0 {
      entry.number = known.number + 1
      revised.problems.push("{known.number} can't change to {known.number + 1}")
    }
  }

  var numbers = moving.map(known => if rng.below(3) == 0 { rng.below(16) } else { known.number })
  rng.shuffle(edit numbers)
  for at, known in moving {
    for edit entry in revised.wanted.fields {
      if known.name == entry.name { entry.number = numbers[at] }
    }

    if numbers[at] != known.number { @fields.retain(it => it.origin != known.origin) }
  }

  for at, known in moving {
    number = numbers[at]
    if number == known.number { continue }
    match @problem_with(number, allowed) {
      some(problem) => revised.problems.push(problem)
      none => @fields.push(Known { ..known, number })
    }
  }
}

fn KnownRecord.problem_with(self, number: Int, allowed: [Int]) -> Text? {
  if @at(number) is not none { return "{number} is taken" }
  if allowed.has(number) { none } else { "{number} isn't allowed" }
}

fn KnownRecord.has_twin(self, revision: Str, name: Str, type_name: Str) -> Bool {
  addition = Event { step: 0, revision, action: :added, name }
  @fields.any(known => known.origin.type_name == type_name and known.events.has(addition))
}

// Adds a field, or says why it can't have a number.
fn KnownRecord.add(edit self, entry: FieldSpec, revision: Str, allowed: [Int]) -> Text? {
  number = entry.number
    else numbers_above(@fields, allowed).first()
    else return "no number for {entry.name}"

  if @problem_with(number, allowed) is some(problem) { return problem }

  origin = Origin { revision, name: entry.name, type_name: entry.type_name }
  var known = Known { origin, number, name: entry.name }
  known.note(revision, :added, entry.name)
  @fields.push(known)
  none
}

// What a merge should make of two branches' fields, apart from the numbers of unpublished ones. It
// has a few words for each conflict.
pub data Joined { record: KnownRecord, conflicts: List<Text> = [] }

pub fn join(ours: KnownRecord, theirs: KnownRecord) -> Joined {
  var joined = Joined { record: KnownRecord { ..ours, fields: [], choice: none } }
  joined.record.events.add_all(theirs.events)
  if ours.choice is some(name) {
    joined.record.events.add(choosing(joined.record.events, name))
    joined.record.name = name
  } else if ours.name == theirs.name or theirs.events.has_all(ours.events) {
    joined.record.name = theirs.name
  } else if not ours.events.has_all(theirs.events) {
    joined.conflicts.push("renamed twice")
  }

  joined.conflicts.extend(published_twice(ours, theirs))
  for our in ours.fields { joined.add(our, theirs.find(our.origin) else our) }
  for their in theirs.fields {
    if ours.find(their.origin) is none { joined.add(their, their) }
  }

  for at, taker in joined.record.fields {
    name = taker.name else continue
    for other, holder in joined.record.fields {
      is_declared = taker.reuses.any(reuse => reuse.0 == name and are_one(reuse.1, holder.origin))
      was_so = [ours, theirs].any(branch => {
        branch.find(taker.origin)?.name == name
          and branch.find(holder.origin) is some(there)
          and there.has_had(name)
          and there.is_published()
      })

      is_reuse = holder.name != name and holder.is_published() and holder.has_had(name)
      if (holder.name == name and other < at) or (is_reuse and not is_declared and not was_so) {
        joined.conflicts.push("{name} is taken")
      }
    }
  }

  joined
}

// The number that a merge with no conflicts gives each field, or none if the numbers run out.
pub fn merged_numbers(ours: KnownRecord, theirs: KnownRecord, allowed: [Int]) -> Map<Origin, Int>? {
  all = ours.fields.sorted_by(known => known.number)
    + theirs.fields.sorted_by(known => known.number)
  var numbers = Map.of(all.filter(known => known.is_published()), it => (it.origin, it.number))
  for our in ours.fields {
    if not numbers.has(our.origin) and not numbers.values().has(our.number) {
      numbers[our.origin] = our.number
    }
  }

  var spare = numbers_above(all, allowed).reversed()
  for known in all {
    if numbers.has(known.origin) { continue }
    match taking_theirs(numbers, known.origin, ours, theirs) {
      some(moved) => numbers = moved
      none => numbers[known.origin] = try spare.pop()
    }
  }

  numbers
}

// The numbers once this field, and each one in its way, has the one that they gave it.
fn taking_theirs(
  numbers: Map<Origin, Int>,
  origin: Origin,
  ours: KnownRecord,
  theirs: KnownRecord,
) -> Map<Origin, Int>? {
  their = try theirs.find(origin)
  if their.is_published() or ours.find(origin)?.is_published() == true { return none }

  var moved = copy numbers
  moved[origin] = their.number
  in_the_way = numbers.keys().first_where(other => numbers[other] == their.number) else return moved
  taking_theirs(moved, in_the_way, ours, theirs)
}

// A few words for each number that the two records published as different fields.
pub fn published_twice(ours: KnownRecord, theirs: KnownRecord) -> List<Text> {
  ours.fields
    .filter(our => {
      our.is_published()
        and theirs.at(our.number) is some(rival)
        and rival.is_published()
        and not are_one(rival.origin, our.origin)
    })
    .map(our => "{our.number} published twice")
}

fn Joined.add(edit self, our: Known, their: Known) {
  if our.is_published() and their.is_published() and our.number != their.number {
    @conflicts.push("{our.number} published as {their.number} too")
  }

  var known = Known { ..our, events: our.events.union(their.events), choice: none }
  known.release = our.release else their.release
  known.reuses.add_all(their.reuses)
  if our.name is none or their.name is none {
    (live, retired) = if our.name is none { (their, our) } else { (our, their) }
    is_restored = live.events.difference(retired.events).any(event => event.action == :restored)
    known.name = if is_restored { live.name } else { none }
  } else if our.has_last_word(their) {
    known.name = our.name
  } else if their.has_last_word(our) {
    known.name = their.name
  } else if our.choice is some(name) {
    known.events.add(choosing(known.events, name))
    known.name = name
  } else if our.name != their.name {
    @conflicts.push("{our.number} renamed twice")
    known.events = our.events
  }

  @record.fields.push(known)
}

fn choosing(events: Set<Event>, name: Str) -> Event {
  Event { step: next_step(events), revision: "a merge", action: :chosen, name }
}

fn additions(origin: Origin) -> Set<(Text, Text, Int)> {
  var all = Set.of(origin.others.map(other => (other.revision, other.name, other.repeat)))
  all.add((origin.revision, origin.name, origin.repeat))
  all
}

pub fn are_one(a: Origin, b: Origin) -> Bool {
  a.type_name == b.type_name and additions(a).has_any(additions(b))
}

fn joint_origin(a: Origin, b: Origin) -> Origin {
  all = additions(a).union(additions(b)).keys().sorted()
  others = all[1..].map(((revision, name, repeat)) => Source { revision, name, repeat })
  Origin { revision: all[0].0, name: all[0].1, type_name: a.type_name, repeat: all[0].2, others }
}

pub fn Known.may_be(self, other: Known) -> Bool {
  @origin.type_name == other.origin.type_name
    and @events.any(event => other.has_had(event.name))
    and (not @is_published() or not other.is_published() or @number == other.number)
}

// Both branches' records, ready for `join`. `is_tangled` says that a remembered declaration would
// join two fields of one branch.
pub data Resolved {
  ours: KnownRecord,
  theirs: KnownRecord,
  bad: List<Resolution> = [],
  is_tangled: Bool = false,
}

pub fn resolve(ours: KnownRecord, theirs: KnownRecord, given: [Resolution]) -> Resolved {
  var resolved = Resolved { ours, theirs }
  for our in ours.fields {
    for their in theirs.fields {
      if not are_one(our.origin, their.origin) { continue }
      if has_other_match(ours, theirs, our, their, []) {
        resolved.is_tangled = true
      } else {
        resolved.make_one(our, their)
      }
    }
  }

  for resolution in given {
    :same_field(_, our_number, their_number) = resolution else continue
    if ours.at(our_number) is some(our) and theirs.at(their_number) is some(their) {
      if are_one(our.origin, their.origin) { continue }
      if our.may_be(their) and not has_other_match(ours, theirs, our, their, given) {
        resolved.make_one(our, their)
        continue
      }
    }

    resolved.bad.push(resolution)
  }

  for resolution in given {
    :keep_name(_, number, name) = resolution else continue
    if not resolved.choose(number, name, given) { resolved.bad.push(resolution) }
  }

  resolved
}

// Says whether either field is, or is declared to be, the same as a third.
fn has_other_match(
  ours: KnownRecord,
  theirs: KnownRecord,
  our: Known,
  their: Known,
  given: [Resolution],
) -> Bool {
  ours.fields.any(other => other != our and are_matched(other, their, given))
    or theirs.fields.any(other => other != their and are_matched(our, other, given))
}

fn are_matched(our: Known, their: Known, given: [Resolution]) -> Bool {
  are_one(our.origin, their.origin)
    or given.any(it => it is :same_field(_, a, b) and a == our.number and b == their.number)
}

fn Resolved.make_one(edit self, our: Known, their: Known) {
  origin = joint_origin(our.origin, their.origin)
  for edit known in @ours.fields {
    if known.number == our.number { known.origin = origin }
  }

  for edit known in @theirs.fields {
    if known.number == their.number { known.origin = origin }
  }
}

// Returns false if the choice should fail the merge.
fn Resolved.choose(edit self, number: Int?, name: Str, given: [Resolution]) -> Bool {
  is_alone =
    not given.any(it => it is :keep_name(_, its, other) and its == number and other != name)
  if number is none {
    is_decided = @ours.events.has_all(@theirs.events) or @theirs.events.has_all(@ours.events)
    if @ours.name == @theirs.name or is_decided { return true }
    if not is_alone or (name != @ours.name and name != @theirs.name) { return false }
    @ours.choice = name
    return true
  }

  edit our = @ours.fields.first_where(known => known.number == number) else return false
  their = @theirs.find(our.origin) else return true
  if our.name is none or their.name is none or our.name == their.name { return true }
  if our.has_last_word(their) or their.has_last_word(our) { return true }
  if not is_alone or (our.name != name and their.name != name) { return false }
  our.choice = name
  true
}
