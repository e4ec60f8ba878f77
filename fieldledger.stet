// Gives the fields of a schema numbers that stay the same across its whole history.

pub module

part proofs/fieldledger, terms/fieldledger

import ./change as change_types
import ./change { changes_between, reports_moves }
import ./conflict as conflict_types
import ./conflict { shows_both }
import ./field as fields
import ./history as histories
import ./merge { is_real, is_traced, number_conflicts, shows_contests }
import ./merge_each { are_settled, merge_each, settled_record_keeps_restored }
import ./numbering as numberings
import ./origin as origins
import ./record as record_types
import ./resolution as resolution_types
import ./resolve {
  are_same, joins_as_declared, missing_part, more_resolutions, shows_undeclared_contests,
}
import ./revise {
  follows, has_fresh_renames, has_kept, has_moved, has_renamed, has_restored, moves_as_asked,
  revise,
}
import ./saved
import ./schema as schemas

pub type Action = histories.Action
pub type Change = change_types.Change
pub type Conflict = conflict_types.Conflict
pub type Damaged = saved.Damaged
pub type Event = histories.Event
pub type Field = fields.Field
pub type FieldSpec = schemas.FieldSpec
pub type History = histories.History
pub type MergeFailed = conflict_types.MergeFailed
pub type Numbering = numberings.Numbering
pub type Objection = resolution_types.Objection
pub type Origin = origins.Origin
pub type Problem = schemas.Problem
pub type Reason = schemas.Reason
pub type Record = record_types.Record
pub type RecordSpec = schemas.RecordSpec
pub type Refused = schemas.Refused
pub type Rename = schemas.Rename
pub type Renumbering = conflict_types.Renumbering
pub type Resolution = resolution_types.Resolution
pub type Restore = schemas.Restore
pub type Side = conflict_types.Side
pub type Source = origins.Source
pub type Span = numberings.Span

// Every number and name that each record type has used.
pub type Ledger {
  pub readonly numbering: Numbering,

  by_key: Map<Text, Record>,

  // The key for every name that a record has had. A name never passes to another record, whose
  // numbers would mean something else.
  keys: Map<Text, Text>,
}
  // Each field has the number that it's found under, and the format allows that number.
  claim every _, record in @by_key { record.is_numbered(@numbering) }
  // What the format allows never changes.
  claim every method { @numbering == old @numbering }
  // No field has two numbers, and no two live fields have one name.
  claim every _, record in @by_key {
    record.has_separate_additions() and record.has_distinct_names()
  }
  // Every name leads to a record, and every name that a record has had leads to that one.
  claim every _, key in @keys { @by_key.has(key) }
  claim every key, record in @by_key {
    every event in record.history.events { @keys.get(event.name) == key }
  }

pub Ledger is Equal

pub fn Ledger.new(take numbering: Numbering = Numbering {}) -> Ledger {
  claim result.numbering == numbering

  Ledger { numbering, by_key: Map(), keys: Map() }
}

// Finds a record by any name that it has had, as `field` and `number` do.
pub fn Ledger.record(self, name: Str) -> read Record? { @by_key.get(try @keys.get(name)) }

// Every record type that the schema has had, in order of name.
pub fn Ledger.records(self) -> List<Record> { @by_key.values().sorted_by(record => record.name()) }

// The field that has this number, whether it's live or retired.
pub fn Ledger.field(self, record: Str, number: Int) -> read Field? {
  (try @record(record)).by_number.get(number)
}

// The number of the live field with this name.
pub fn Ledger.number(self, record: Str, name: Str) -> Int? {
  claim every number: Int {
    (result == number) == (@field(record, number) is some(field) and field.is_live_as(name))
  }

  for number, field in (try @record(record)).by_number {
    if field.is_live_as(name) { return number }
  }

  none
}

// Takes in a new version of the whole schema, and returns the fields that changed. New fields get
// numbers, those that are missing are retired, and unpublished ones move to the numbers that it
// gives them. If it fails, nothing changes.
//
// `revision` labels the change in the fields' histories. Use one that other branches won't, such as
// a ticket or a branch's name. A label can't add a field with the same name and type twice.
pub fn Ledger.apply(edit self, revision: Str, schema: [RecordSpec]) -> ignorable List<Change>
    fails Refused {
  claim @moves_as_asked(old self, schema)
  claim @keeps_published(old self)
  claim if succeeds { reports_moves(result, old @by_key, @by_key) }
  claim if fails { identical(self, old self) }
  claim if succeeds {
    every wanted in schema { @has_carried_over(old self, wanted) }
  }

  claim if succeeds {
    every wanted in schema { @follows(wanted) }
  }

  claim if succeeds {
    every wanted in schema { @has_renamed_afresh(old self, wanted) }
  }

  // A record that the schema leaves out has no live field.
  claim if succeeds {
    every key, _ in @by_key {
      @has_dropped(key) or any wanted in schema { @keys.get(wanted.name) == key }
    }
  }

  var next = copy self, problems = List<Problem>(), listed = Set<Text>()
  for at, wanted in schema {
    invariant every _, record in next.by_key {
      not problems.is_empty() or (record.has_separate_additions() and record.has_distinct_names())
    }

    invariant every key, record in next.by_key {
      every event in record.history.events { next.keys.get(event.name) == key }
    }

    invariant every name, key in @keys { next.keys.get(name) == key }
    invariant every key, was in @by_key {
      not problems.is_empty()
        or (next.by_key.get(key) is some(record)
          and is_revision_of(record, was, key, next.keys, schema[..at]))
    }

    invariant every key, was in @by_key {
      listed.has(key) or identical(next.by_key.get(key), some(was))
    }

    invariant every done in schema[..at] {
      if problems.is_empty() {
        next.keys.get(done.name) is some(key)
          and listed.has(key)
          and next.by_key.get(key) is some(record)
          and @leads_to(done, key, record)
      }
    }

    invariant every key in listed {
      not problems.is_empty() or any done in schema[..at] { next.keys.get(done.name) == key }
    }

    key = @key_for(wanted) catch reason {
      problems.push(Problem { record: wanted.name, reason })
      continue
    }

    is_name_free = (next.keys.get(wanted.name) else key) == key
    if not listed.add(key) or not is_name_free {
      problems.push(Problem { record: wanted.name, reason: :record_listed_twice })
      continue
    }

    next.keys[wanted.name] = key
    edit record = next.by_key.get_or_insert(key, Record.new(revision, wanted.name))
    record.history.set_name(revision, wanted.name)
    for reason in revise(edit record, wanted, revision, @numbering) {
      problems.push(Problem { record: wanted.name, reason })
    }
  }

  if not problems.is_empty() { fail Refused { problems } }

  spec revised = next
  next.retire_unlisted(listed, revision)
  proof retiring_moves_nothing(self, revised, next, listed, schema)
  changes = changes_between(@by_key, next.by_key)
  self = next
  changes
}

// Marks every live field as published, so that no merge can move its number. Call it before
// anything writes data with these numbers.
pub fn Ledger.publish(edit self, release: Str) {
  claim @keeps_all(old self)
  claim every record: Text, number: Int {
    if @field(record, number) is some(field) and field.is_live() { field.published_in is not none }
  }

  // It changes nothing else, so a field that was retired before any release stays unpublished.
  claim every record: Text, number: Int {
    if @field(record, number) is some(field) {
      (old self).field(record, number) is some(was) and field.is_release_of(was, release)
    }
  }

  for _, edit record in @by_key {
    invariant every key, now in @by_key {
      (old @by_key).get(key) is some(was)
        and if _rest.has(key) { identical(now, was) } else { now.is_release_of(was, release) }
    }

    record.publish(release)
  }
}

// Takes in another branch's ledger, and returns the unpublished fields that had to be renumbered.
// Ours keep their numbers, unless taking the other branch's makes room for a field that has none.
// If it fails, nothing changes.
//
// The ledger remembers the resolutions, so leave them out of the next merge.
pub fn Ledger.merge(edit self, theirs: Ledger, resolutions: [Resolution] = []) -> List<Renumbering>
    fails MergeFailed {
  claim if succeeds { @keeps_published(old self) and @keeps_published(theirs) }
  claim if fails { identical(self, old self) }
  claim if succeeds {
    @accounts_for(result, :ours, old self) and @accounts_for(result, :theirs, theirs)
  }

  claim if succeeds { are_settled(@by_key, old @by_key, theirs.by_key) }
  claim if succeeds {
    @keeps_restored(old self, theirs) and @keeps_restored(theirs, old self)
  }

  claim if succeeds {
    every move in result {
      @has_made(move, if move.side == :ours { old self } else { theirs })
    }
  }

  claim if succeeds { @guards_names(old self, theirs) }
  claim if succeeds { @needs_no_new_number(old self, theirs) }
  claim if succeeds { @joins_as_declared(old self, theirs, resolutions) }
  claim every record: Text, number: Int {
    if (old self).contests(theirs, resolutions, record, number) { fails }
  }

  // The failure has both of those fields as they were.
  claim if fails MergeFailed(failure) {
    every record: Text, number: Int {
      if (old self).contests(theirs, resolutions, record, number)
          and (old self).field(record, number) is some(our)
          and theirs.field(record, number) is some(their) {
        shows_both(failure.conflicts, our, their)
      }
    }
  }

  var conflicts = List<Conflict>()
  if not @numbering.agrees_with(theirs.numbering) { conflicts.push(:different_numberings) }

  (keys, name_conflicts) = @joined_keys(theirs)
  (by_record, rejected) = @group_resolutions(theirs, resolutions)
  merged = merge_each(@by_key, theirs.by_key, by_record, @numbering)
  conflicts.extend(rejected)
  conflicts.extend(name_conflicts)
  conflicts.extend(merged.conflicts)
  proof contests_are_shown(
    conflicts, name_conflicts, merged.conflicts, self, theirs, resolutions, by_record,
  )
  if not conflicts.is_empty() { fail MergeFailed { conflicts } }

  self = Ledger { numbering: @numbering, by_key: merged.by_key, keys }
  proof settling_keeps_restored(self, old self, theirs)
  prove every key, record in @by_key {
    if (old @by_key).get(key) is some(our) and theirs.by_key.get(key) is some(their) {
      joins_as_declared(record, our, their, (old self).resolutions_for(key, resolutions))
    }
  } by {
    if (old @by_key).get(key) is some(our) and theirs.by_key.get(key) is some(their) {
      more_resolutions(
        record,
        our,
        their,
        by_record.get(key) else [],
        (old self).resolutions_for(key, resolutions),
      )
    }
  }

  merged.renumberings
}

// The text to keep beside the schema. Equal ledgers have the same text.
pub fn Ledger.to_json(self) -> Text { saved.write_ledger(@numbering, @records()) }

pub fn Ledger.from_json(text: Str) -> Ledger fails Damaged {
  (numbering, records) = saved.read_ledger(text)
  var ledger = Ledger.new(numbering)
  for record in take records { ledger.load(record) }
  ledger
}

// Says which record a part of the schema is about. A new record's key is its name.
fn Ledger.key_for(self, wanted: RecordSpec) -> Text fails Reason {
  name_now = wanted.renamed_from else wanted.name
  if wanted.renamed_from is not none and @record(name_now)?.name() != name_now {
    fail :no_record_to_rename(name_now)
  }

  if @record(wanted.name) is some(holder) and holder.name() != name_now {
    fail :record_name_taken(holder.name())
  }

  @keys.get(name_now) else name_now
}

fn Ledger.retire_unlisted(edit self, listed: Set<Text>, revision: Str) {
  claim @keeps_all(old self)
  claim every key in listed { identical(@by_key.get(key), (old @by_key).get(key)) }
  claim every key, _ in @by_key { listed.has(key) or @has_dropped(key) }

  for key, edit record in @by_key {
    invariant every done, was in @by_key {
      _rest.has(done) or listed.has(done) or every _, field in was.by_number { not field.is_live() }
    }

    invariant every done, was in old @by_key {
      @by_key.get(done) is some(now) and now.keeps_all(was)
    }

    if not listed.has(key) { record.retire_all(revision) }
  }
}

// The key for every name that either ledger knows, and the conflicts over those they disagree on.
fn Ledger.joined_keys(self, theirs: Ledger) -> (Map<Text, Text>, List<Conflict>) {
  claim every name, key in @keys { result.0.get(name) == key }
  claim every name, key in result.0 { @keys.get(name) == key or theirs.keys.get(name) == key }
  claim if result.1.is_empty() {
    every name, key in theirs.keys { result.0.get(name) == key }
  }

  claim every name, _ in theirs.keys { @shows_namesakes(result.1, theirs, name) }

  var keys = copy @keys, conflicts = List<Conflict>()
  for name, key in theirs.keys {
    invariant every done, its_key in theirs.keys {
      _rest.has(done) or not conflicts.is_empty() or keys.get(done) == its_key
    }

    invariant every done, _ in theirs.keys {
      _rest.has(done) or @shows_namesakes(conflicts, theirs, done)
    }

    if @keys.get(name) is some(our_key) and our_key != key {
      our = @by_key[our_key]
      their = theirs.by_key[key]
      conflicts.push(:record_name_taken(name, our.history, their.history))
      conflicts.append(number_conflicts(name, our, their))
    } else {
      keys[name] = key
    }
  }

  (keys, conflicts)
}

// The resolutions by their record's key, and a conflict for each that gives what isn't there.
fn Ledger.group_resolutions(
  self,
  theirs: Ledger,
  resolutions: [Resolution],
) -> (Map<Text, List<Resolution>>, List<Conflict>) {
  claim every key, given in result.0 {
    every resolution in given { @resolutions_for(key, resolutions).has(resolution) }
  }

  var ordered = resolutions.sorted_by(resolution => resolution.order())
  ordered.dedup()

  var by_record = Map<Text, List<Resolution>>(), conflicts = List<Conflict>()
  for resolution in ordered {
    key = @keys.get(resolution.record()) else {
      conflicts.push(:bad_resolution(resolution, :no_such_record(:ours)))
      continue
    }

    match missing_part(resolution, @by_key[key], theirs.by_key.get(key)) {
      some(objection) => conflicts.push(:bad_resolution(resolution, objection))
      none => by_record.get_or_insert(key, []).push(resolution)
    }
  }

  (by_record, conflicts)
}

fn Ledger.load(edit self, take record: Record) fails Damaged {
  proved require record.is_numbered(@numbering)
  proved require record.has_separate_additions() and record.has_distinct_names()

  names = record.history.names()
  if names.first_where(name => @keys.has(name)) is some(name) {
    fail Damaged { reason: "two records have had the name {name}" }
  }

  key: Text = record.key()
  for at, name in names {
    invariant every done in names[..at] { @keys.get(done) == key }
    invariant every other, its_key in old @keys { @keys.get(other) == its_key }
    invariant every other, its_key in @keys { its_key == key or (old @keys).has(other) }

    @keys[name] = key
  }

  @by_key[key] = record
}
