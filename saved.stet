// The ledger as a file. It's sorted, so that a revision makes a small diff.

import crc
import json { Json }
import ./field { Field }
import ./history { Event, History }
import ./numbering { Numbering }
import ./origin { Addition, Origin, Source }
import ./record { Record }
import ./reuse { apparent_reuses }
import ./succession { Member, Reuses, Succession }

// The text isn't a ledger, or is one that has been edited or contradicts itself.
pub data Damaged { reason: Text }

pub Damaged is Shown {
  fn text(self) -> Text { "the ledger is damaged: {@reason}" }
}

// Format 1 is the same, but has no checksum.
const format_version = 2

// These lists have no defaults, so one that's been deleted isn't read as empty.
data SavedLedger {
  format: Int,
  checksum: Text? = none,
  numbering: Numbering,
  records: List<SavedRecord>,
}

// `reuses` is left out if the declared reuses are just those that the fields show. That's also how
// a file from before reuses were saved is read.
data SavedRecord is Json {
  history: List<Event>,
  fields: List<SavedField>,
  reuses: List<SavedSuccession>? = none,
}

// The rest of a field's origin is in its first event. `same_as` is left out unless the field was
// declared the same as another.
data SavedField {
  number: Int,
  type_name: Text,
  repeat: Int,
  same_as: List<Source>? = none,
  published_in: Text?,
  history: List<Event>,
}

data SavedSuccession is Json { name: Text, holders: List<SavedHolder> }
data SavedHolder { type_name: Text, source: Source, is_taker: Bool }

SavedLedger is Json { is_saved = true }
SavedField is Json { type_name as "type" }
SavedHolder is Json { type_name as "type" }

internal fn write_ledger(numbering: Numbering, records: [Record]) -> Text {
  var saved = SavedLedger { format: format_version, numbering, records: records.map(saved_record) }
  saved.checksum = checksum_of(saved)
  json.pretty(json.encode(saved)) + "\n"
}

// Git can merge two files line by line into a ledger that's wrong and doesn't contradict itself.
// With this in the file, it reports a conflict whenever both branches changed the ledger. It's of
// the values, so line endings and indentation don't matter.
fn checksum_of(saved: SavedLedger) -> Text {
  require saved.checksum is none

  crc.crc64(0, json.encode(saved)).hex(16)
}

fn saved_record(record: Record) -> SavedRecord {
  fields = record.fields().map(field => SavedField {
    number: field.number,
    type_name: field.origin.type_name,
    repeat: field.origin.repeat,
    same_as: if field.origin.others.is_empty() { none } else { field.origin.others },
    published_in: field.published_in,
    history: field.history.events,
  })

  is_apparent = record.reuses == apparent_reuses(record)
  SavedRecord {
    history: record.history.events,
    fields,
    reuses: if is_apparent { none } else { saved_reuses(record.reuses) },
  }
}

fn saved_reuses(reuses: Reuses) -> List<SavedSuccession> {
  var saved = List<SavedSuccession>()
  successions = reuses.successions()
  for Succession { name, members } in take successions {
    var holders = List<SavedHolder>()
    for Member { addition: Addition { type_name, source }, is_taker } in take members {
      holders.push(SavedHolder { type_name, source, is_taker })
    }

    saved.push(SavedSuccession { name, holders })
  }

  saved
}

internal fn read_ledger(text: Str) -> (Numbering, List<Record>) fails Damaged {
  claim if succeeds {
    every record in result.1 {
      record.is_numbered(result.0)
        and record.has_separate_additions()
        and record.has_distinct_names()
    }
  }

  // An unknown member is refused, since a misspelled `published_in` would free a number to move.
  var saved = json.decode_strict<SavedLedger>(text) catch e { fail Damaged { reason: "{e}" } }
  if not (1 <= saved.format <= format_version) {
    fail Damaged { reason: "its format is {saved.format}, and not 1 or {format_version}" }
  }

  checksum = saved.checksum.take()
  is_unchecked = saved.format == 1 and checksum is none
  if not is_unchecked and checksum != checksum_of(saved) {
    fail Damaged { reason: "its checksum doesn't match, so it was edited or merged as text" }
  }

  (saved.numbering, saved.records.map(record => read_record(record, saved.numbering)))
}

fn read_record(saved: SavedRecord, numbering: Numbering) -> Record fails Damaged {
  claim if succeeds {
    result.is_numbered(numbering)
      and result.has_separate_additions()
      and result.has_distinct_names()
  }

  history = History.of(saved.history) else fail Damaged { reason: "a record's history is broken" }

  // Two branches may each have added a record, but only under one name.
  if history.added_events().any(event => event.name != history.events[0].name) {
    fail Damaged { reason: "a record's history is broken" }
  }

  if not history.is_live() {
    fail Damaged { reason: "{history.name()} is retired, as no record is" }
  }

  var by_number = Map<Int, Field>(), additions = Set<Addition>(), live_names = Set<Text>()
  for entry in saved.fields {
    invariant every number, field in by_number {
      every other, rival in by_number {
        number == other or not field.origin.is_shared_with(rival.origin)
      }
    }

    invariant every _, field in by_number { are_listed(field.origin, additions) }
    invariant every _, field in by_number { not field.is_live() or live_names.has(field.name()) }

    place = "field {entry.number} of {history.name()}"
    field = read_field(entry) else fail Damaged { reason: "{place} has a broken history" }
    if by_number.has(field.number) { fail Damaged { reason: "{place} is listed twice" } }
    if not numbering.allows(field.number) { fail Damaged { reason: "{place} isn't allowed" } }
    if not list_additions(edit additions, field.origin) {
      fail Damaged { reason: "{place} has another number too" }
    }

    if field.is_live() and not live_names.add(field.name()) {
      fail Damaged { reason: "{place} has another live field's name" }
    }

    by_number[field.number] = field
  }

  var record = Record { history, by_number, reuses: Reuses.new() }
  record.reuses = read_reuses(saved, record)
  record
}

fn read_reuses(saved: SavedRecord, record: Record) -> Reuses fails Damaged {
  listed = saved.reuses else return apparent_reuses(record)
  successions = listed.map(read_succession)
  numbers = record.numbers_by_addition()
  for Succession { name, members } in successions {
    is_possible = members.all(member => {
      numbers.get(member.addition) is some(number)
        and record.by_number[number].history.has_had(name)
    })

    if not is_possible {
      fail Damaged { reason: "a reuse in {record.name()} has a field that was never {name}" }
    }
  }

  Reuses.of(successions)
}

fn read_succession(saved: SavedSuccession) -> Succession {
  members = saved.holders.map(holder => Member {
    addition: Addition { type_name: holder.type_name, source: holder.source },
    is_taker: holder.is_taker,
  })

  Succession { name: saved.name, members }
}

// Returns false if one of the origin's additions was listed already.
fn list_additions(edit listed: Set<Addition>, origin: Origin) -> Bool {
  claim every held in old listed { listed.has(held) }
  claim if result { are_listed(origin, listed) }
  claim if result {
    every addition: Addition { not origin.has(addition) or not (old listed).has(addition) }
  }

  own = origin.additions()
  for at, addition in own {
    invariant every held in old listed { listed.has(held) }
    invariant every done in own[..at] { listed.has(done) and not (old listed).has(done) }

    if not listed.add(addition) { return false }
  }

  true
}

fn read_field(saved: SavedField) -> Field? {
  claim if result is some(field) {
    field.knows_its_additions() and field.origin.type_name == saved.type_name
  }

  history = try History.of(saved.history)
  first = history.events[0]
  origin = Origin {
    revision: first.revision,
    name: first.name,
    type_name: saved.type_name,
    repeat: saved.repeat,
    others: saved.same_as else [],
  }

  if not is_added_as(history, origin) { return none }
  Field { number: saved.number, origin, history, published_in: saved.published_in }
}

// Unlike a record, a field is added more than once only if those were declared the same, since
// another revision would add another field.
fn is_added_as(history: History, origin: Origin) -> Bool {
  claim if result {
    every source in origin.others { history.has_had(source.name) }
  }

  if origin.others.is_empty() {
    return history.events.count(event => event.action == :added) == 1
  }

  sources = origin.sources()
  for at in 1..sources.size {
    if sources[at - 1].order() >= sources[at].order() { return false }
  }

  declared = Set.of(sources.map(source => (source.revision, source.name)))
  added = Set.of(history.added_events().map(event => (event.revision, event.name)))
  prove every source in origin.others { declared.has((source.revision, source.name)) }
  prove every pair in added { history.has_had(pair.1) }
  added.has_all(declared) and declared.has_all(added)
}

spec fn are_listed(origin: Origin, listed: Set<Addition>) -> Bool {
  every addition: Addition {
    if origin.has(addition) { listed.has(addition) }
  }
}
