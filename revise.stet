// Brings one record up to date with a new version of its schema.

part proofs/revise, terms/revise

import ./field { Field }
import ./history { History, is_indexed }
import ./numbering { Numbering }
import ./origin { Origin }
import ./record { Record }
import ./succession { Reuse }
import ./reuse { Reservations, reuse_by }
import ./schema { FieldSpec, Reason, RecordSpec, Rename, Restore }

// Returns all that's wrong with the revision. If anything is, the record has to be thrown away.
internal fn revise(
  edit record: Record,
  wanted: RecordSpec,
  revision: Str,
  numbering: Numbering,
) -> List<Reason> {
  proved require record.knows_its_numbers()
  claim if result.is_empty() { moves_as_asked(old record, record, wanted) }
  claim record.history == old record.history
  claim if result.is_empty() and (old record).has_separate_additions() {
    record.has_separate_additions()
  }

  claim if (old record).is_numbered(numbering) { record.is_numbered(numbering) }
  claim if result.is_empty() { has_renamed(old record, record, wanted.renames) }
  claim if result.is_empty() and (old record).has_distinct_names() {
    has_fresh_renames(old record, wanted)
  }

  claim if result.is_empty() and (old record).has_distinct_names() {
    has_kept(old record, record, wanted)
  }

  claim if result.is_empty() { has_restored(old record, record, wanted.restores) }
  claim if result.is_empty() { follows(record, wanted.fields) }
  claim if result.is_empty() and (old record).has_distinct_names() { record.has_distinct_names() }

  errors = schema_errors(record, wanted)
  if not errors.is_empty() { return errors }

  plan = Plan.new(wanted)
  kept = plan.kept_numbers(record)
  reservations = Reservations { numbers: record.numbers_by_name(), reused: plan.reused_names }
  reasons = field_problems(record, wanted.fields, kept, reservations, revision)
  reuses = declared_reuses(record, wanted.fields, kept, reservations, revision)
  added = new_fields(wanted.fields, kept, revision)
  proof if reasons.is_empty() {
    accepted_fields_are_placed(record, wanted.fields, kept, added, revision)
  }

  moves = wanted_moves(record, wanted.fields, kept)
  record.reuses.declare(reuses)
  spec before = record
  plan.carry_out(edit record, revision)
  prove every name, number in kept {
    record.by_number.get(number) is some(field) and field.is_live_as(name)
  }

  prove every _, field in record.by_number {
    if field.is_live() {
      kept.has(field.name()) and lists(wanted.fields, field.name())
    }
  }

  prove if reasons.is_empty() and before.has_separate_additions() {
    record.has_separate_additions() and are_new(added, record)
  }

  proof keeps_names_distinct(plan, before, record)

  // The proof is slow without this step.
  prove have_free_names(added, record)

  spec named = record
  prove if reasons.is_empty() {
    every entry in wanted.fields { is_on_its_way(entry, named, moves, added) }
  }

  prove keeps_live(before, named, wanted)

  blocked = move_fields(edit record, moves, numbering)
  proof moving_keeps_fields_apart(named, record, moves, added)
  spec moved = record
  unplaced = add_fields(edit record, added, numbering)
  prove if blocked.is_empty() { has_made(moves, named, record) }
  proof moving_carries_over(before, named, record, moves, wanted)
  proof moving_follows(named, moved, record, moves, added, wanted.fields)
  reasons + blocked + unplaced
}

// Finds the fields that are listed twice, and the renames and restores that have no meaning or that
// contradict each other.
fn schema_errors(record: Record, wanted: RecordSpec) -> List<Reason> {
  claim if result.is_empty() { renames_each_once(wanted.renames) }
  claim if result.is_empty() { lists_each_once(wanted.fields) and gives_each_once(wanted) }
  claim if result.is_empty() {
    restores_each_once(wanted.restores) and are_retired(wanted.restores, record)
  }

  claim if result.is_empty() and record.has_distinct_names() { has_fresh_renames(record, wanted) }

  var reasons = List<Reason>(), listed = Set<Text>()
  for at, entry in wanted.fields {
    invariant every earlier in wanted.fields[..at] { listed.has(earlier.name) }
    invariant if reasons.is_empty() { lists_each_once(wanted.fields[..at]) }

    if not listed.add(entry.name) { reasons.push(:field_listed_twice(entry.name)) }
  }

  live = record.live_numbers()
  var renamed = Set<Text>()
  for at, rename in wanted.renames {
    invariant every earlier in wanted.renames[..at] { renamed.has(earlier.from) }
    invariant if reasons.is_empty() { renames_each_once(wanted.renames[..at]) }
    invariant every earlier in wanted.renames[..at] {
      not reasons.is_empty() or live.has(earlier.from)
    }

    if not live.has(rename.from) { reasons.push(:nothing_to_rename(rename.from)) }
    if not renamed.add(rename.from) { reasons.push(:declared_twice(rename.from)) }
  }

  var restored = Set<Int>()
  for at, restore in wanted.restores {
    invariant if reasons.is_empty() {
      restores_each_once(wanted.restores[..at])
        and are_retired(wanted.restores[..at], record)
        and every earlier in wanted.restores[..at] { restored.has(earlier.number) }
    }

    if record.by_number.get(restore.number) is some(field) and not field.is_live() {
      if not restored.add(restore.number) { reasons.push(:declared_twice(field.name())) }
    } else {
      reasons.push(:nothing_to_restore(restore.number))
    }
  }

  reasons + naming_errors(wanted, listed) + repeated_renames(record, wanted, live)
}

// Finds the renames that may be left over from an earlier revision. If the old name has passed to
// another field, as in a swap, one of those would give that field's number a new meaning. A schema
// that has the field's number can only mean one field.
fn repeated_renames(record: Record, wanted: RecordSpec, live: Map<Text, Int>) -> List<Reason> {
  claim if result.is_empty() and indexes_live(live, record) {
    every rename in wanted.renames {
      not live.has(rename.from) or not may_be_left_over(record, wanted, rename)
    }
  }

  numbered =
    Set.of(wanted.fields.filter(entry => entry.number is not none).map(entry => entry.name))
  var reasons = List<Reason>()
  for at, rename in wanted.renames {
    invariant every done in wanted.renames[..at] {
      if reasons.is_empty() and indexes_live(live, record) and live.has(done.from) {
        not may_be_left_over(record, wanted, done)
      }
    }

    if rename.from == rename.to or not live.has(rename.from) or numbered.has(rename.to) { continue }
    holder = record.by_number[live.get(rename.to) else continue]
    if holder.history.has_had(rename.from) { reasons.push(:already_renamed(rename.from, holder)) }
  }

  reasons
}

// Finds the renames and restores that give a name that isn't `listed`, or that another gives too.
fn naming_errors(wanted: RecordSpec, listed: Set<Text>) -> List<Reason> {
  proved require every name in listed { lists(wanted.fields, name) }
  claim if result.is_empty() { gives_each_once(wanted) }

  var reasons = List<Reason>(), given = Set<Text>()
  names = given_names(wanted)
  for at, name in names {
    invariant every earlier in names[..at] { given.has(earlier) }
    invariant if reasons.is_empty() {
      are_distinct(names[..at]) and every earlier in names[..at] { listed.has(earlier) }
    }

    if not listed.has(name) { reasons.push(:not_in_schema(name)) }
    if not given.add(name) { reasons.push(:declared_twice(name)) }
  }

  reasons
}

// The names that renames and restores give to existing fields.
fn given_names(wanted: RecordSpec) -> List<Text> {
  wanted.renames.map(rename => rename.to) + wanted.restores.map(restore => restore.name)
}

// A RecordSpec, indexed to say what becomes of each existing field.
type Plan {
  types: Map<Text, Text>,
  renames: Map<Text, Text>,
  restores: Map<Int, Text>,
  given_names: Set<Text>,
  reused_names: Set<Text>,
}

fn Plan.new(wanted: RecordSpec) -> Plan {
  claim if renames_each_once(wanted.renames) {
    every rename in wanted.renames { result.renames.get(rename.from) == rename.to }
  }

  claim if gives_each_once(wanted) { result.is_one_to_one() }
  claim every name, _ in result.types { lists(wanted.fields, name) }
  claim if restores_each_once(wanted.restores) {
    every restore in wanted.restores { result.restores.get(restore.number) == restore.name }
  }

  claim if lists_each_once(wanted.fields) {
    every field: Field {
      if field.is_live() and is_left_alone(field, wanted) {
        result.next_name(field) == field.name()
      }
    }
  }

  Plan {
    types: Map.of(wanted.fields, entry => (entry.name, entry.type_name)),
    renames: Map.of(wanted.renames, rename => (rename.from, rename.to)),
    restores: Map.of(wanted.restores, restore => (restore.number, restore.name)),
    given_names: Set.of(given_names(wanted)),
    reused_names: Set.of(wanted.reused_names),
  }
}

// The field's name after the revision, or none if it will be retired.
fn Plan.next_name(self, field: Field) -> Text? {
  if not field.is_live() { return @restores.get(field.number) }

  name = field.name()
  if @renames.get(name) is some(to) { return to }

  type_name = try @types.get(name)
  is_replaced = @reused_names.has(name) and type_name != field.type_name()
  if is_replaced or @given_names.has(name) { none } else { name }
}

// The number of each existing field that will be live, by the name that it will have.
fn Plan.kept_numbers(self, record: Record) -> Map<Text, Int> {
  claim every name, number in result {
    record.by_number.get(number) is some(field) and @next_name(field) == name
  }

  claim every _, field in record.by_number {
    if @next_name(field) is some(name) { result.has(name) }
  }

  var kept = Map<Text, Int>()
  for number, field in record.by_number {
    if @next_name(field) is some(name) { kept[name] = number }
  }

  kept
}

fn Plan.carry_out(self, edit record: Record, revision: Str) {
  claim record.history == old record.history
  claim every number, field in record.by_number {
    (old record.by_number).get(number) is some(was) and @has_updated(was, field)
  }

  claim record.keeps_all(old record)
  claim if (old record).has_separate_additions() { record.has_separate_additions() }
  claim every number, was in old record.by_number {
    if was.is_live() and @renames.get(was.name()) is some(to) {
      record.by_number.get(number) is some(field) and field.is_live_as(to)
    }
  }

  for _, edit field in record.by_number { @update(edit field, revision) }
}

fn Plan.update(self, edit field: Field, revision: Str) {
  claim @has_updated(old field, field)
  claim field.extends(old field)
  claim if (old field).is_live() and @renames.get((old field).name()) is some(to) {
    field.is_live_as(to)
  }

  match @next_name(field) {
    some(name) => field.history.set_name(revision, name)
    none => field.history.retire(revision)
  }
}

// Returns what's wrong with the schema's fields. `kept` has the number of each one that isn't new.
fn field_problems(
  record: Record,
  entries: [FieldSpec],
  kept: Map<Text, Int>,
  reservations: Reservations,
  revision: Str,
) -> List<Reason> {
  proved require every number, field in record.by_number {
    is_indexed(reservations.numbers, field.history, number)
  }

  claim if result.is_empty() {
    every entry in entries { is_acceptable(entry, record, kept, revision) }
  }

  var reasons = List<Reason>()
  for at, entry in entries {
    invariant if reasons.is_empty() {
      every done in entries[..at] { is_acceptable(done, record, kept, revision) }
    }

    number = kept.get(entry.name)
    if reservations.refusal(record, entry.name, number) is some(reason) { reasons.push(reason) }
    if number is some(same) {
      reasons.append(mismatches(record.by_number[same], entry))
    } else {
      namesakes = reservations.numbers.get(entry.name) else []
      twin = find_twin(record, new_origin(entry, revision), namesakes) else continue
      reasons.push(:already_added(entry.name, record.by_number[twin]))
    }
  }

  reasons
}

// What the schema would change about a field, and can't.
fn mismatches(field: Field, entry: FieldSpec) -> List<Reason> {
  var reasons = List<Reason>()
  if entry.type_name != field.type_name() { reasons.push(:type_changed(entry.type_name, field)) }
  if entry.number is some(number) and number != field.number and not may_move(field, entry) {
    reasons.push(:number_changed(number, field))
  }

  reasons
}

// A field that the revision renames or restores isn't yet live under the entry's name, and keeps
// its number. If it could move, a swap of names that's left in would be accepted again.
fn may_move(field: Field, entry: FieldSpec) -> Bool {
  field.is_live_as(entry.name) and not field.is_published()
}

// Returns the number of a field that was already added with this label, name and type. If there
// were two, a merge couldn't tell which of them a backport meant.
fn find_twin(record: Record, origin: Origin, namesakes: [Int]) -> Int? {
  proved require every number, field in record.by_number {
    not field.history.has_had(origin.name) or namesakes.has(number)
  }

  claim if result is none and origin.others.is_empty() and record.has_separate_additions() {
    every _, field in record.by_number { not field.origin.is_shared_with(origin) }
  }

  namesakes.last_where(number => record.by_number[number].origin.is_twin_of(origin))
}

// The reuses that the record has to remember.
fn declared_reuses(
  record: Record,
  entries: [FieldSpec],
  kept: Map<Text, Int>,
  reservations: Reservations,
  revision: Str,
) -> List<Reuse> {
  entries.filter_map(entry => {
    number = kept.get(entry.name)
    if not reservations.is_reuse(record, entry.name, number) { return none }
    taker = match number {
      some(same) => record.by_number[same].origin
      none => new_origin(entry, revision)
    }

    some(reuse_by(record, taker, entry.name, reservations.numbers[entry.name]))
  })
}

// The new number of each field that moves, by its old one, in the schema's order.
fn wanted_moves(record: Record, entries: [FieldSpec], kept: Map<Text, Int>) -> Map<Int, Int> {
  claim every from, to in result {
    any entry in entries { asks_to_move(entry, record, kept, from, to) }
  }

  claim every entry in entries { is_listed_move(entry, record, kept, result) }

  var moves = Map<Int, Int>()
  for entry in entries {
    to = entry.number else continue
    from = kept.get(entry.name) else continue
    if to != from and may_move(record.by_number[from], entry) { moves[from] = to }
  }

  moves
}

// All of the fields leave before any arrives, so that two can swap numbers. One that can't have its
// new number is left out of the record.
fn move_fields(edit record: Record, moves: Map<Int, Int>, numbering: Numbering) -> List<Reason> {
  claim record.history == old record.history
  claim if (old record).is_numbered(numbering) { record.is_numbered(numbering) }
  claim if (old record).knows_its_numbers() { record.knows_its_numbers() }
  claim comes_from(old record, record, moves)
  claim every number, was in old record.by_number {
    moves.has(number) or record.by_number.get(number) == was
  }

  claim if result.is_empty() {
    every from, to in moves { has_arrived(old record, record, from, to) }
  }

  var leaving = Map<Int, Field>()
  for from, _ in moves {
    invariant every number: Int {
      if moves.has(number) and not _rest.has(number) {
        leaving.get(number) == (old record.by_number).get(number)
          and not record.by_number.has(number)
      } else {
        record.by_number.get(number) == (old record.by_number).get(number)
      }
    }

    leaving[from] = record.by_number.swap_remove(from) else panic("a field that moves is missing")
  }

  var reasons = List<Reason>()
  for from, number in moves {
    invariant comes_from(old record, record, moves)
    invariant every done, to in moves {
      _rest.has(done) or not reasons.is_empty() or has_arrived(old record, record, done, to)
    }

    field = Field { ..leaving[from], number }
    match number_problem(record, field.name(), number, numbering) {
      some(reason) => reasons.push(reason)
      none => record.by_number[number] = field
    }
  }

  reasons
}

// Says why a field can't have the number that the schema chose for it.
fn number_problem(record: Record, name: Str, number: Int, numbering: Numbering) -> Reason? {
  if record.by_number.get(number) is some(holder) { return :number_taken(name, holder) }
  if numbering.allows(number) { none } else { :number_not_allowed(name, number) }
}

// A new field, and the number that the schema chose for it.
type NewField { origin: Origin, number: Int? }

fn NewField.at(self, number: Int) -> Field {
  Field { number, origin: @origin, history: History.new(@origin.revision, @origin.name) }
}

fn new_fields(entries: [FieldSpec], kept: Map<Text, Int>, revision: Str) -> List<NewField> {
  claim every entry in entries { kept.has(entry.name) or is_added(entry, result) }
  claim every new_field in result { is_from_entry(new_field, entries, kept, revision) }
  claim every new_field in result {
    lists(entries, new_field.origin.name) and not kept.has(new_field.origin.name)
  }

  claim if lists_each_once(entries) { adds_each_once(result) }

  var added = List<NewField>()
  for at, entry in entries {
    invariant every new_field in added { is_from_entry(new_field, entries[..at], kept, revision) }

    if kept.has(entry.name) { continue }
    added.push(NewField { origin: new_origin(entry, revision), number: entry.number })
  }

  added
}

fn new_origin(entry: FieldSpec, revision: Str) -> Origin {
  Origin { revision, name: entry.name, type_name: entry.type_name }
}

fn add_fields(edit record: Record, added: [NewField], numbering: Numbering) -> List<Reason> {
  claim every number, was in old record.by_number { record.by_number.get(number) == was }
  claim if result.is_empty() {
    every new_field in added { has_added(record, new_field) }
  }

  claim every number, field in record.by_number {
    (old record.by_number).has(number) or is_among(field, added)
  }

  claim if adds_each_once(added) { adds_names_once(old record, record) }
  claim if adds_each_once(added)
      and are_new(added, old record)
      and (old record).has_separate_additions() {
    record.has_separate_additions()
  }

  claim if (old record).is_numbered(numbering) { record.is_numbered(numbering) }
  claim if (old record).knows_its_numbers() { record.knows_its_numbers() }
  claim if adds_each_once(added)
      and have_free_names(added, old record)
      and (old record).has_distinct_names() {
    record.has_distinct_names()
  }

  var reasons = List<Reason>()

  // The numbers that the schema chose go in first, so that the ledger doesn't give one away.
  for at, new_field in added {
    invariant if reasons.is_empty() {
      every done in added[..at] { done.number is none or has_added(record, done) }
    }

    invariant every number, field in record.by_number {
      (old record.by_number).has(number)
        or (field.is_live_as(field.origin.name)
          and any done in added[..at] { done.number is not none and field.origin == done.origin })
    }

    invariant if adds_each_once(added) { adds_names_once(old record, record) }

    number = new_field.number else continue
    match number_problem(record, new_field.origin.name, number, numbering) {
      some(reason) => reasons.push(reason)
      none => record.by_number[number] = new_field.at(number)
    }
  }

  var highest = record.highest_number()
  for at, new_field in added {
    invariant every number, _ in record.by_number { highest is some(top) and number <= top }
    invariant if reasons.is_empty() {
      every place, done in added {
        (place >= at and done.number is none) or has_added(record, done)
      }
    }

    invariant every number, field in record.by_number {
      (old record.by_number).has(number)
        or (field.is_live_as(field.origin.name) and any place, done in added {
          (place < at or done.number is not none) and field.origin == done.origin
        })
    }

    invariant if adds_each_once(added) { adds_names_once(old record, record) }

    if new_field.number is not none { continue }
    if numbering.next_after(highest) is some(number) {
      record.by_number[number] = new_field.at(number)
      highest = number
    } else {
      reasons.push(:out_of_numbers(new_field.origin.name))
    }
  }

  reasons
}
