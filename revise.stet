// Brings one record up to date with a new version of its schema.

import ./field { Field, Origin }
import ./history { History }
import ./numbering { Numbering }
import ./record { Record }
import ./schema { FieldSpec, Reason, RecordSpec, Rename }

// Returns all that's wrong with the revision. If anything is, the record has to be thrown away.
internal fn revise(
  edit record: Record,
  wanted: RecordSpec,
  revision: Str,
  numbering: Numbering,
) -> List<Reason> {
  claim record.keeps_all(old record)
  claim record.history == old record.history
  claim if (old record).is_numbered(numbering) { record.is_numbered(numbering) }
  claim if result.is_empty() { has_renamed(old record, record, wanted.renames) }

  errors = declaration_errors(record, wanted)
  if not errors.is_empty() { return errors }

  plan = Plan.new(wanted)
  holders = record.holders_by_name()
  var kept = Map<Text, Int>()
  for number, field in record.by_number {
    if plan.next_name(field) is some(name) { kept[name] = number }
  }

  var reasons = List<Reason>(), added = List<Addition>()
  for entry in wanted.fields {
    number = kept.get(entry.name)
    past_holders = holders.get(entry.name) else []
    if not plan.reused_names.has(entry.name) {
      if name_blocker(record, entry.name, number, past_holders) is some(holder) {
        reasons.push(:name_taken(entry.name, record.by_number[holder]))
      }
    }

    if number is some(same) {
      reasons.append(mismatches(record.by_number[same], entry))
    } else {
      origin = new_origin(record, entry, revision, past_holders)
      added.push(Addition { origin, number: entry.number })
    }
  }

  plan.carry_out(edit record, revision)
  reasons + add_fields(edit record, added, numbering)
}

// Each number whose field had the old name of a rename now has its new name.
internal spec fn has_renamed(before: Record, after: Record, renames: [Rename]) -> Bool {
  every rename in renames {
    every number, was in before.by_number {
      if was.is_live_as(rename.from) {
        after.by_number.get(number) is some(field) and field.is_live_as(rename.to)
      }
    }
  }
}

spec fn renames_each_once(renames: [Rename]) -> Bool {
  every later in 0..renames.size {
    every earlier in 0..later { renames[earlier].from != renames[later].from }
  }
}

// Finds the declarations that have no meaning, or that contradict each other.
fn declaration_errors(record: Record, wanted: RecordSpec) -> List<Reason> {
  claim if result.is_empty() { renames_each_once(wanted.renames) }

  var reasons = List<Reason>(), listed = Set<Text>()
  for entry in wanted.fields {
    if not listed.add(entry.name) { reasons.push(:field_listed_twice(entry.name)) }
  }

  live = record.live_numbers()
  var renamed = Set<Text>()
  for at, rename in wanted.renames {
    invariant every earlier in wanted.renames[..at] { renamed.has(earlier.from) }
    invariant if reasons.is_empty() { renames_each_once(wanted.renames[..at]) }

    if not live.has(rename.from) { reasons.push(:nothing_to_rename(rename.from)) }
    if not renamed.add(rename.from) { reasons.push(:declared_twice(rename.from)) }
  }

  var restored = Set<Int>()
  for restore in wanted.restores {
    if record.by_number.get(restore.number) is some(field) and not field.is_live() {
      if not restored.add(restore.number) { reasons.push(:declared_twice(field.name())) }
    } else {
      reasons.push(:nothing_to_restore(restore.number))
    }
  }

  var given = Set<Text>()
  for name in declared_names(wanted) {
    if not listed.has(name) { reasons.push(:not_in_schema(name)) }
    if not given.add(name) { reasons.push(:declared_twice(name)) }
  }

  reasons
}

// The names that renames and restores give to existing fields.
fn declared_names(wanted: RecordSpec) -> List<Text> {
  wanted.renames.map(rename => rename.to) + wanted.restores.map(restore => restore.name)
}

// A RecordSpec, indexed to say what becomes of each existing field.
type Plan {
  types: Map<Text, Text>,
  renames: Map<Text, Text>,
  restores: Map<Int, Text>,
  declared_names: Set<Text>,
  reused_names: Set<Text>,
}

fn Plan.new(wanted: RecordSpec) -> Plan {
  claim if renames_each_once(wanted.renames) {
    every rename in wanted.renames { result.renames.get(rename.from) == rename.to }
  }

  Plan {
    types: Map.of(wanted.fields, entry => (entry.name, entry.type_name)),
    renames: Map.of(wanted.renames, rename => (rename.from, rename.to)),
    restores: Map.of(wanted.restores, restore => (restore.number, restore.name)),
    declared_names: Set.of(declared_names(wanted)),
    reused_names: Set.of(wanted.reused_names),
  }
}

// The field's name after the revision, or none if it will be retired.
fn Plan.next_name(self, field: Field) -> Text? {
  if not field.is_live() { return @restores.get(field.number) }

  name = field.name()
  if @renames.get(name) is some(to) { return to }

  type_name = try @types.get(name)
  is_replaced = @reused_names.has(name) and type_name != field.type_name()
  if is_replaced or @declared_names.has(name) { none } else { name }
}

fn Plan.carry_out(self, edit record: Record, revision: Str) {
  claim record.keeps_all(old record)
  claim every number, was in old record.by_number {
    if was.is_live() and @renames.get(was.name()) is some(to) {
      record.by_number.get(number) is some(field) and field.is_live_as(to)
    }
  }

  for _, edit field in record.by_number { @update(edit field, revision) }
}

fn Plan.update(self, edit field: Field, revision: Str) {
  claim field.continues(old field)
  claim if (old field).is_live() and @renames.get((old field).name()) is some(to) {
    field.is_live_as(to)
  }

  match @next_name(field) {
    some(name) => field.history.set_name(revision, name)
    none => field.history.retire(revision)
  }
}

// Returns the number of another field that has had this name, unless `taker` has the name already.
// `taker` is none for a new field.
fn name_blocker(record: Record, name: Str, taker: Int?, past_holders: [Int]) -> Int? {
  if taker is some(number) and record.by_number[number].is_live_as(name) { return none }
  past_holders.last_where(holder => holder != taker)
}

// What the schema would change about a field that can never change.
fn mismatches(field: Field, entry: FieldSpec) -> List<Reason> {
  var reasons = List<Reason>()
  if entry.type_name != field.type_name() { reasons.push(:type_changed(entry.type_name, field)) }
  if entry.number is some(number) and number != field.number {
    reasons.push(:number_changed(number, field))
  }

  reasons
}

// A new field, and the number that the schema chose for it.
type Addition { origin: Origin, number: Int? }

fn new_origin(record: Record, entry: FieldSpec, revision: Str, past_holders: [Int]) -> Origin {
  namesakes = past_holders.map(holder => record.by_number[holder].origin)
  var origin = Origin { revision, name: entry.name, type_name: entry.type_name }
  for taken in namesakes.sorted_by(namesake => namesake.repeat) {
    if taken == origin { origin.repeat += 1 }
  }

  origin
}

fn add_fields(edit record: Record, added: [Addition], numbering: Numbering) -> List<Reason> {
  claim every number, was in old record.by_number { record.by_number.get(number) == was }

  var reasons = List<Reason>()

  // The numbers that the schema chose go in first, so that the ledger doesn't give one away.
  for addition in added {
    number = addition.number else continue
    if record.by_number.get(number) is some(holder) {
      reasons.push(:number_taken(addition.origin.name, holder))
    } else if not numbering.allows(number) {
      reasons.push(:number_not_allowed(addition.origin.name, number))
    } else {
      record.by_number[number] = new_field(number, addition.origin)
    }
  }

  var highest = record.highest_number()
  for addition in added {
    invariant every number, _ in record.by_number { highest is some(top) and number <= top }

    if addition.number is not none { continue }
    if numbering.next_after(highest) is some(number) {
      record.by_number[number] = new_field(number, addition.origin)
      highest = number
    } else {
      reasons.push(:out_of_numbers(addition.origin.name))
    }
  }

  reasons
}

fn new_field(number: Int, origin: Origin) -> Field {
  Field { number, origin, history: History.new(origin.revision, origin.name) }
}
