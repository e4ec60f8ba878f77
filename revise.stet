// Brings one record up to date with a new version of its schema.

import ./field { Field, Origin }
import ./history { History }
import ./numbering { Numbering }
import ./record { Record }
import ./schema { FieldSpec, Reason, RecordSpec }

// Returns all that's wrong with the revision. If anything is, the record has to be thrown away.
internal fn revise(
  edit record: Record,
  wanted: RecordSpec,
  revision: Str,
  numbering: Numbering,
) -> List<Reason> {
  var reasons = List<Reason>(), listed = Set<Text>()
  for entry in wanted.fields {
    if not listed.add(entry.name) { reasons.push(:field_listed_twice(entry.name)) }
  }

  if not reasons.is_empty() { return reasons }

  holders = record.holders_by_name()
  var kept = Map<Text, Int>()
  for number, field in record.by_number {
    if field.is_live() and listed.has(field.name()) { kept[field.name()] = number }
  }

  for entry in wanted.fields {
    if kept.get(entry.name) is some(number) {
      reasons.append(mismatches(record.by_number[number], entry))
    } else if holders.get(entry.name)?.last() is some(holder) {
      reasons.push(:name_taken(entry.name, record.by_number[holder]))
    }
  }

  for _, edit field in record.by_number {
    if not listed.has(field.name()) { field.history.retire(revision) }
  }

  added = wanted.fields.filter(entry => not kept.has(entry.name))
  reasons + add_fields(edit record, added, revision, numbering)
}

// What the schema would change about a field that can never change.
fn mismatches(field: Field, entry: FieldSpec) -> List<Reason> {
  var reasons = List<Reason>()
  if entry.type_name != field.type_name() { reasons.push(:type_changed(entry.type_name, field)) }
  if entry.number is some(number) and number != field.number {
    reasons.push(:number_changed(number, field))
  }

  reasons
}

fn add_fields(
  edit record: Record,
  added: [FieldSpec],
  revision: Str,
  numbering: Numbering,
) -> List<Reason> {
  var reasons = List<Reason>()

  // The numbers that the schema chose go in first, so that the ledger doesn't give one away.
  for entry in added {
    number = entry.number else continue
    if record.by_number.get(number) is some(holder) {
      reasons.push(:number_taken(entry.name, holder))
    } else if not numbering.allows(number) {
      reasons.push(:number_not_allowed(entry.name, number))
    } else {
      record.by_number[number] = new_field(number, entry, revision)
    }
  }

  var highest = record.highest_number()
  for entry in added {
    if entry.number is not none { continue }
    if numbering.next_after(highest) is some(number) {
      record.by_number[number] = new_field(number, entry, revision)
      highest = number
    } else {
      reasons.push(:out_of_numbers(entry.name))
    }
  }

  reasons
}

fn new_field(number: Int, entry: FieldSpec, revision: Str) -> Field {
  origin = Origin { revision, name: entry.name, type_name: entry.type_name }
  Field { number, origin, history: History.new(revision, entry.name) }
}
