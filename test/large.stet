// Takes 100,000 fields through every call, as one record and then as a thousand.
import fieldledger { FieldSpec, Ledger, Numbering, RecordSpec, Rename, Resolution, Restore }

const total = 100_000

// Each record has the same number of fields for each prefix.
fn schema(records: Int, prefixes: [Str]) -> List<RecordSpec> {
  List.filled_by(records, record => RecordSpec {
    name: "Record{record}",
    fields: prefixes.flat_map(prefix => {
      List.filled_by(total / records, at => FieldSpec { name: "{prefix}{at}", type_name: "string" })
    }),
  })
}

// A ledger with one record, whose fields aren't published.
fn drafts(take numbering: Numbering = Numbering {}) -> Ledger {
  var ledger = Ledger.new(numbering)
  ledger.apply("v1", schema(1, ["old"]))
  ledger
}

// Each of those fields takes the next one's number, and a new field takes the first.
fn shifted_schema() -> List<RecordSpec> {
  var shifted = schema(1, ["old"])
  for at, edit entry in shifted[0].fields { entry.number = at + 2 }
  shifted[0].fields.push(FieldSpec { name: "first", type_name: "string", number: 1 })
  shifted
}

fn check_reads_back(ledger: Ledger) {
  if Ledger.from_json(ledger.to_json()) != ledger { panic("the ledger didn't read back") }
}

fn run(records: Int) {
  started = Clock.monotonic()
  var ours = Ledger.new()
  ours.apply("v1", schema(records, ["old"]))
  ours.publish("1.0")

  var theirs = copy ours, renamed = schema(records, ["new", "left"])
  for edit wanted in renamed {
    wanted.renames =
      List.filled_by(total / records, at => Rename { from: "old{at}", to: "new{at}" })
  }

  if ours.apply("left", renamed).size != 2 * total { panic("the changes are wrong") }
  theirs.apply("right", schema(records, ["old", "right"]))
  if ours.merge(theirs).size != total { panic("the renumberings are wrong") }
  if ours.number("Record0", "new0") != 1 { panic("a renamed field lost its number") }
  check_reads_back(ours)
  Console.print("{records.with_noun("record", "records")}: {Clock.monotonic() - started}")
}

// One branch restores every field, while the other renames and then removes them.
fn run_restores() {
  started = Clock.monotonic()
  var ours = drafts()
  ours.publish("1.0")

  var theirs = copy ours
  whole = schema(1, ["old"])[0]
  restores = List.filled_by(total, at => Restore { number: at + 1, name: "old{at}" })
  ours.apply("l1", [])
  ours.apply("l2", [RecordSpec { ..whole, restores }])

  renames = List.filled_by(total, at => Rename { from: "old{at}", to: "new{at}" })
  theirs.apply("r1", [RecordSpec { ..schema(1, ["new"])[0], renames }])
  theirs.apply("r2", [])
  if not ours.merge(theirs).is_empty() { panic("a restored field moved") }
  if not ours.apply("l3", [whole]).is_empty() { panic("a restored field was changed") }
  check_reads_back(ours)
  Console.print("restores: {Clock.monotonic() - started}")
}

// A revision moves every field, and a merge with the published original then moves them all back.
fn run_moves() {
  started = Clock.monotonic()
  var ours = drafts()
  var theirs = copy ours
  theirs.publish("1.0")

  moves =
    ours.apply("v2", shifted_schema()).count(change => change.moved_from == change.field.number - 1)
  if moves != total { panic("the moves are wrong") }
  check_reads_back(ours)
  if ours.merge(theirs).size != total + 1 { panic("the renumberings are wrong") }
  Console.print("moves: {Clock.monotonic() - started}")
}

// Their new field has our first one's number, and each of ours is in the way of the one before.
fn run_chain() {
  started = Clock.monotonic()
  var ours = drafts(Numbering { last: total + 1 })
  var theirs = copy ours
  theirs.apply("v2", shifted_schema())
  if ours.merge(theirs).size != total or ours != theirs { panic("the chain didn't move") }
  Console.print("a chain: {Clock.monotonic() - started}")
}

// Each of `count` published fields is replaced by one of another type, `times` times.
fn run_reuses(count: Int, times: Int) {
  started = Clock.monotonic()
  names = List.filled_by(count, at => "old{at}")
  var ours = Ledger.new()
  ours.apply("v1", [reusing(names, "string")])
  var theirs = copy ours
  theirs.publish("1.0")
  for time in 0..times { ours.apply("v2", [reusing(names, "type{time}")]) }

  var loaded = Ledger.from_json(ours.to_json())
  if loaded != ours { panic("the ledger didn't read back") }
  if not loaded.merge(theirs).is_empty() { panic("a field moved") }
  Console.print(
    "{count * times} reuses of {count.with_noun("name", "names")}: {Clock.monotonic() - started}"
  )
}

fn reusing(names: [Text], type_name: Str) -> RecordSpec {
  fields = names.map(name => FieldSpec { name, type_name })
  RecordSpec { name: "Record0", fields, reused_names: names }
}

// Each branch adds the last `declared` fields, and renames the first `chosen` in its own way.
fn run_resolutions(declared: Int, chosen: Int) {
  started = Clock.monotonic()
  whole = schema(1, ["old"])[0]
  var base = Ledger.new()
  base.apply("v1", [RecordSpec { ..whole, fields: whole.fields[..total - declared] }])
  var ours = renaming(base, whole, "left", chosen), theirs = renaming(base, whole, "right", chosen)
  resolutions = List<Resolution>.filled_by(
    declared,
    at => :same_field("Record0", total - at, total - at),
  ) + List<Resolution>.filled_by(chosen, at => :keep_name("Record0", at + 1, "right{at}"))

  if not ours.merge(theirs, resolutions).is_empty() { panic("a published field moved") }
  if ours.number("Record0", "right0") != 1 { panic("a choice was lost") }

  var again = Ledger.from_json(ours.to_json())
  if not again.merge(theirs).is_empty() or again != ours { panic("it didn't stay resolved") }
  Console.print("{resolutions.size} resolutions: {Clock.monotonic() - started}")
}

// Adds what `base` lacks, gives the first `count` fields the label as their prefix, and publishes.
fn renaming(base: Ledger, whole: RecordSpec, label: Str, count: Int) -> Ledger {
  var ledger = copy base, wanted = copy whole
  ledger.apply(label, [whole])
  wanted.renames = List.filled_by(count, at => Rename { from: "old{at}", to: "{label}{at}" })
  for at, rename in wanted.renames { wanted.fields[at].name = rename.to }
  ledger.apply(label, [wanted])
  ledger.publish(label)
  ledger
}

fn main() {
  run(1)
  run(1000)
  run_restores()
  run_moves()
  run_chain()
  run_reuses(total, 1)
  run_reuses(1, 3_000)
  run_resolutions(5_000, 5_000)
}
