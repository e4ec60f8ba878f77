import fieldledger { FieldSpec, Ledger, RecordSpec, Refused, Rename, Resolution, Restore }

// Makes a record from words such as "id", "age:int" and "fax=3". A type is "string" unless it's
// given.
pub fn record(name: Str, words: Str) -> RecordSpec {
  fields = words.words().map(word => {
    (head, number) = word.cut('=')
    (field_name, type_name) = head.cut(':')
    FieldSpec { name: field_name, type_name: type_name else "string", number: number?.to_int() }
  })

  RecordSpec { name, fields }
}

pub fn user(words: Str) -> RecordSpec { record("User", words) }

// The reused names are words too.
pub fn reusing(words: Str, reused: Str) -> RecordSpec {
  RecordSpec { ..user(words), reused_names: reused.words().map(word => "{word}") }
}

// The renames are words such as "email>mail".
pub fn renaming(words: Str, renames: Str, reused: Str = "") -> RecordSpec {
  RecordSpec {
    ..reusing(words, reused),
    renames: renames.words().map(word => {
      (from, to) = word.cut('>')
      Rename { from, to: to else panic("a rename needs a >") }
    }),
  }
}

pub fn restoring(words: Str, number: Int, name: Str) -> RecordSpec {
  RecordSpec { ..user(words), restores: [Restore { number, name }] }
}

pub fn renaming_record(from: Str, to: Str, words: Str) -> RecordSpec {
  RecordSpec { ..record(to, words), renamed_from: from }
}

// A ledger whose first revision, v1, was published in 1.0.
pub fn published(words: Str) -> Ledger {
  var ledger = Ledger.new()
  ledger.apply("v1", [user(words)])
  ledger.publish("1.0")
  ledger
}

// Lists a record's fields, as in "id=1 (fax=2)", with the retired ones in parentheses.
pub fn summary(ledger: Ledger, name: Str = "User") -> Text {
  found = ledger.record(name) else return "no such record"
  found.fields()
    .map(field => {
      entry = "{field.name()}={field.number}"
      if field.is_live() { entry } else { "({entry})" }
    })
    .join(" ")
}

// Tries a revision on a copy, and returns why it's refused.
pub fn refusal(ledger: Ledger, schema: [RecordSpec], revision: Str = "next") -> Text {
  var tried = copy ledger
  tried.apply(revision, schema) catch Refused(refused) {
    return if tried == ledger { "{refused}" } else { "the ledger changed" }
  }

  "accepted"
}

// A copy of the ledger with one more revision, which is published if it names a release.
pub fn branch(base: Ledger, revision: Str, wanted: RecordSpec, release: Str = "") -> Ledger {
  var ledger = copy base
  ledger.apply(revision, [wanted])
  if release != "" { ledger.publish(release) }
  ledger
}

// Merges into a copy, and returns its summary and then each move, or else why it failed.
pub fn merging(ours: Ledger, theirs: Ledger, resolutions: [Resolution] = []) -> Text {
  var tried = copy ours
  moves = tried.merge(theirs, resolutions) catch failure {
    return if tried == ours { "{failure}" } else { "the ledger changed" }
  }

  summary(tried) + moves.map(move => "; {move}").join("")
}

// Merges into a copy. That has to read back, and then stay the same if the merge is repeated, with
// or without its resolutions.
pub fn merged(ours: Ledger, theirs: Ledger, resolutions: [Resolution] = []) -> Ledger {
  var ledger = copy ours
  _ = ledger.merge(theirs, resolutions)

  var again = reloaded(ledger)
  expect again == ledger
  _ = again.merge(theirs)
  expect again == ledger
  _ = again.merge(theirs, resolutions) catch _ {}
  expect again == ledger
  ledger
}

// As `merged`, for a merge that has to renumber nothing.
pub fn merged_in_place(ours: Ledger, theirs: Ledger, resolutions: [Resolution] = []) -> Ledger {
  ledger = merged(ours, theirs, resolutions)
  expect merging(ours, theirs, resolutions) == summary(ledger)
  ledger
}

// Either way round, the merge leaves these fields and moves none, even if it's repeated.
pub fn expect_merge(a: Ledger, b: Ledger, fields: Str) {
  for (ours, theirs) in [(a, b), (b, a)] {
    ledger = merged_in_place(ours, theirs)
    expect summary(ledger) == fields
    expect merged_in_place(ledger, theirs) == ledger
  }
}

pub fn reloaded(ledger: Ledger) -> Ledger { Ledger.from_json(ledger.to_json()) }

// The text without its white space.
pub fn compact(text: Str) -> Text { text.words().list().join("") }
