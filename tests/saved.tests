import fieldledger { Damaged, FieldSpec, Ledger, Numbering, RecordSpec, Source, Span }
import ./helpers {
  branch, compact, merged, published, record, reloaded, renaming, renaming_record, restoring,
  summary, user,
}
import ./samples { own_age, reused_age, saved_same, saved_sample, with_age, without_age }

fn with_checksum(text: Str, checksum: Str) -> Text {
  text.replace(`"format":1`, "\"format\":2,\"checksum\":\"{checksum}\"")
}

test "the saved format stays as it is" {
  var ledger = Ledger.new(Numbering { last: 99, excluded: [Span { first: 2, last: 9 }] })
  ledger.apply("v1", [user("email")])
  ledger.publish("1.0")
  ledger.apply("v2", [record("Zone", ""), renaming("phone mail", "email>mail")])
  expect Ledger.from_json(saved_sample) == ledger

  checked = with_checksum(saved_sample, "90e90336884570f1")
  expect Ledger.from_json(checked) == ledger
  expect Ledger.from_json(ledger.to_json().replace("\n", "\r\n")) == ledger
  expect compact(ledger.to_json()) == compact(checked)
}

// The checksum is of the JSON that we'd write, so a change in how that's escaped would lock users
// out of their files.
test "the checksum of a name that needs escaping stays as it is" {
  text = saved_sample.replace("Zone", `é\"\\/<\n\u0001😀`)
  expect Ledger.from_json(with_checksum(text, "97b3197ecb1d3242")) == Ledger.from_json(text)
}

// An earlier version's merge wrote this, when it let a retirement beat a restore.
const retired_by_a_merge = """
  \{"format":2,"checksum":"0ed2e2824b17c4bf",
  "numbering":\{"first":1,"last":9223372036854775807,"excluded":[]},"records":[
    \{"history":[\{"step":0,"revision":"v1","action":"added","name":"User"}],"fields":[
      \{"number":1,"type":"string","repeat":0,"published_in":"1.0","history":[
        \{"step":0,"revision":"v1","action":"added","name":"fax"},
        \{"step":1,"revision":"a1","action":"retired","name":"fax"},
        \{"step":1,"revision":"b1","action":"retired","name":"fax"},
        \{"step":2,"revision":"b2","action":"restored","name":"fax"},
        \{"step":3,"revision":"a merge","action":"retired","name":"fax"}]}]}]}
  """

test "a field that was saved as retired stays so, until it's restored again" {
  var ledger = Ledger.from_json(retired_by_a_merge)
  expect summary(ledger) == "(fax=1)"

  restorer = branch(branch(published("fax"), "b1", user("")), "b2", restoring("fax", 1, "fax"))
  _ = ledger.merge(restorer)
  expect summary(ledger) == "(fax=1)"

  ledger.apply("a2", [restoring("fax", 1, "fax")])
  _ = ledger.merge(restorer)
  expect summary(ledger) == "fax=1"
}

test "a ledger reads back, with its records' old names" {
  ledger = branch(published("id fax"), "v2", renaming_record("User", "Account", "id \"é\\"))
  loaded = reloaded(ledger)
  expect loaded == ledger and loaded.number("User", "id") == 1
}

test "any text and any number read back" (name: Text, type_name: Text, label: Text, number: Int) {
  var ledger = Ledger.new(Numbering { first: Int.min_value() })
  ledger.apply(label, [RecordSpec { name, fields: [FieldSpec { name, type_name, number }] }])
  ledger.publish(label)
  loaded = reloaded(ledger)
  expect loaded == ledger and loaded.number(name, name) == number
  expect loaded.field(name, number)?.published_in == label
}

test "equal ledgers have the same text, in whatever order they were built" {
  var first = Ledger.new(), second = Ledger.new()
  first.apply("v1", [user("a=1 b=2"), record("Order", "")])
  second.apply("v1", [record("Order", ""), user("b=2 a=1")])
  expect first == second and first.to_json() == second.to_json()
}

fn damage(from: Str, to: Str) -> Text {
  _ = Ledger.from_json(saved_sample.replace(from, to)) catch damaged { return damaged.reason }
  "accepted"
}

test damage {
  `"format":1`, `"format":3`                           => "its format is 3, and not 1 or 2"
  `"format":1`, `"format":0`                           => "its format is 0, and not 1 or 2"
  `"format":1`, `"format":2`                           => "its checksum doesn't match, so it was edited or merged as text"
  `"format":1`, `"format":1,"checksum":"0"`            => "its checksum doesn't match, so it was edited or merged as text"
  `"number":10`, `"number":1`                          => "field 1 of User is listed twice"
  `"number":10`, `"number":5`                          => "field 5 of User isn't allowed"
  `"phone"`, `"mail"`                                  => "field 10 of User has another live field's name"
  `"v2","action":"added","name":"phone"`, `"v1","action":"added","name":"email"` =>
    "field 10 of User has another number too"
  `"step":1`, `"step":9223372036854775807`             => "field 1 of User has a broken history"
  `"step":1`, `"step":2`                               => "field 1 of User has a broken history"
  `"mail"}`, `"mail"},{"step":1,"revision":"v2","action":"renamed","name":"mail"}` =>
    "field 1 of User has a broken history"
  `"renamed"`, `"added"`                               => "field 1 of User has a broken history"
  `0,"revision":"v2","action":"added","name":"Zone"`,
    `1,"revision":"v2","action":"added","name":"Zone"` => "a record's history is broken"
  `"added","name":"Zone"`, `"retired","name":"Zone"`   => "a record's history is broken"
  `"Zone"}`, `"Zone"},{"step":0,"revision":"v3","action":"added","name":"Area"}` =>
    "a record's history is broken"
  `"Zone"}`, `"Zone"},{"step":1,"revision":"v3","action":"retired","name":"Zone"}` =>
    "Zone is retired, as no record is"
  `"Zone"`, `"User"`                                   => "two records have had the name User"
}

// Each of these is put in place of the event that renames email to mail.
test "a field's history that no branch could have made is refused" {
  events = each(
    `{"step":1,"revision":"v2","action":"restored","name":"mail"}`,
    `{"step":1,"revision":"v2","action":"retired","name":"mail"}`,
    `{"step":0,"revision":"v2","action":"added","name":"email"}`,
    `{"step":1,"revision":"left","action":"retired","name":"email"},`
      + `{"step":1,"revision":"right","action":"renamed","name":"mail"}`,
  )

  expect damage(`{"step":1,"revision":"v2","action":"renamed","name":"mail"}`, events)
    == "field 1 of User has a broken history"
}

test "text that isn't a whole ledger is refused" {
  expect Ledger.from_json(each("", "\{}", "<<<<<<< HEAD\n" + saved_sample)) fails Damaged { .. }
  expect Ledger.from_json(saved_sample.replace(`"format":1`, `"format":3`)) fails damaged
    and "{damaged}" == "the ledger is damaged: its format is 3, and not 1 or 2"
  expect damage("published_in", "publishd_in").contains("publishd_in")
  expect damage(`,"fields":[]`, "").contains("fields")
}

// Merging the file by hand can leave both branches' lines, and either choice would be a guess.
test "a member that's given twice is refused" {
  expect damage(`"number":10`, `"number":10,"number":11`).contains("number")
  expect damage(`"published_in":"1.0"`, `"published_in":"1.0","published_in":null`)
    .contains("published_in")
}

test "the saved form of a field with two additions stays as it is" {
  ledger = Ledger.from_json(saved_same)
  expect ledger.field("User", 1)?.origin.others
    == [Source { revision: "b1", name: "mail", repeat: 0 }]
  expect compact(ledger.to_json()) == compact(with_checksum(saved_same, "f06bcb17063d53bd"))
}

test "a field's additions have to be those that were declared the same" {
  source = `{"revision":"b1","name":"mail","repeat":0}`
  wrong = each("", source.replace("b1", "c1"), source.replace("mail", "email"), "{source},{source}")
  expect Ledger.from_json(saved_same.replace(source, wrong)) fails damaged
    and damaged.reason == "field 1 of User has a broken history"
}

test "an addition that was declared the same can't be another field too" {
  expect Ledger.from_json(saved_same.replace("fax", "mail")) fails damaged
    and damaged.reason == "field 2 of User has another number too"
}

// An earlier version wrote this, once `own_age()` had merged `without_age()`.
const saved_earlier = """
  \{"format":2,"checksum":"659f526b55b54e8c",
  "numbering":\{"first":1,"last":9223372036854775807,"excluded":[]},"records":[
    \{"history":[\{"step":0,"revision":"v1","action":"added","name":"User"}],"fields":[
      \{"number":1,"type":"string","repeat":0,"published_in":"1.0","history":[
        \{"step":0,"revision":"v1","action":"added","name":"id"}]},
      \{"number":2,"type":"string","repeat":0,"history":[
        \{"step":0,"revision":"a1","action":"added","name":"age"}]},
      \{"number":3,"type":"int32","repeat":0,"history":[
        \{"step":0,"revision":"c1","action":"added","name":"age"},
        \{"step":1,"revision":"b1","action":"retired","name":"age"}]}]}]}
  """

test "each reuse in a file from an earlier version counts as declared" {
  a = Ledger.from_json(saved_earlier)
  expect compact(a.to_json()) == compact(saved_earlier)
  for theirs in [a, merged(own_age(), a), merged(merged(own_age(), without_age()), a)] {
    expect summary(merged(with_age("2.0"), theirs)) == "id=1 (age=2) age=4"
  }
}

const saved_reuses = """
  "reuses":[\{"name":"age","holders":[
    \{"type":"int32","source":\{"revision":"c1","name":"age","repeat":0},"is_taker":false},
    \{"type":"string","source":\{"revision":"a1","name":"age","repeat":0},"is_taker":true}]}]}]}
  """

test "the saved form of a record's reuses stays as it is" {
  expect not reused_age().to_json().contains("reuses")
  expect compact(merged(own_age(), without_age()).to_json()).ends_with(`"reuses":[]}]}`)
  expect compact(branch(reused_age(), "a2", user("id")).to_json()).ends_with(compact(saved_reuses))
}

test "a saved reuse has to be of fields that have had its name" {
  unchecked = saved_earlier.replace(`"format":2,"checksum":"659f526b55b54e8c"`, `"format":1`)
    .trim_suffix("}]}")

  expect Ledger.from_json("{unchecked},{saved_reuses}") == Ledger.from_json(saved_earlier)
  for (from, to, name) in [("c1", "c2", "age"), (`{"name":"age"`, `{"name":"id"`, "id")] {
    expect Ledger.from_json("{unchecked},{saved_reuses.replace(from, to)}") fails damaged
      and damaged.reason == "a reuse in User has a field that was never {name}"
  }
}
