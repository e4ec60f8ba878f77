import fieldledger { Damaged, FieldSpec, Ledger, Numbering, RecordSpec, Source, Span }
import ./helpers {
  branch, compact, published, record, refusal, reloaded, renaming, renaming_record, restoring,
  reusing, summary, user,
}

// Files that were saved have to stay readable, so this text shouldn't change.
const sample = """
  \{"format":1,"numbering":\{"first":1,"last":99,"excluded":[\{"first":2,"last":9}]},"records":[
    \{"history":[\{"step":0,"revision":"v1","action":"added","name":"User"}],"fields":[
      \{"number":1,"type":"string","repeat":0,"published_in":"1.0","history":[
        \{"step":0,"revision":"v1","action":"added","name":"email"},
        \{"step":1,"revision":"v2","action":"renamed","name":"mail"}]},
      \{"number":10,"type":"string","repeat":0,"history":[
        \{"step":0,"revision":"v2","action":"added","name":"phone"}]}]},
    \{"history":[\{"step":0,"revision":"v2","action":"added","name":"Zone"}],"fields":[]}]}
  """

fn with_checksum(text: Str, checksum: Str) -> Text {
  text.replace(`"format":1`, "\"format\":2,\"checksum\":\"{checksum}\"")
}

test "the saved format stays as it is" {
  var ledger = Ledger.new(Numbering { last: 99, excluded: [Span { first: 2, last: 9 }] })
  ledger.apply("v1", [user("email")])
  ledger.publish("1.0")
  ledger.apply("v2", [record("Zone", ""), renaming("phone mail", "email>mail")])
  expect Ledger.from_json(sample) == ledger

  checked = with_checksum(sample, "90e90336884570f1")
  expect Ledger.from_json(checked) == ledger
  expect Ledger.from_json(ledger.to_json().replace("\n", "\r\n")) == ledger
  expect compact(ledger.to_json()) == compact(checked)
}

// The checksum is of the JSON that we'd write, so a change in how that's escaped would lock users
// out of their files.
test "the checksum of a name that needs escaping stays as it is" {
  text = sample.replace("Zone", `é\"\\/<\n\u0001😀`)
  expect Ledger.from_json(with_checksum(text, "97b3197ecb1d3242")) == Ledger.from_json(text)
}

// An earlier version's merge wrote this, when it let a retirement beat a restore.
const retired_by_a_merge = """
  \{"format":2,"checksum":"0ed2e2824b17c4bf",
  "numbering":\{"first":1,"last":9223372036854775807,"excluded":[]},"records":[
    \{"history":[\{"step":0,"revision":"v1","action":"added","name":"User"}],"fields":[
      \{"number":1,"type":"string","repeat":0,"published_in":"1.0","history":[
        \{"step":0,"revision":"v1","action":"added","name":"fax"},
        \{"step":1,"revision":"a1","action":"retired","name":"fax"},
        \{"step":1,"revision":"b1","action":"retired","name":"fax"},
        \{"step":2,"revision":"b2","action":"restored","name":"fax"},
        \{"step":3,"revision":"a merge","action":"retired","name":"fax"}]}]}]}
  """

test "a field that was saved as retired stays so, until it's restored again" {
  var ledger = Ledger.from_json(retired_by_a_merge)
  expect summary(ledger) == "(fax=1)"

  restorer = branch(branch(published("fax"), "b1", user("")), "b2", restoring("fax", 1, "fax"))
  _ = ledger.merge(restorer)
  expect summary(ledger) == "(fax=1)"

  ledger.apply("a2", [restoring("fax", 1, "fax")])
  _ = ledger.merge(restorer)
  expect summary(ledger) == "fax=1"
}

test "a ledger reads back, with its records' old names" {
  ledger = branch(published("id fax"), "v2", renaming_record("User", "Account", "id \"é\\"))
  loaded = reloaded(ledger)
  expect loaded == ledger and loaded.number("User", "id") == 1
}

test "any text and any number read back" (name: Text, type_name: Text, label: Text, number: Int) {
  var ledger = Ledger.new(Numbering { first: Int.min_value() })
  ledger.apply(label, [RecordSpec { name, fields: [FieldSpec { name, type_name, number }] }])
  ledger.publish(label)
  loaded = reloaded(ledger)
  expect loaded == ledger and loaded.number(name, name) == number
  expect loaded.field(name, number)?.published_in == label
}

test "equal ledgers have the same text, in whatever order they were built" {
  var first = Ledger.new(), second = Ledger.new()
  first.apply("v1", [user("a=1 b=2"), record("Order", "")])
  second.apply("v1", [record("Order", ""), user("b=2 a=1")])
  expect first == second and first.to_json() == second.to_json()
}

fn damage(from: Str, to: Str) -> Text {
  _ = Ledger.from_json(sample.replace(from, to)) catch damaged { return damaged.reason }
  "accepted"
}

test damage {
  `"format":1`, `"format":3`                           => "its format is 3, and not 1 or 2"
  `"format":1`, `"format":0`                           => "its format is 0, and not 1 or 2"
  `"format":1`, `"format":2`                           => "its checksum doesn't match, so it was edited or merged as text"
  `"format":1`, `"format":1,"checksum":"0"`            => "its checksum doesn't match, so it was edited or merged as text"
  `"number":10`, `"number":1`                          => "field 1 of User is listed twice"
  `"number":10`, `"number":5`                          => "field 5 of User isn't allowed"
  `"phone"`, `"mail"`                                  => "field 10 of User has another live field's name"
  `"v2","action":"added","name":"phone"`, `"v1","action":"added","name":"email"` =>
    "field 10 of User has another number too"
  `"step":1`, `"step":9223372036854775807`             => "field 1 of User has a broken history"
  `"step":1`, `"step":2`                               => "field 1 of User has a broken history"
  `"mail"}`, `"mail"},{"step":1,"revision":"v2","action":"renamed","name":"mail"}` =>
    "field 1 of User has a broken history"
  `"renamed"`, `"added"`                               => "field 1 of User has a broken history"
  `0,"revision":"v2","action":"added","name":"Zone"`,
    `1,"revision":"v2","action":"added","name":"Zone"` => "a record's history is broken"
  `"added","name":"Zone"`, `"retired","name":"Zone"`   => "a record's history is broken"
  `"Zone"}`, `"Zone"},{"step":0,"revision":"v3","action":"added","name":"Area"}` =>
    "a record's history is broken"
  `"Zone"}`, `"Zone"},{"step":1,"revision":"v3","action":"retired","name":"Zone"}` =>
    "Zone is retired, as no record is"
  `"Zone"`, `"User"`                                   => "two records have had the name User"
}

// Each of these is put in place of the event that renames email to mail.
test "a field's history that no branch could have made is refused" {
  events = each(
    `{"step":1,"revision":"v2","action":"restored","name":"mail"}`,
    `{"step":1,"revision":"v2","action":"retired","name":"mail"}`,
    `{"step":0,"revision":"v2","action":"added","name":"email"}`,
    `{"step":1,"revision":"left","action":"retired","name":"email"},`
      + `{"step":1,"revision":"right","action":"renamed","name":"mail"}`,
  )

  expect damage(`{"step":1,"revision":"v2","action":"renamed","name":"mail"}`, events)
    == "field 1 of User has a broken history"
}

test "text that isn't a whole ledger is refused" {
  expect Ledger.from_json(each("", "\{}", "<<<<<<< HEAD\n" + sample)) fails Damaged { .. }
  expect Ledger.from_json(sample.replace(`"format":1`, `"format":3`)) fails damaged
    and "{damaged}" == "the ledger is damaged: its format is 3, and not 1 or 2"
  expect damage("published_in", "publishd_in").contains("publishd_in")
  expect damage(`,"fields":[]`, "").contains("fields")
}

// Merging the file by hand can leave both branches' lines, and either choice would be a guess.
test "a member that's given twice is refused" {
  expect damage(`"number":10`, `"number":10,"number":11`).contains("number")
  expect damage(`"published_in":"1.0"`, `"published_in":"1.0","published_in":null`)
    .contains("published_in")
}

test "a twin is refused, whatever repeats the file has" {
  ledger = Ledger.from_json(sample.replace(`"repeat":0`, "\"repeat\":{each(0, 1, 2)}"))
  expect refusal(ledger, [reusing("mail email", "email")], "v1")
    .contains("so use another label: mail = 1 ")
}

// A field that two branches added, and that a merge was told is one.
const declared = """
  \{"format":1,"numbering":\{"first":1,"last":99,"excluded":[]},"records":[
    \{"history":[\{"step":0,"revision":"v1","action":"added","name":"User"}],"fields":[
      \{"number":1,"type":"string","repeat":0,
        "same_as":[\{"revision":"b1","name":"mail","repeat":0}],"history":[
        \{"step":0,"revision":"a1","action":"added","name":"email"},
        \{"step":0,"revision":"b1","action":"added","name":"mail"},
        \{"step":1,"revision":"b2","action":"renamed","name":"email"}]},
      \{"number":2,"type":"string","repeat":0,"history":[
        \{"step":0,"revision":"b1","action":"added","name":"fax"}]}]}]}
  """

test "the saved form of a field with two additions stays as it is" {
  ledger = Ledger.from_json(declared)
  expect ledger.field("User", 1)?.origin.others
    == [Source { revision: "b1", name: "mail", repeat: 0 }]
  expect compact(ledger.to_json()) == compact(with_checksum(declared, "f06bcb17063d53bd"))
}

test "a field's additions have to be those that were declared the same" {
  source = `{"revision":"b1","name":"mail","repeat":0}`
  wrong = each("", source.replace("b1", "c1"), source.replace("mail", "email"), "{source},{source}")
  expect Ledger.from_json(declared.replace(source, wrong)) fails damaged
    and damaged.reason == "field 1 of User has a broken history"
}

test "an addition that was declared the same can't be another field too" {
  expect Ledger.from_json(declared.replace("fax", "mail")) fails damaged
    and damaged.reason == "field 2 of User has another number too"
}

test "a new field isn't taken for an addition that was declared the same as an old one" {
  wanted = reusing("email fax mail", "mail")
  expect refusal(Ledger.from_json(declared), [wanted], "b1")
    .contains("so use another label: email = 1 ")
}

// Git merges these two files without a conflict. It puts the line that the release added to field 2
// in the trunk's field 2, which is another field.
test "a file that git merged as text is refused" {
  feature = branch(published("id"), "add-avatar", user("id avatar"))
  var trunk = branch(published("id"), "add-phone", user("id phone")), release = copy feature
  _ = trunk.merge(feature)
  release.publish("beta")

  added =
    release.to_json().lines().first_where(line => line.contains("beta")) else panic("no release")
  var lines = trunk.to_json().lines().map(line => "{line}")
  at = lines.find_where(line => line.contains(`"number": 2`)) else panic("no field 2")
  lines.insert(at + 3, added)
  expect Ledger.from_json(lines.join("\n")) fails Damaged { .. }
}
