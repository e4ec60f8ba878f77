// A revision moves a live, unpublished field to the number that the schema gives it.

import fieldledger { Ledger, Numbering, RecordSpec }
import ./helpers {
  branch, merged, merging, record, refusal, reloaded, renaming, renaming_record, restoring, reusing,
  summary, user,
}

// A Protocol Buffers ledger that has published id = 1, and then has these fields.
fn draft(words: Str, revision: Str = "v2") -> Ledger {
  branch(branch(Ledger.new(Numbering.protobuf()), "v1", user("id"), "1.0"), revision, user(words))
}

fn changes(edit ledger: Ledger, revision: Str, wanted: RecordSpec) -> List<Text> {
  ledger.apply(revision, [wanted]).map(change => "{change}")
}

test "a mistyped number is corrected, and leaves no trace" {
  var ledger = draft("id email=2000")
  made = ledger.apply("v3", [user("id email=20 nick")])
  expect made.map(change => "{change}")
    == ["User.email = 20: moved from 2000", "User.nick = 21: added"]

  expect made.map(change => (change.moved_from, change.field.number))
    == [(some(2000), 20), (none, 21)]

  expect ledger.field("User", 2000) is none
  expect ledger.field("User", 20) is some(email) and "{email.history}" == "added as email in v2"
  expect reloaded(ledger) == ledger
  expect ledger == branch(draft("id email=20"), "v3", user("id email nick"))
}

test "fields swap numbers, and a new field takes one that's left in the same revision" {
  var ledger = draft("id email=2 nick=3")
  expect changes(edit ledger, "v3", user("id email=3 nick=2"))
    == ["User.nick = 2: moved from 3", "User.email = 3: moved from 2"]

  expect changes(edit ledger, "v4", user("id email=4 nick phone=3"))
    == ["User.phone = 3: added", "User.email = 4: moved from 3"]

  expect summary(ledger) == "id=1 nick=2 phone=3 email=4"
}

test "a move is refused unless the number is allowed and free, and the field may move" {
  var ledger = draft("id fax=2")
  ledger.publish("2.0")
  ledger.apply("v3", [user("id")])
  ledger.apply("v4", [user("id temp=3")])
  ledger.apply("v5", [user("id")])
  ledger.apply("v6", [user("id email=4 nick=5")])

  taken = "email can't have the number of"
  temp = "temp = 3 (string, unpublished): added as temp in v4, retired in v5"
  nick = "nick = 5 (string, unpublished): added as nick in v6"
  for (wanted, why) in [
    (
      user("id email=2 nick"),
      "{taken} fax = 2 (string, published in 2.0): added as fax in v2, retired in v3",
    ),
    (user("id email=3 nick"), "{taken} {temp}"),
    (user("id email=19000 nick"), "email can't be 19000, which the format doesn't allow"),
    (user("id email=5 nick"), "{taken} {nick}"),
    (user("id email=5"), "{taken} {nick}, retired in next"),
    (
      user("id email=6 nick=6"),
      "nick can't have the number of email = 6 (string, unpublished): added as email in v6",
    ),
    (
      user("id=6 email nick"),
      "the number can't change to 6 for id = 1 (string, published in 1.0): added as id in v1",
    ),
    (restoring("id email nick temp=6", 3, "temp"), "the number can't change to 6 for {temp}"),
  ] {
    expect refusal(ledger, [wanted]) == "User: {why}"
  }
}

test "a moved field is published where it is, and its old number is free" {
  var ledger = branch(draft("id email=2"), "v3", user("id email=5"), "2.0")
  expect refusal(ledger, [user("id email=2")])
    == "User: the number can't change to 2 for email = 5 (string, published in 2.0): "
      + "added as email in v2"

  ledger.apply("v4", [user("id email phone=2 nick")])
  expect summary(ledger) == "id=1 phone=2 email=5 nick=6"
}

test "a moved field is still one field with a branch that has its old number" {
  theirs = draft("id email=2")
  ours = branch(theirs, "v3", user("id email=5"))
  expect merging(ours, theirs) == "id=1 email=5; User.email (theirs) moves from 2 to 5"

  var released = copy theirs
  released.publish("2.0")
  expect merging(ours, released) == "id=1 email=2; User.email (ours) moves from 5 to 2"
}

test "a merge may also move a field back if nothing was published" {
  stale = draft("id email=2")
  moved = branch(stale, "v3", user("id email=5"))
  expect merging(stale, moved) == "id=1 email=2; User.email (theirs) moves from 5 to 2"
  expect merging(moved, branch(stale, "right", user("id email phone=5")))
    == "id=1 email=2 phone=5; User.email (ours) moves from 5 to 2"
}

test "a field that a merge moved can be moved again" {
  var ours = draft("id email=2", "left")
  expect ours.merge(draft("id phone=2", "right")).map(move => "{move}")
    == ["User.phone (theirs) moves from 2 to 3"]

  expect changes(edit ours, "v3", user("id email phone=7")) == ["User.phone = 7: moved from 3"]
}

test "a merge numbers a displaced field above even a mistyped number that it drops" {
  mistyped = draft("id email=2000")
  a = branch(mistyped, "a1", user("id email=20 nick=3"))
  var ledger = merged(a, branch(mistyped, "b1", user("id email phone=3")))
  expect summary(ledger) == "id=1 nick=3 email=20 phone=2001"
  expect changes(edit ledger, "a2", user("id email nick phone=4"))
    == ["User.phone = 4: moved from 2001"]
}

test "a renamed field keeps its number, even if it's unpublished, until the next revision" {
  var ledger = draft("id email=2000")
  expect refusal(ledger, [renaming("id mail=20", "email>mail")])
    == "User: a renamed field keeps its number, so the number can't change to 20 for "
      + "email = 2000 (string, unpublished): added as email in v2"

  ledger.apply("v3", [renaming("id mail", "email>mail")])
  expect changes(edit ledger, "v4", user("id mail=20")) == ["User.mail = 20: moved from 2000"]
}

test "a swap of unpublished fields' names that's left in is refused, even with their numbers" {
  swap = renaming("id a=3 b=2", "a>b b>a", reused: "a b")
  expect refusal(branch(draft("id a=2 b=3"), "v3", swap), [swap]).count("number can't change") == 2
}

test "a field may move after a restore, in a renamed record, or with a rename to its own name" {
  var ledger = branch(draft("id fax=2"), "v3", user("id"))
  ledger.apply("v4", [restoring("id fax", 2, "fax")])
  expect changes(edit ledger, "v5", renaming("id fax=3", "fax>fax"))
    == ["User.fax = 3: moved from 2"]

  expect changes(edit ledger, "v6", renaming_record("User", "Person", "id fax=4"))
    == ["Person.fax = 4: moved from 3"]
}

test "a field that's replaced by one of another type is retired, and not moved" {
  var ledger = draft("id age=2")
  expect changes(edit ledger, "v3", reusing("id age:int=3", "age"))
    == ["User.age = 2: retired", "User.age = 3: added"]
}

test "a move's problems are reported with the others, and one record's stop another's moves" {
  var ledger = draft("id")
  ledger.apply("v3", [user("id a=2 b=3 c=4"), record("Order", "total=9")])
  expect refusal(ledger, [record("Order", "total=1"), user("id d=7 a:int=7 b=0 c=3")]).lines() == [
    "User: the type can't change to int for a = 2 (string, unpublished): added as a in v3",
    "User: b can't be 0, which the format doesn't allow",
    "User: d can't have the number of a = 7 (string, unpublished): added as a in v3",
  ]
}
