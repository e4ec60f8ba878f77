// Merges that are told which name to keep.

import fieldledger { Ledger, MergeFailed, RecordSpec, Resolution }
import ./helpers {
  branch, merged, merging, published, record, refusal, renaming, renaming_record, restoring,
  summary, user,
}

fn keep(number: Int?, name: Str) -> Resolution { :keep_name("User", number, name) }

// A branch that renames fax, and then perhaps the record.
fn calling(revision: Str, name: Str, record_name: Str = "User") -> Ledger {
  wanted = renaming("id {name}", "fax>{name}")
  branch(published("id fax"), revision, RecordSpec {
    ..wanted,
    name: record_name,
    renamed_from: "User",
  })
}

test "a field and its record keep the names that were chosen, on both branches" {
  a = calling("a1", "telefax", "Account")
  b = calling("b1", "facsimile", "Person")
  ledger = merged(a, b, [keep(2, "telefax"), keep(none, "Person")])
  expect ledger.record("Account")?.name() == "Person" and summary(ledger) == "id=1 telefax=2"
  expect ledger.field("Person", 2) is some(field)
    and field.history.names() == ["fax", "telefax", "facsimile"]
    and "{field.history}".ends_with("renamed to facsimile in b1, chosen as telefax in a merge")

  expect refusal(ledger, [record("Person", "id telefax facsimile")])
    .starts_with("Person: the name facsimile is reserved")

  expect merged(b, ledger) == ledger
}

test "a conflict that has no choice still fails the merge" {
  a = calling("a1", "telefax", "Account")
  b = calling("b1", "facsimile", "Person")
  expect merging(a, b, [keep(2, "telefax")]).lines() == [
    "each branch gave a record a different name",
    "  ours:   added as User in v1, renamed to Account in a1",
    "  theirs: added as User in v1, renamed to Person in b1",
  ]
}

test "a choice has to be one of the two current names" {
  a = calling("a1", "telefax", "Account")
  b = calling("b1", "facsimile", "Person")
  expect merging(a, b, [keep(2, "fax"), keep(none, "Person")]).lines()[..2] == [
    "can't keep the name fax for our 2 of User: it's called telefax in ours and facsimile in theirs",
    "Person: each branch gave a field a different name",
  ]

  expect merging(a, b, [keep(2, "telefax"), keep(none, "User")]).lines()[0]
    == "can't keep the name User for User: it's called Account in ours and Person in theirs"
}

test "choices that contradict each other are both listed, and a repeated one is harmless" {
  a = calling("a1", "telefax", "Account")
  b = calling("b1", "facsimile", "Account")
  other: Resolution = :keep_name("Account", 2, "facsimile")
  expect merging(a, b, [keep(2, "facsimile"), other, other]) == "id=1 facsimile=2"

  var ledger = copy a
  expect ledger.merge(b, [keep(2, "telefax"), other, other]) fails MergeFailed { conflicts }
    and conflicts is [
      :bad_resolution(first, :contradicts_choice(:keep_name("User", some(2), "telefax"))),
      :bad_resolution(:keep_name("User", some(2), "telefax"), :contradicts_choice(second)),
      :field_renamed_twice(_, _, _),
    ]
    and first == other
    and second == other

  expect merging(a, b, [keep(2, "telefax"), other]).lines()[0]
    == "can't keep the name facsimile for our 2 of Account: "
      + "it contradicts the request to keep the name telefax for our 2 of User"
}

test "a choice is ignored where the names don't conflict" {
  var b = branch(branch(published("id fax"), "b1", user("id")), "b2", restoring("id fax", 2, "fax"))
  a = merged(branch(published("id fax"), "a1", user("id")), b)
  b.apply("b3", [renaming("id telefax", "fax>telefax")])
  expect summary(merged(a, b)) == "id=1 telefax=2"
  expect merged(a, b, [keep(2, "fax")]) == merged(a, b)
  expect merged(a, b, [keep(1, "x"), keep(1, "y"), keep(none, "Z")]) == merged(a, b)
  expect merged(a, Ledger.new(), [keep(2, "x"), keep(none, "Z")]) == a
}

test "a choice's record and number have to be in our ledger, even if it would be ignored" {
  a = published("id fax")
  b = branch(a, "b1", renaming_record("User", "Person", "id fax pin"))
  for theirs in [b, Ledger.new()] {
    expect merging(a, theirs, [keep(3, "pin"), :keep_name("Person", none, "Person")]).lines() == [
      "can't keep the name Person for Person: our ledger has no such record",
      "can't keep the name pin for our 3 of User: our ledger has no field 3",
    ]
  }
}

test "a chosen name can't be taken or reserved, and the other name is then reserved" {
  b = calling("b1", "facsimile")
  taken = branch(calling("a1", "telefax"), "a2", user("id telefax facsimile"), "2.0")
  reserved = branch(taken, "a3", user("id telefax"))
  for (a, name) in [(taken, "facsimile"), (reserved, "facsimile"), (taken, "telefax")] {
    expect merging(a, b, [keep(2, name)]).starts_with("User: two fields claim the name facsimile\n")
  }

  expect summary(merged(reserved, b, [keep(2, "telefax")])) == "id=1 telefax=2 (facsimile=3)"
}

test "a choice never counts as a restore" {
  b = calling("b1", "facsimile")
  a = merged(calling("a1", "telefax"), b, [keep(2, "telefax")])
  expect not (merged(a, branch(b, "b2", user("id"))).field("User", 2)?.is_live() else true)
}

test "a choice holds for a third branch, until it's renamed or chosen differently" {
  a = calling("a1", "telefax")
  b = calling("b1", "facsimile")
  ours = merged(a, b, [keep(2, "telefax")])
  expect summary(merged(branch(b, "c1", user("id facsimile pin")), ours)) == "id=1 telefax=2 pin=3"
  expect summary(merged(ours, merged(b, a, [keep(2, "telefax")]))) == "id=1 telefax=2"

  renamed = branch(b, "b2", renaming("id fx", "facsimile>fx"))
  for theirs in [renamed, merged(b, a, [keep(2, "facsimile")])] {
    expect merging(ours, theirs).starts_with("User: each branch gave a field a different name\n")
    expect summary(merged(theirs, merged(ours, theirs, [keep(2, "telefax")]))) == "id=1 telefax=2"
  }
}

test "a branch that made our choice by itself, and later chose another name, wins" {
  x = calling("x1", "telefax")
  y = calling("y1", "facsimile")
  a = merged(x, y, [keep(2, "telefax")])
  b = merged(merged(x, calling("z1", "fx"), [keep(2, "telefax")]), y, [keep(2, "facsimile")])
  expect merging(a, b) == "id=1 facsimile=2"
  expect merging(b, a) == "id=1 facsimile=2"
}

test "one merge can declare two fields the same and choose their name, by our number" {
  a = branch(
    branch(published("id"), "a1", user("id email")),
    "a2",
    renaming("id mail", "email>mail"),
  )
  added = branch(published("id"), "b1", user("id pin email"), "1.1")
  b = branch(added, "b2", renaming("id pin address", "email>address"))
  same: Resolution = :same_field("User", 2, 3)
  expect summary(merged(a, b, [keep(2, "address"), same])) == "id=1 pin=2 address=3"

  var ledger = copy a
  expect ledger.merge(b, [same]) fails MergeFailed { conflicts }
    and conflicts is [:field_renamed_twice(_, ours, theirs)]
    and a.field("User", 2) == ours
    and b.field("User", 3) == theirs
}
