// Records that are added and renamed, in revisions and then in merges.

import fieldledger { Ledger }
import ./helpers {
  branch, merging, published, record, refusal, renaming, renaming_record, summary, user,
}

test "a renamed record keeps its numbers, and is found by either name" {
  var ledger = published("id fax email")
  changes = ledger.apply("v2", [renaming_record("User", "Account", "email id phone")])
  expect changes.map(change => "{change}")
    == ["Account.fax = 2: retired", "Account.phone = 4: added"]
  expect summary(ledger, "Account") == "id=1 (fax=2) email=3 phone=4"
  expect ledger.number("User", "email") == 3
  expect ledger.apply("v3", [record("Account", "email id phone")]).is_empty()

  ledger.apply("v4", [renaming_record("Account", "User", "email id phone")])
  expect ledger.records().map(found => "{found.name()}") == ["User"]
}

test "a record's name never passes to another record" {
  var ledger = published("id")
  ledger.apply("v2", [renaming_record("User", "Account", "id"), record("Order", "total")])
  taken = "User: the name is reserved by the record that's now called Account"
  expect refusal(ledger, [user("password")]) == taken
  expect refusal(ledger, [renaming_record("Order", "User", "total")]) == taken
  expect refusal(ledger, [renaming_record("Order", "Account", "total")]).contains("is reserved")
}

// The reason is misleading, as README.md warns.
test "one revision can't rename a record and add another under its old name" {
  person = renaming_record("User", "Person", "id")
  expect refusal(published("id"), [person, user("id")])
    == "User: the schema lists this record twice"
  expect refusal(published("id"), [user("id"), person])
    == "Person: the schema lists this record twice"
}

test "a record is renamed from its current name, and to only one" {
  var ledger = published("id")
  ledger.apply("v2", [renaming_record("User", "Account", "id")])
  expect refusal(ledger, [renaming_record("User", "B", "id")])
    == "B: there's no record User to rename"
  expect refusal(ledger, [renaming_record("A", "B", "id")]) == "B: there's no record A to rename"
  for schema in [
    [renaming_record("Account", "A", "id"), renaming_record("Account", "B", "id")],
    [renaming_record("Account", "B", "id"), record("B", "id")],
    [record("B", "id"), renaming_record("Account", "B", "id")],
  ] {
    expect refusal(ledger, schema) == "B: the schema lists this record twice"
  }
}

test "a record that both branches added has one set of numbers" {
  ours = branch(Ledger.new(), "left", user("id"))
  theirs = branch(Ledger.new(), "right", user("name"))
  expect merging(ours, theirs) == "id=1 name=2; User.name (theirs) moves from 1 to 2"
}

test "a record that one branch renamed or added is kept" {
  var ours = branch(published("id"), "left", user("id email"))
  var theirs = published("id")
  theirs.apply("right", [renaming_record("User", "Account", "id phone"), record("Order", "total")])
  expect ours.merge(theirs).map(move => "{move}") == ["Account.phone (theirs) moves from 2 to 3"]
  expect summary(ours, "Account") == "id=1 email=2 phone=3"
  expect summary(ours, "Order") == "total=1"
}

test "branches that disagree about a record's name fail" {
  ours = branch(published("id"), "left", renaming_record("User", "Account", "id"))
  expect merging(ours, branch(published("id"), "right", renaming_record("User", "Person", "id")))
      .lines()
    == [
      "each branch gave a record a different name",
      "  ours:   added as User in v1, renamed to Account in left",
      "  theirs: added as User in v1, renamed to Person in right",
    ]

  theirs = branch(published("id"), "right", record("Account", "balance"))
  expect merging(ours, theirs).lines() == [
    "two records have had the name Account",
    "  ours:   added as User in v1, renamed to Account in left",
    "  theirs: added as Account in right",
  ]
}

test "one more rename wins for a field, but not for a record" {
  base = branch(Ledger.new(), "v1", user("a"))
  var ours = copy base
  _ = ours.merge(branch(Ledger.new(), "other", user("")))
  expect merging(ours, branch(base, "right", renaming("b", "a>b"))) == "b=1"
  expect merging(ours, branch(base, "right", renaming_record("User", "Person", "a")))
    .starts_with("each branch gave a record a different name\n")
}

test "renaming a new record doesn't get it out of a clash" {
  added = branch(published("id"), "r1", record("Account", "balance"))
  theirs = branch(added, "r2", renaming_record("Account", "Wallet", "balance"))
  renamer = branch(published("id"), "left", renaming_record("User", "Account", "id"))
  expect merging(renamer, theirs).starts_with("two records have had the name Account\n")

  // It's still the record that we added under that name, so their numbers collide once published.
  ours = branch(published("id"), "left", record("Account", "owner"), "2.0")
  released = branch(theirs, "r3", record("Wallet", "balance"), "1.1")
  expect merging(ours, released).contains("two published fields claim the number 1")
}
