import fieldledger { Ledger, Numbering }
import ./helpers {
  branch, merging, published, record, reloaded, renaming, renaming_record, summary, user,
}

test "of two unpublished fields with one number, theirs moves" {
  ours = branch(published("id"), "left", user("id email"))
  theirs = branch(published("id"), "right", user("id phone age"))
  expect merging(ours, theirs)
    == "id=1 email=2 age=3 phone=4; User.phone (theirs) moves from 2 to 4"
}

test "an unpublished field gives way to a published one, even if that's retired" {
  draft = branch(published("id"), "left", user("id email"))
  released = branch(branch(published("id"), "r1", user("id fax"), "2.0"), "r2", user("id"))
  expect merging(draft, released) == "id=1 (fax=2) email=3; User.email (ours) moves from 2 to 3"
  expect merging(released, draft) == "id=1 (fax=2) email=3; User.email (theirs) moves from 2 to 3"
}

test "two published fields with one number fail, with both histories" {
  var ours = branch(published("id"), "l1", user("id email"), "2.0")
  ours.apply("l2", [renaming("id mail", "email>mail")])
  theirs = branch(branch(published("id"), "r1", user("id pin:int"), "1.1"), "r2", user("id"))
  expect merging(ours, theirs).lines() == [
    "User: two published fields claim the number 2",
    "  ours:   mail = 2 (string, published in 2.0): added as email in l1, renamed to mail in l2",
    "  theirs: pin = 2 (int, published in 1.1): added as pin in r1, retired in r2",
  ]
}

// A ledger whose three records each have one field, which is published if it names a release.
fn three_records(revision: Str, field: Str, release: Str = "") -> Ledger {
  var ledger = Ledger.new()
  ledger.apply(revision, ["Cart", "Order", "User"].map(name => record(name, field)))
  if release != "" { ledger.publish(release) }
  ledger
}

test "a failed merge shows the conflicts of every record" {
  shown = merging(three_records("left", "a", "1.0"), three_records("right", "b", "1.1"))
  lines = ["Cart", "Order", "User"].flat_map(name => [
    "{name}: two published fields claim the number 1",
    "  ours:   a = 1 (string, published in 1.0): added as a in left",
    "  theirs: b = 1 (string, published in 1.1): added as b in right",
  ])

  expect shown == lines.join("\n")
}

test "both histories are shown even if the ledgers allow different numbers" {
  ours = branch(Ledger.new(), "left", user("a"), "1.0")
  theirs = branch(Ledger.new(Numbering.protobuf()), "right", user("b"), "1.1")
  expect merging(ours, theirs).lines() == [
    "the ledgers allow different numbers",
    "User: two published fields claim the number 1",
    "  ours:   a = 1 (string, published in 1.0): added as a in left",
    "  theirs: b = 1 (string, published in 1.1): added as b in right",
  ]
}

test "both histories are shown even if the record's name belongs to two records" {
  ours = branch(published("id"), "left", renaming_record("User", "Account", "id"), "2.0")
  theirs = branch(published("id"), "right", record("Account", "balance"), "1.1")
  expect merging(ours, theirs).lines() == [
    "two records have had the name Account",
    "  ours:   added as User in v1, renamed to Account in left",
    "  theirs: added as Account in right",
    "Account: two published fields claim the number 1",
    "  ours:   id = 1 (string, published in 1.0): added as id in v1",
    "  theirs: balance = 1 (string, published in 1.1): added as balance in right",
  ]
}

test "a merge reports the moves of every record" {
  expect merging(three_records("left", "a"), three_records("right", "b"))
    == "a=1 b=2; Cart.b (theirs) moves from 1 to 2; Order.b (theirs) moves from 1 to 2; "
      + "User.b (theirs) moves from 1 to 2"
}

test "a field that both branches published keeps our release" {
  draft = branch(Ledger.new(), "fix", user("status"))
  theirs = branch(draft, "fix", user("status"), "1.1")
  var released = branch(draft, "fix", user("status"), "2.0"), unreleased = copy draft
  expect released.merge(theirs).is_empty() and unreleased.merge(theirs).is_empty()
  expect released.field("User", 1)?.published_in == "2.0"
  expect unreleased.field("User", 1)?.published_in == "1.1"
}

test "fields that look alike are the same only if one revision added both" {
  ours = branch(published("id"), "fix", user("id status"), "2.0")
  expect merging(ours, branch(published("id"), "fix", user("id status"), "1.1")) == "id=1 status=2"
  other = branch(published("id"), "other", user("id status"), "1.1")
  expect merging(ours, other).contains("two published fields claim the number 2")
}

test "a field that's on both branches goes where it was published" {
  ours = branch(published("id"), "fix", user("id status=5"))
  theirs = branch(published("id"), "fix", user("id status"), "1.1")
  expect merging(ours, theirs) == "id=1 status=2; User.status (ours) moves from 5 to 2"

  released = branch(ours, "fix", user("id status"), "2.0")
  expect merging(released, theirs).contains("one field was published under two numbers")
}

test "a branch can be merged again, in either direction" {
  theirs = branch(published("id"), "right", user("id phone"))
  var merged = branch(published("id"), "left", user("id email"))
  _ = merged.merge(theirs)
  expect merging(merged, theirs) == "id=1 email=2 phone=3; User.phone (theirs) moves from 2 to 3"
  expect merging(theirs, merged) == "id=1 email=2 phone=3; User.phone (ours) moves from 2 to 3"
}

test "a field of ours doesn't make room for one that we've already given a number" {
  ours = branch(Ledger.new(), "fix", user("f=1 g=3"))
  theirs = branch(Ledger.new(), "fix", user("g=1 f=2"))
  expect merging(ours, theirs)
    == "f=1 g=3; User.g (theirs) moves from 1 to 3; User.f (theirs) moves from 2 to 1"
}

test "a field of ours doesn't make room by pushing out another of ours" {
  ours = branch(Ledger.new(), "fix", user("f=1 g=2"))
  theirs = branch(Ledger.new(), "fix", user("h=1 f=2"))
  expect merging(ours, theirs)
    == "f=1 g=2 h=3; User.h (theirs) moves from 1 to 3; User.f (theirs) moves from 2 to 1"
}

test "renames and retirements from both branches are kept" {
  ours = branch(published("a b c"), "left", renaming("x b c", "a>x"))
  theirs = branch(published("a b c"), "right", renaming("a y", "b>y"))
  expect merging(ours, theirs) == "x=1 y=2 (c=3)"
}

test "two renames of one field fail, until one branch follows the other" {
  ours = branch(published("a"), "left", renaming("x", "a>x"))
  theirs = branch(published("a"), "right", renaming("y", "a>y"))
  expect merging(ours, theirs).starts_with("User: each branch gave a field a different name\n")
  expect merging(ours, branch(theirs, "right", renaming("x", "y>x"))) == "x=1"
}

test "a record that both branches added has one set of numbers" {
  ours = branch(Ledger.new(), "left", user("id"))
  theirs = branch(Ledger.new(), "right", user("name"))
  expect merging(ours, theirs) == "id=1 name=2; User.name (theirs) moves from 1 to 2"
}

test "a record that one branch renamed or added is kept" {
  var ours = branch(published("id"), "left", user("id email"))
  var theirs = published("id")
  theirs.apply("right", [renaming_record("User", "Account", "id phone"), record("Order", "total")])
  expect ours.merge(theirs).map(move => "{move}") == ["Account.phone (theirs) moves from 2 to 3"]
  expect summary(ours, "Account") == "id=1 email=2 phone=3"
  expect summary(ours, "Order") == "total=1"
}

test "branches that disagree about a record's name fail" {
  ours = branch(published("id"), "left", renaming_record("User", "Account", "id"))
  expect merging(ours, branch(published("id"), "right", renaming_record("User", "Person", "id")))
      .lines()
    == [
      "each branch gave a record a different name",
      "  ours:   added as User in v1, renamed to Account in left",
      "  theirs: added as User in v1, renamed to Person in right",
    ]

  theirs = branch(published("id"), "right", record("Account", "balance"))
  expect merging(ours, theirs).lines() == [
    "two records have had the name Account",
    "  ours:   added as User in v1, renamed to Account in left",
    "  theirs: added as Account in right",
  ]
}

test "one more rename wins for a field, but not for a record" {
  base = branch(Ledger.new(), "v1", user("a"))
  var ours = copy base
  _ = ours.merge(branch(Ledger.new(), "other", user("")))
  expect merging(ours, branch(base, "right", renaming("b", "a>b"))) == "b=1"
  expect merging(ours, branch(base, "right", renaming_record("User", "Person", "a")))
    .starts_with("each branch gave a record a different name\n")
}

test "renaming a new record doesn't get it out of a clash" {
  added = branch(published("id"), "r1", record("Account", "balance"))
  theirs = branch(added, "r2", renaming_record("Account", "Wallet", "balance"))
  renamer = branch(published("id"), "left", renaming_record("User", "Account", "id"))
  expect merging(renamer, theirs).starts_with("two records have had the name Account\n")

  // It's still the record that we added under that name, so their numbers collide once published.
  ours = branch(published("id"), "left", record("Account", "owner"), "2.0")
  released = branch(theirs, "r3", record("Wallet", "balance"), "1.1")
  expect merging(ours, released).contains("two published fields claim the number 1")
}

test "a merge keeps to the format's numbers" {
  base = Ledger.new(Numbering { last: 1 })
  ours = branch(base, "left", user("a"))
  expect merging(ours, branch(base, "right", user("b")))
    == "User: there's no number left for b = 1 (string, unpublished): added as b in right"
  expect merging(ours, Ledger.new()) == "the ledgers allow different numbers"
}

test "a field that moves skips the numbers that the format keeps for itself" {
  base = branch(Ledger.new(Numbering.protobuf()), "v1", user("id=18998"))
  var ours = branch(base, "left", user("id a"))
  _ = ours.merge(branch(base, "right", user("id b")))
  expect summary(ours) == "id=18998 a=18999 b=20000"
  expect reloaded(ours) == ours
}

test "two new fields with one name fail, until one is dropped" {
  ours = branch(published("id"), "left", user("id email"))
  theirs = branch(published("id"), "right", user("id email"))
  expect merging(ours, theirs).lines() == [
    "User: two fields claim the name email",
    "  email = 2 (string, unpublished): added as email in right",
    "  email = 2 (string, unpublished): added as email in left",
  ]

  expect merging(ours, branch(theirs, "right", user("id")))
    == "id=1 email=2 (email=3); User.email (theirs) moves from 2 to 3"
}

test "a merge doesn't reuse a name that the other branch published and retired" {
  ours = branch(published("id"), "left", user("id fax:int"))
  theirs = branch(branch(published("id"), "r1", user("id fax"), "1.1"), "r2", user("id"))
  expect merging(ours, theirs).starts_with("User: two fields claim the name fax\n")
  expect merging(theirs, ours).starts_with("User: two fields claim the name fax\n")
  expect merging(branch(ours, "left", renaming("id pages:int", "fax>pages")), theirs)
    == "id=1 (fax=2) pages=3; User.pages (ours) moves from 2 to 3"
}

test "a reuse that a branch declared survives a merge" {
  theirs = branch(published("a b"), "right", renaming("a b", "a>b b>a", reused: "a b"))
  expect merging(published("a b"), theirs) == "b=1 a=2"
  expect merging(theirs, published("a b")) == "b=1 a=2"
}

test "a name conflict shows a field under the number that it was published with" {
  draft = branch(published("id"), "a1", user("id email"))
  released = branch(draft, "b1", user("id email=5 phone=2"), "2.0")
  theirs = branch(released, "b2", renaming("id mail phone", "email>mail"))
  expect merging(branch(draft, "a2", user("id email mail")), theirs).lines() == [
    "User: two fields claim the name mail",
    "  mail = 3 (string, unpublished): added as mail in a2",
    "  mail = 5 (string, published in 2.0): added as email in a1, renamed to mail in b2",
  ]
}
