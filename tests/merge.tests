import fieldledger { Ledger, Numbering }
import ./helpers {
  branch, merging, published, record, reloaded, renaming, renaming_record, summary, user,
}

test "of two unpublished fields with one number, theirs moves" {
  ours = branch(published("id"), "left", user("id email"))
  theirs = branch(published("id"), "right", user("id phone age"))
  expect merging(ours, theirs)
    == "id=1 email=2 age=3 phone=4; User.phone (theirs) moves from 2 to 4"
}

test "an unpublished field gives way to a published one, even if that's retired" {
  draft = branch(published("id"), "left", user("id email"))
  released = branch(branch(published("id"), "r1", user("id fax"), "2.0"), "r2", user("id"))
  expect merging(draft, released) == "id=1 (fax=2) email=3; User.email (ours) moves from 2 to 3"
  expect merging(released, draft) == "id=1 (fax=2) email=3; User.email (theirs) moves from 2 to 3"
}

test "two published fields with one number fail, with both histories" {
  var ours = branch(published("id"), "l1", user("id email"), "2.0")
  ours.apply("l2", [renaming("id mail", "email>mail")])
  theirs = branch(branch(published("id"), "r1", user("id pin:int"), "1.1"), "r2", user("id"))
  expect merging(ours, theirs).lines() == [
    "User: two published fields claim the number 2",
    "  ours:   mail = 2 (string, published in 2.0): added as email in l1, renamed to mail in l2",
    "  theirs: pin = 2 (int, published in 1.1): added as pin in r1, retired in r2",
  ]
}

// A ledger whose three records each have one field, which is published if it names a release.
fn three_records(revision: Str, field: Str, release: Str = "") -> Ledger {
  var ledger = Ledger.new()
  ledger.apply(revision, ["Cart", "Order", "User"].map(name => record(name, field)))
  if release != "" { ledger.publish(release) }
  ledger
}

test "a failed merge shows the conflicts of every record" {
  shown = merging(three_records("left", "a", "1.0"), three_records("right", "b", "1.1"))
  lines = ["Cart", "Order", "User"].flat_map(name => [
    "{name}: two published fields claim the number 1",
    "  ours:   a = 1 (string, published in 1.0): added as a in left",
    "  theirs: b = 1 (string, published in 1.1): added as b in right",
  ])

  expect shown == lines.join("\n")
}

test "both histories are shown even if the ledgers allow different numbers" {
  ours = branch(Ledger.new(), "left", user("a"), "1.0")
  theirs = branch(Ledger.new(Numbering.protobuf()), "right", user("b"), "1.1")
  expect merging(ours, theirs).lines() == [
    "the ledgers allow different numbers",
    "User: two published fields claim the number 1",
    "  ours:   a = 1 (string, published in 1.0): added as a in left",
    "  theirs: b = 1 (string, published in 1.1): added as b in right",
  ]
}

test "both histories are shown even if the record's name belongs to two records" {
  ours = branch(published("id"), "left", renaming_record("User", "Account", "id"), "2.0")
  theirs = branch(published("id"), "right", record("Account", "balance"), "1.1")
  expect merging(ours, theirs).lines() == [
    "two records have had the name Account",
    "  ours:   added as User in v1, renamed to Account in left",
    "  theirs: added as Account in right",
    "Account: two published fields claim the number 1",
    "  ours:   id = 1 (string, published in 1.0): added as id in v1",
    "  theirs: balance = 1 (string, published in 1.1): added as balance in right",
  ]
}

test "a merge reports the moves of every record" {
  expect merging(three_records("left", "a"), three_records("right", "b"))
    == "a=1 b=2; Cart.b (theirs) moves from 1 to 2; Order.b (theirs) moves from 1 to 2; "
      + "User.b (theirs) moves from 1 to 2"
}

test "a field that both branches published keeps our release" {
  draft = branch(Ledger.new(), "fix", user("status"))
  theirs = branch(draft, "fix", user("status"), "1.1")
  var released = branch(draft, "fix", user("status"), "2.0"), unreleased = copy draft
  expect released.merge(theirs).is_empty() and unreleased.merge(theirs).is_empty()
  expect released.field("User", 1)?.published_in == "2.0"
  expect unreleased.field("User", 1)?.published_in == "1.1"
}

test "fields that look alike are the same only if one revision added both" {
  ours = branch(published("id"), "fix", user("id status"), "2.0")
  expect merging(ours, branch(published("id"), "fix", user("id status"), "1.1")) == "id=1 status=2"
  other = branch(published("id"), "other", user("id status"), "1.1")
  expect merging(ours, other).contains("two published fields claim the number 2")
}

test "a field that's on both branches goes where it was published" {
  ours = branch(published("id"), "fix", user("id status=5"))
  theirs = branch(published("id"), "fix", user("id status"), "1.1")
  expect merging(ours, theirs) == "id=1 status=2; User.status (ours) moves from 5 to 2"

  released = branch(ours, "fix", user("id status"), "2.0")
  expect merging(released, theirs).contains("one field was published under two numbers")
}

test "a branch can be merged again, in either direction" {
  theirs = branch(published("id"), "right", user("id phone"))
  var merged = branch(published("id"), "left", user("id email"))
  _ = merged.merge(theirs)
  expect merging(merged, theirs) == "id=1 email=2 phone=3; User.phone (theirs) moves from 2 to 3"
  expect merging(theirs, merged) == "id=1 email=2 phone=3; User.phone (ours) moves from 2 to 3"
}

test "renames and retirements from both branches are kept" {
  ours = branch(published("a b c"), "left", renaming("x b c", "a>x"))
  theirs = branch(published("a b c"), "right", renaming("a y", "b>y"))
  expect merging(ours, theirs) == "x=1 y=2 (c=3)"
}

test "two renames of one field fail, until one branch follows the other" {
  ours = branch(published("a"), "left", renaming("x", "a>x"))
  theirs = branch(published("a"), "right", renaming("y", "a>y"))
  expect merging(ours, theirs).starts_with("User: each branch gave a field a different name\n")
  expect merging(ours, branch(theirs, "right", renaming("x", "y>x"))) == "x=1"
}

test "a merge keeps to the format's numbers" {
  base = Ledger.new(Numbering { last: 1 })
  ours = branch(base, "left", user("a"))
  expect merging(ours, branch(base, "right", user("b")))
    == "User: there's no number left for b = 1 (string, unpublished): added as b in right"
  expect merging(ours, Ledger.new()) == "the ledgers allow different numbers"
}

test "a field that moves skips the numbers that the format keeps for itself" {
  base = branch(Ledger.new(Numbering.protobuf()), "v1", user("id=18998"))
  var ours = branch(base, "left", user("id a"))
  _ = ours.merge(branch(base, "right", user("id b")))
  expect summary(ours) == "id=18998 a=18999 b=20000"
  expect reloaded(ours) == ours
}
