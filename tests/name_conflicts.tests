// A merge never leaves two live fields with one name. It passes a published field's name to another
// field only if that was declared, or one ledger already had it so.

import fieldledger { Ledger, RecordSpec }
import ./helpers {
  branch, expect_merge, merged, merging, published, reloaded, renaming, restoring, reusing, summary,
  user,
}
import ./samples { own_age, reused_age, with_age, without_age }

// The merge fails over the name, either way round.
fn expect_clash(a: Ledger, b: Ledger, name: Str = "age") {
  for (ours, theirs) in [(a, b), (b, a)] {
    expect merging(ours, theirs).starts_with("User: two fields claim the name {name}\n")
    expect merging(reloaded(ours), reloaded(theirs)) == merging(ours, theirs)
  }
}

test "two new fields with one name fail, until one is dropped" {
  ours = branch(published("id"), "left", user("id email"))
  theirs = branch(published("id"), "right", user("id email"))
  expect merging(ours, theirs).lines() == [
    "User: two fields claim the name email",
    "  email = 2 (string, unpublished): added as email in right",
    "  email = 2 (string, unpublished): added as email in left",
  ]

  expect merging(ours, branch(theirs, "right", user("id")))
    == "id=1 email=2 (email=3); User.email (theirs) moves from 2 to 3"
}

test "a name conflict shows a field under the number that it was published with" {
  draft = branch(published("id"), "a1", user("id email"))
  released = branch(draft, "b1", user("id email=5 phone=2"), "2.0")
  theirs = branch(released, "b2", renaming("id mail phone", "email>mail"))
  expect merging(branch(draft, "a2", user("id email mail")), theirs).lines() == [
    "User: two fields claim the name mail",
    "  mail = 3 (string, unpublished): added as mail in a2",
    "  mail = 5 (string, published in 2.0): added as email in a1, renamed to mail in b2",
  ]
}

test "a merge doesn't reuse a name that the other branch published and retired" {
  ours = branch(published("id"), "left", user("id fax:int"))
  theirs = branch(branch(published("id"), "r1", user("id fax"), "1.1"), "r2", user("id"))
  expect merging(ours, theirs).starts_with("User: two fields claim the name fax\n")
  expect merging(theirs, ours).starts_with("User: two fields claim the name fax\n")
  expect merging(branch(ours, "left", renaming("id pages:int", "fax>pages")), theirs)
    == "id=1 (fax=2) pages=3; User.pages (ours) moves from 2 to 3"
}

test "a published field's former name is reserved, even if no release had it" {
  draft = branch(published("id"), "a1", user("id nick"))
  a = branch(draft, "a2", renaming("id alias", "nick>alias"), "2.0")
  b = branch(published("id"), "b1", user("id nick=3"), "1.1")
  expect_clash(a, b, "nick")
  expect_merge(a, branch(b, "b2", renaming("id handle", "nick>handle")), "id=1 alias=2 handle=3")
}

test "a reuse that a branch declared survives a merge" {
  theirs = branch(published("a b"), "right", renaming("a b", "a>b b>a", reused: "a b"))
  expect merging(published("a b"), theirs) == "b=1 a=2"
  expect merging(theirs, published("a b")) == "b=1 a=2"
}

test "a restored field can't share its name with the other branch's new one" {
  base = published("id fax")
  a = branch(branch(base, "a1", user("id")), "a2", restoring("id fax", 2, "fax"))
  b = branch(branch(base, "b1", user("id")), "b2", reusing("id fax", "fax"))
  expect merging(a, b).starts_with("User: two fields claim the name fax\n")
  expect_merge(branch(a, "a3", user("id")), b, "id=1 (fax=2) fax=3")
}

fn to_years() -> RecordSpec { renaming("id years:int32", "age>years") }

test "a merge with a draft doesn't declare a reuse of its name" {
  expect_clash(with_age("2.0"), merged(own_age(), without_age(each(user("id"), to_years()))))
}

test "a declared reuse survives saving, loading and merging" {
  a = reloaded(reused_age())
  for theirs in [a, merged(published("id"), a), merged(Ledger.new(), a)] {
    expect summary(merged(with_age("2.0"), theirs)) == "id=1 (age=2) age=3"
    expect summary(merged(theirs, with_age("2.0"))) == "id=1 (age=2) age=3"
  }
}

test "a ledger that holds both fields, with the other one published, still merges" {
  b = without_age(to_years())
  var a = merged(own_age(), b)
  a.publish("2.0")
  expect summary(merged(a, b)) == "id=1 age=2 years=3"
  expect summary(merged(b, a)) == "id=1 age=2 years=3"
}

test "a declared reuse doesn't cover a field that its ledger didn't know" {
  draft = branch(published("id"), "a0", user("id age:bool"))
  a = branch(draft, "a1", reusing("id age", "age"))
  expect_clash(with_age("2.0"), merged(a, without_age()))
}

test "a declared reuse doesn't cover a field that its ledger knew only by another name" {
  base = branch(published("id"), "v2", user("id x:int32 age:bool"))
  a = branch(base, "a1", reusing("id x:int32 age", "age"))
  c = branch(base, "c1", renaming("id age:int32", "x>age", reused: "age"))
  b = branch(c, "b1", to_years())
  expect_clash(branch(c, "c2", user("id age:int32"), "2.0"), merged(a, b))
}

test "a declared reuse doesn't cover the name's passing back" {
  a = branch(reused_age(), "a2", user("id age"), "2.0")
  b = branch(without_age(), "b2", restoring("id age:int32", 2, "age"))
  expect_clash(a, merged(branch(reused_age(), "a3", user("id")), b))
}

test "a reuse is declared only by a revision that gives a field the name" {
  var a = merged(own_age(), without_age())
  expect branch(a, "a2", reusing("id age", "age")) == a

  a.apply("a2", [renaming("id x", "age>x")])
  if each(false, true) { a = merged(a, with_age("2.0")) }
  a.apply("a3", [renaming("id age", "x>age", reused: "age")])
  expect summary(merged(with_age("2.0"), a)) == "id=1 (age=2) age=4"
}

test "a declared reuse outlasts its field's removal" {
  a = reloaded(branch(reused_age(), "a2", user("id")))
  restored = branch(branch(own_age(), "d1", user("id")), "d2", restoring("id age", 2, "age"))
  expect summary(merged(merged(with_age("2.0"), a), restored)) == "id=1 (age=2) age=3"
}

test "a declared reuse follows either field when it's declared the same as another" {
  port = branch(published("id"), "0-port", user(each("id age=3", "id age:int32=2")))
  number = port.number("User", "age") else panic("no age")
  a = merged(port, reused_age(), [:same_field("User", number, number)])
  expect summary(merged(with_age("2.0"), a)) == "id=1 (age=2) age=3"
}

test "two branches' reuses of one name merge once one is removed, and outlast a release" {
  a = branch(with_age(), "a1", reusing("id age", "age"))
  b = branch(with_age(), "b1", reusing("id age:bool", "age"))
  expect_clash(a, b)

  both = reloaded(merged(a, branch(b, "b2", user("id"))))
  c = with_age("2.0")
  expect_merge(both, c, "id=1 (age=2) age=3 (age=4)")
  for ledger in [merged(both, c), merged(c, both)] {
    expect ledger.field("User", 2)?.published_in == "2.0"
    expect ledger.field("User", 3)?.type_name() == "string"
    expect ledger.field("User", 4)?.type_name() == "bool"
  }
}
