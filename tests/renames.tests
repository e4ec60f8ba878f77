// Revisions that rename and restore fields.

import fieldledger { RecordSpec, Restore }
import ./helpers { branch, published, refusal, renaming, restoring, summary, user }

test "a renamed field keeps its number, and its old name is reserved" {
  var ledger = published("id email")
  changes = ledger.apply("v2", [renaming("mail id", "email>mail")])
  expect changes.map(change => "{change}") == ["User.mail = 2: renamed"]
  expect summary(ledger) == "id=1 mail=2"
  expect refusal(ledger, [user("id mail email")])
    == "User: the name email is reserved by mail = 2 (string, published in 1.0): "
      + "added as email in v1, renamed to mail in v2"
}

test "a field may go back to a name of its own" {
  var ledger = published("email")
  ledger.apply("v2", [renaming("mail", "email>mail")])
  ledger.apply("v3", [renaming("email", "mail>email")])
  expect summary(ledger) == "email=1"
}

test "a rename can't change a type or a number" {
  ledger = published("email")
  expect refusal(ledger, [renaming("mail:int", "email>mail")]).contains("type can't change to int")
  expect refusal(ledger, [renaming("mail=2", "email>mail")]).contains("number can't change to 2")
}

test "a swap that's left in for the next revision is refused" {
  swap = renaming("a b", "a>b b>a", reused: "a b")
  expect refusal(branch(published("a b"), "v2", swap, "2.0"), [swap]).lines() == [
    "User: renaming a to b may have been done already, so give b its number to do it again: "
      + "b = 1 (string, published in 1.0): added as a in v1, renamed to b in v2",
    "User: renaming b to a may have been done already, so give a its number to do it again: "
      + "a = 2 (string, published in 1.0): added as b in v1, renamed to a in v2",
  ]
}

test "a swap that's left in is refused even if another field has its number" {
  swap = renaming("id=1 home work", "home>work work>home", reused: "home work")
  once = branch(published("id home work"), "v2", swap)
  expect summary(once) == "id=1 work=2 home=3"
  expect refusal(once, [swap]).count("may have been done already") == 2
}

test "a swap that's left in is refused even if those weren't the fields' first names" {
  named = branch(published("id tel1 tel2"), "v2", renaming("id home work", "tel1>home tel2>work"))
  swap = renaming("id home work", "home>work work>home", reused: "home work")
  once = branch(named, "v3", swap)
  expect summary(once) == "id=1 work=2 home=3"
  expect refusal(once, [swap]).count("may have been done already") == 2
}

test "names can be swapped back, if the schema says which numbers it means" {
  var ledger = branch(published("a b"), "v2", renaming("a b", "a>b b>a", reused: "a b"))
  expect refusal(ledger, [renaming("a=2 b=1", "a>b b>a", reused: "a b")])
      .count("the number can't change")
    == 2

  ledger.apply("v3", [renaming("a=1 b=2", "a>b b>a", reused: "a b")])
  expect summary(ledger) == "a=1 b=2"
}

test "a restored field has its old number and type" {
  var ledger = published("id fax")
  ledger.apply("v2", [user("id")])
  expect refusal(ledger, [restoring("id fax:int", 2, "fax")]).contains("type can't change to int")
  ledger.apply("v3", [restoring("id telefax", 2, "telefax")])
  expect summary(ledger) == "id=1 telefax=2"
}

test "a rename or a restore that makes no sense is refused" {
  var ledger = published("a b gone")
  ledger.apply("v2", [user("a b")])
  twice = [Restore { number: 3, name: "c" }, Restore { number: 3, name: "d" }]
  for (wanted, why) in [
    (renaming("a b c", "gone>c"), "there's no live field gone to rename"),
    (renaming("a b", "a>c"), "a declaration needs the field c, which the schema doesn't list"),
    (renaming("c d", "a>c a>d"), "two declarations are about a"),
    (renaming("c", "a>c b>c"), "two declarations are about c"),
    (restoring("a b c", 1, "c"), "there's no retired field 1 to restore"),
    (restoring("a b c", 9, "c"), "there's no retired field 9 to restore"),
    (RecordSpec { ..user("c d"), restores: twice }, "two declarations are about gone"),
  ] {
    expect refusal(ledger, [wanted]) == "User: {why}"
  }
}
