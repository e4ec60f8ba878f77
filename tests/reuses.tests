// A revision gives a field a name that another has had only if it declares the reuse.

import ./helpers { published, refusal, renaming, reusing, summary, user }

test "a retired name is reserved" {
  var ledger = published("id fax")
  ledger.apply("v2", [user("id")])
  expect refusal(ledger, [user("id fax")])
    == "User: the name fax is reserved by fax = 2 (string, published in 1.0): "
      + "added as fax in v1, retired in v2"
}

test "two fields can swap names, if the reuse is declared" {
  var ledger = published("a b")
  expect refusal(ledger, [renaming("a b", "a>b b>a")]).count("is reserved by") == 2
  ledger.apply("v2", [renaming("a b", "a>b b>a", reused: "a b")])
  expect summary(ledger) == "b=1 a=2"

  // It needn't be declared again.
  expect ledger.apply("v3", [user("a b")]).is_empty()
}

test "a rename onto a live field's name retires that field, if the reuse is declared" {
  var ledger = published("a b")
  expect refusal(ledger, [renaming("b", "a>b")]).contains("the name b is reserved by b = 2")
  ledger.apply("v2", [renaming("b", "a>b", reused: "b")])
  expect summary(ledger) == "b=1 (b=2)"
}

test "a name that's reused for another type gets a new number" {
  var ledger = published("id:int")
  ledger.apply("v2", [reusing("id:uuid", "id")])
  expect summary(ledger) == "(id=1) id=2"
  expect ledger.apply("v3", [reusing("id:uuid", "id")]).is_empty()
}

test "a name that two fields have had is reserved by the newer one" {
  var ledger = published("id:int")
  ledger.apply("v2", [reusing("id:uuid", "id")])
  ledger.apply("v3", [user("")])
  expect refusal(ledger, [user("id")])
    == "User: the name id is reserved by id = 2 (uuid, unpublished): added as id in v2, retired in v3"
}
