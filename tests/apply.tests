import fieldledger { Ledger, Numbering }
import ./helpers { published, record, refusal, renaming, summary, user }

test "fields keep their numbers, new ones get the next, and missing ones are retired" {
  var ledger = published("id fax email")
  changes = ledger.apply("v2", [user("phone email id")])
  expect changes.map(change => "{change}") == ["User.fax = 2: retired", "User.phone = 4: added"]
  expect summary(ledger) == "id=1 (fax=2) email=3 phone=4"
  expect ledger.number("User", "email") == 3
  expect ledger.number("User", "fax") is none
  expect ledger.number("Order", "id") is none
}

test "a record lists the numbers of its live fields, by their current names" {
  var ledger = published("id fax email=7")
  ledger.apply("v2", [renaming("id mail phone", "email>mail")])
  expect ledger.record("User")?.live_numbers()
    == Map<Text, Int>.of_pairs([("mail", 7), ("id", 8), ("phone", 10)])
}

test "the same schema again changes nothing" {
  var ledger = published("id fax")
  expect ledger.apply("v2", [user("fax id")]).is_empty()
  expect ledger == published("id fax")
}

test "a number that was retired long ago is never used again" {
  var ledger = published("id fax")
  for version in 2..50 { ledger.apply("v{version}", [user("id")]) }
  expect refusal(ledger, [user("id nickname=2")])
    == "User: nickname can't have the number of fax = 2 (string, published in 1.0): "
      + "added as fax in v1, retired in v2"

  ledger.apply("v50", [user("id nickname")])
  expect summary(ledger) == "id=1 (fax=2) nickname=3"
}

test "a schema may choose numbers, and the ledger's own go above them" {
  var ledger = published("name id=1 email=7")
  expect summary(ledger) == "id=1 email=7 name=8"
  ledger.apply("v2", [user("name=8 id email age=3 phone")])
  expect summary(ledger) == "id=1 age=3 email=7 name=8 phone=9"
}

test "every problem is reported at once" {
  schema = [user("id:int email=5 a=9 b=9 c=0"), record("Order", "x x"), user("id")]
  expect refusal(published("id email"), schema).lines() == [
    "User: the type can't change to int for id = 1 (string, published in 1.0): added as id in v1",
    "User: the number can't change to 5 for email = 2 (string, published in 1.0): added as email in v1",
    "User: b can't have the number of a = 9 (string, unpublished): added as a in next",
    "User: c can't be 0, which the format doesn't allow",
    "Order: the schema lists x twice",
    "User: the schema lists this record twice",
  ]
}

test "numbers stay within what the format allows" {
  var ledger = Ledger.new(Numbering.protobuf())
  ledger.apply("v1", [user("a=18999 b")])
  expect summary(ledger) == "a=18999 b=20000"
  expect refusal(ledger, [user("a b c=19000")])
    == "User: c can't be 19000, which the format doesn't allow"
  expect refusal(ledger, [user("a b c=536870911 d")]) == "User: there's no number left for d"
}

test "each record has its own numbers, and keeps them while it's out of the schema" {
  var ledger = Ledger.new()
  ledger.apply("v1", [user("id"), record("Order", "id total")])
  ledger.apply("v2", [user("id")])
  ledger.apply("v3", [user("id"), record("Order", "price")])
  expect summary(ledger, "Order") == "(id=1) (total=2) price=3"
  expect ledger.records().map(found => "{found.name()}") == ["Order", "User"]
}

test "a field is published by the first release that has it" {
  var ledger = published("id")
  ledger.apply("v2", [user("id draft email")])
  ledger.apply("v3", [user("id email")])
  ledger.publish("2.0")
  expect ledger.field("User", 1)?.published_in == "1.0"
  expect ledger.field("User", 2) is some(draft) and not draft.is_published()
  expect ledger.field("User", 3)?.published_in == "2.0"
}
