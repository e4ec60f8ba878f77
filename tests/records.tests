import ./helpers { published, record, refusal, renaming_record, summary, user }

test "a renamed record keeps its numbers, and is found by either name" {
  var ledger = published("id fax email")
  changes = ledger.apply("v2", [renaming_record("User", "Account", "email id phone")])
  expect changes.map(change => "{change}")
    == ["Account.fax = 2: retired", "Account.phone = 4: added"]
  expect summary(ledger, "Account") == "id=1 (fax=2) email=3 phone=4"
  expect ledger.number("User", "email") == 3
  expect ledger.apply("v3", [record("Account", "email id phone")]).is_empty()

  ledger.apply("v4", [renaming_record("Account", "User", "email id phone")])
  expect ledger.records().map(found => "{found.name()}") == ["User"]
}

test "a record's name never passes to another record" {
  var ledger = published("id")
  ledger.apply("v2", [renaming_record("User", "Account", "id"), record("Order", "total")])
  taken = "User: the name is reserved by the record that's now called Account"
  expect refusal(ledger, [user("password")]) == taken
  expect refusal(ledger, [renaming_record("Order", "User", "total")]) == taken
  expect refusal(ledger, [renaming_record("Order", "Account", "total")]).contains("is reserved")
}

test "a record is renamed from its current name, and to only one" {
  var ledger = published("id")
  ledger.apply("v2", [renaming_record("User", "Account", "id")])
  expect refusal(ledger, [renaming_record("User", "B", "id")])
    == "B: there's no record User to rename"
  expect refusal(ledger, [renaming_record("A", "B", "id")]) == "B: there's no record A to rename"
  for schema in [
    [renaming_record("Account", "A", "id"), renaming_record("Account", "B", "id")],
    [renaming_record("Account", "B", "id"), record("B", "id")],
    [record("B", "id"), renaming_record("Account", "B", "id")],
  ] {
    expect refusal(ledger, schema) == "B: the schema lists this record twice"
  }
}
