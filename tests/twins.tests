// Twins are fields of one record that were added with one label, name and type.

import fieldledger { Ledger, RecordSpec }
import ./helpers {
  branch, merged, merging, published, record, refusal, renaming, renaming_record, restoring,
  reusing, summary, user,
}
import ./samples { saved_same, saved_sample }

fn without_draft() -> Ledger {
  branch(branch(published("id"), "feat", user("id email")), "feat", user("id"))
}

test "a field can't be added again with the label, name and type of a discarded draft" {
  expect refusal(without_draft(), [reusing("id email", "email")], "feat")
    == "User: email was already added under this label with this type, so use another label: "
      + "email = 2 (string, unpublished): added as email in feat, retired in feat"
}

test "under a discarded draft's label, it may be restored, or its name reused for another type" {
  wanted = each(restoring("id email", 2, "email"), reusing("id email:int32", "email"))
  expect refusal(without_draft(), [wanted], "feat") == "accepted"
}

test "under another label, a discarded draft is added again, and merges with its backport" {
  a = branch(without_draft(), "feat-2", reusing("id email", "email"), "2.0")
  b = branch(published("id"), "feat-2", user("id email=3"), "1.1")
  expect merging(a, b) == "id=1 (email=2) email=3"
  expect merging(b, a) == "id=1 (email=2) email=3"
}

test "a twin is refused in a renamed record, but another record may add the same field" {
  added = branch(published("id"), "feat", user("id email"))
  var ledger = branch(added, "a1", renaming_record("User", "Person", "id"))
  expect refusal(ledger, [RecordSpec { ..reusing("id email", "email"), name: "Person" }], "feat")
    == "Person: email was already added under this label with this type, so use another label: "
      + "email = 2 (string, unpublished): added as email in feat, retired in a1"

  ledger.apply("feat", [record("Person", "id"), record("Order", "email")])
  expect ledger.number("Order", "email") == 1
}

test "a twin's other problems are reported too" {
  var ledger = without_draft()
  expect ledger.apply("feat", [user("id email=1")]) fails refused
    and refused.problems.map(problem => problem.reason)
      is [:name_taken(_, _), :already_added("email", _), :number_taken(_, _)]
}

test "a twin is refused, whatever repeats the file has" {
  ledger = Ledger.from_json(saved_sample.replace(`"repeat":0`, "\"repeat\":{each(0, 1, 2)}"))
  expect refusal(ledger, [reusing("mail email", "email")], "v1")
    .contains("so use another label: mail = 1 ")
}

test "a new field isn't taken for an addition that was declared the same as an old one" {
  wanted = reusing("email fax mail", "mail")
  expect refusal(Ledger.from_json(saved_same), [wanted], "b1")
    .contains("so use another label: email = 1 ")
}

// An earlier version wrote this, when a revision could add a twin.
const saved_twins = """
  \{"format":2,"checksum":"c87cda729bae227a",
  "numbering":\{"first":1,"last":9223372036854775807,"excluded":[]},"records":[
    \{"history":[\{"step":0,"revision":"v1","action":"added","name":"User"}],"fields":[
      \{"number":1,"type":"string","repeat":0,"published_in":"1.0","history":[
        \{"step":0,"revision":"v1","action":"added","name":"id"}]},
      \{"number":2,"type":"string","repeat":0,"history":[
        \{"step":0,"revision":"feat","action":"added","name":"email"},
        \{"step":1,"revision":"feat","action":"retired","name":"email"}]},
      \{"number":3,"type":"string","repeat":1,"history":[
        \{"step":0,"revision":"feat","action":"added","name":"email"}]}]}]}
  """

test "saved twins still load, revise and merge, and a backport is taken for the first" {
  ledger = Ledger.from_json(saved_twins)
  renamed = branch(ledger, "feat", renaming("id mail pin", "email>mail"))
  expect summary(merged(ledger, renamed)) == "id=1 (email=2) mail=3 pin=4"
  expect refusal(renamed, [reusing("id mail email", "email")], "feat")
    .contains("so use another label: mail = 3 ")

  expect merging(ledger, branch(published("id"), "feat", user("id email=3")))
    == "id=1 (email=2) email=3; User.email (theirs) moves from 3 to 2"

  ported = branch(published("id"), "port", user("id email=3"))
  expect merging(ledger, ported, [:same_field("User", 3, 3)]) == "id=1 (email=2) email=3"
}
