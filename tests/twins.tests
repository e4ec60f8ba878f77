// Twins are fields of one record that were added with one label, name and type.

import fieldledger { Ledger }
import ./helpers { branch, merging, published, refusal, renaming, restoring, user }

fn without_draft() -> Ledger {
  branch(branch(published("id"), "feat", user("id email")), "feat", user("id"))
}

test "a field can't be added again with the label, name and type of a discarded draft" {
  expect refusal(without_draft(), [renaming("id email", "", reused: "email")], "feat")
    == "User: email was already added under this label with this type, so use another label: "
      + "email = 2 (string, unpublished): added as email in feat, retired in feat"
}

test "under that label, the draft may be restored, or its name reused for another type" {
  wanted = each(restoring("id email", 2, "email"), renaming("id email:int32", "", reused: "email"))
  expect refusal(without_draft(), [wanted], "feat") == "accepted"
}

test "under another label, it's added and merges with its backport" {
  a = branch(without_draft(), "feat-2", renaming("id email", "", reused: "email"), "2.0")
  b = branch(published("id"), "feat-2", user("id email=3"), "1.1")
  expect merging(a, b) == "id=1 (email=2) email=3"
  expect merging(b, a) == "id=1 (email=2) email=3"
}
