// A merge passes a published field's name to another field only if that was declared, or one ledger
// already had it so.

import fieldledger { Ledger, RecordSpec }
import ./helpers { branch, merging, published, renaming, resolved, summary, user }

// C's ledger, before or after it publishes its int32.
fn with_age(release: Str = "") -> Ledger {
  branch(published("id"), "c1", user("id age:int32"), release)
}

// B's ledger, which is a copy of C's from before the release, with one more revision.
fn without_age(wanted: RecordSpec = user("id")) -> Ledger { branch(with_age(), "b1", wanted) }

fn to_years() -> RecordSpec { renaming("id years:int32", "age>years") }

fn own_age() -> Ledger { branch(published("id"), "a1", user("id age")) }

fn reused_age() -> Ledger {
  branch(without_age(), "a1", renaming("id age", "", reused: "age"))
}

fn reloaded(ledger: Ledger) -> Ledger { Ledger.from_json(ledger.to_json()) }

// The merge fails over the name, either way round.
fn expect_clash(a: Ledger, b: Ledger) {
  for (ours, theirs) in [(a, b), (b, a)] {
    expect merging(ours, theirs).starts_with("User: two fields claim the name age\n")
    expect merging(reloaded(ours), reloaded(theirs)) == merging(ours, theirs)
  }
}

test "a merge with a draft doesn't declare a reuse of its name" {
  expect_clash(with_age("2.0"), resolved(own_age(), without_age(each(user("id"), to_years()))))
}

test "a declared reuse survives saving, loading and merging" {
  a = reloaded(reused_age())
  for theirs in [a, resolved(published("id"), a), resolved(Ledger.new(), a)] {
    expect summary(resolved(with_age("2.0"), theirs)) == "id=1 (age=2) age=3"
    expect summary(resolved(theirs, with_age("2.0"))) == "id=1 (age=2) age=3"
  }
}

test "a ledger that holds both fields, with the other one published, still merges" {
  b = without_age(to_years())
  var a = resolved(own_age(), b)
  a.publish("2.0")
  expect summary(resolved(a, b)) == "id=1 age=2 years=3"
  expect summary(resolved(b, a)) == "id=1 age=2 years=3"
}
