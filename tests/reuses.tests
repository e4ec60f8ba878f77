// A merge passes a published field's name to another field only if that was declared, or one ledger
// already had it so.

import fieldledger { Ledger, RecordSpec }
import ./helpers {
  branch, compact, merged, merging, published, reloaded, renaming, restoring, reusing, summary,
  user,
}

// C's ledger, before or after it publishes its int32.
fn with_age(release: Str = "") -> Ledger {
  branch(published("id"), "c1", user("id age:int32"), release)
}

// B's ledger, which is a copy of C's from before the release, with one more revision.
fn without_age(wanted: RecordSpec = user("id")) -> Ledger { branch(with_age(), "b1", wanted) }

fn to_years() -> RecordSpec { renaming("id years:int32", "age>years") }

fn own_age() -> Ledger { branch(published("id"), "a1", user("id age")) }

fn reused_age() -> Ledger { branch(without_age(), "a1", reusing("id age", "age")) }

// The merge fails over the name, either way round.
fn expect_clash(a: Ledger, b: Ledger) {
  for (ours, theirs) in [(a, b), (b, a)] {
    expect merging(ours, theirs).starts_with("User: two fields claim the name age\n")
    expect merging(reloaded(ours), reloaded(theirs)) == merging(ours, theirs)
  }
}

test "a merge with a draft doesn't declare a reuse of its name" {
  expect_clash(with_age("2.0"), merged(own_age(), without_age(each(user("id"), to_years()))))
}

test "a declared reuse survives saving, loading and merging" {
  a = reloaded(reused_age())
  for theirs in [a, merged(published("id"), a), merged(Ledger.new(), a)] {
    expect summary(merged(with_age("2.0"), theirs)) == "id=1 (age=2) age=3"
    expect summary(merged(theirs, with_age("2.0"))) == "id=1 (age=2) age=3"
  }
}

test "a ledger that holds both fields, with the other one published, still merges" {
  b = without_age(to_years())
  var a = merged(own_age(), b)
  a.publish("2.0")
  expect summary(merged(a, b)) == "id=1 age=2 years=3"
  expect summary(merged(b, a)) == "id=1 age=2 years=3"
}

test "a declaration doesn't cover a field that its ledger didn't know" {
  draft = branch(published("id"), "a0", user("id age:bool"))
  a = branch(draft, "a1", reusing("id age", "age"))
  expect_clash(with_age("2.0"), merged(a, without_age()))
}

test "nor one that its ledger knew only by another name" {
  base = branch(published("id"), "v2", user("id x:int32 age:bool"))
  a = branch(base, "a1", reusing("id x:int32 age", "age"))
  c = branch(base, "c1", renaming("id age:int32", "x>age", reused: "age"))
  b = branch(c, "b1", to_years())
  expect_clash(branch(c, "c2", user("id age:int32"), "2.0"), merged(a, b))
}

test "nor the name's passing back" {
  a = branch(reused_age(), "a2", user("id age"), "2.0")
  b = branch(without_age(), "b2", restoring("id age:int32", 2, "age"))
  expect_clash(a, merged(branch(reused_age(), "a3", user("id")), b))
}

test "a reuse is declared only by a revision that gives a field the name" {
  var a = merged(own_age(), without_age())
  expect branch(a, "a2", reusing("id age", "age")) == a

  a.apply("a2", [renaming("id x", "age>x")])
  if each(false, true) { a = merged(a, with_age("2.0")) }
  a.apply("a3", [renaming("id age", "x>age", reused: "age")])
  expect summary(merged(with_age("2.0"), a)) == "id=1 (age=2) age=4"
}

test "a declaration outlasts its field's removal" {
  a = reloaded(branch(reused_age(), "a2", user("id")))
  restored = branch(branch(own_age(), "d1", user("id")), "d2", restoring("id age", 2, "age"))
  expect summary(merged(merged(with_age("2.0"), a), restored)) == "id=1 (age=2) age=3"
}

test "a declaration follows either field when it's declared the same as another" {
  port = branch(published("id"), "0-port", user(each("id age=3", "id age:int32=2")))
  number = port.number("User", "age") else panic("no age")
  a = merged(port, reused_age(), [:same_field("User", number, number)])
  expect summary(merged(with_age("2.0"), a)) == "id=1 (age=2) age=3"
}

// An earlier version wrote this, once A had merged B.
const saved_earlier = """
  \{"format":2,"checksum":"659f526b55b54e8c",
  "numbering":\{"first":1,"last":9223372036854775807,"excluded":[]},"records":[
    \{"history":[\{"step":0,"revision":"v1","action":"added","name":"User"}],"fields":[
      \{"number":1,"type":"string","repeat":0,"published_in":"1.0","history":[
        \{"step":0,"revision":"v1","action":"added","name":"id"}]},
      \{"number":2,"type":"string","repeat":0,"history":[
        \{"step":0,"revision":"a1","action":"added","name":"age"}]},
      \{"number":3,"type":"int32","repeat":0,"history":[
        \{"step":0,"revision":"c1","action":"added","name":"age"},
        \{"step":1,"revision":"b1","action":"retired","name":"age"}]}]}]}
  """

test "each reuse in a file from an earlier version counts as declared" {
  a = Ledger.from_json(saved_earlier)
  expect compact(a.to_json()) == compact(saved_earlier)
  for theirs in [a, merged(own_age(), a), merged(merged(own_age(), without_age()), a)] {
    expect summary(merged(with_age("2.0"), theirs)) == "id=1 (age=2) age=4"
  }
}

const saved_reuses = """
  "reuses":[\{"name":"age","holders":[
    \{"type":"int32","source":\{"revision":"c1","name":"age","repeat":0},"is_taker":false},
    \{"type":"string","source":\{"revision":"a1","name":"age","repeat":0},"is_taker":true}]}]}]}
  """

test "the saved form of a record's reuses stays as it is" {
  expect not reused_age().to_json().contains("reuses")
  expect compact(merged(own_age(), without_age()).to_json()).ends_with(`"reuses":[]}]}`)
  expect compact(branch(reused_age(), "a2", user("id")).to_json()).ends_with(compact(saved_reuses))
}

test "a saved reuse has to be of fields that have had its name" {
  unchecked = saved_earlier.replace(`"format":2,"checksum":"659f526b55b54e8c"`, `"format":1`)
    .trim_suffix("}]}")

  expect Ledger.from_json("{unchecked},{saved_reuses}") == Ledger.from_json(saved_earlier)
  for (from, to, name) in [("c1", "c2", "age"), (`{"name":"age"`, `{"name":"id"`, "id")] {
    expect Ledger.from_json("{unchecked},{saved_reuses.replace(from, to)}") fails damaged
      and damaged.reason == "a reuse in User has a field that was never {name}"
  }
}
