// Merges that are told that two fields are the same.

import fieldledger { Ledger, MergeFailed, Resolution }
import ./helpers {
  branch, merged, merging, published, renaming, renaming_record, restoring, summary, user,
}

fn same(ours: Int, theirs: Int) -> Resolution { :same_field("User", ours, theirs) }

// A branch that adds these fields to `id`.
fn adding(revision: Str, words: Str, release: Str = "") -> Ledger {
  branch(published("id"), revision, user("id {words}"), release)
}

fn history_of(ledger: Ledger, number: Int) -> Text {
  "{(ledger.field("User", number) else panic("no field {number}")).history}"
}

test "a fix that was ported by hand and released twice merges, once it's declared" {
  a = adding("a1", "email", "2.0")
  b = adding("b1", "email", "1.1")
  expect merging(a, b).starts_with("User: two published fields claim the number 2\n")
  expect merging(a, b, [same(2, 2)]) == "id=1 email=2"

  ledger = merged(a, b, [same(2, 2)])
  expect ledger.field("User", 2)?.published_in == "2.0"
  expect history_of(ledger, 2) == "added as email in a1, added as email in b1"
  expect merged(ledger, b, [same(2, 2)]) == ledger
  expect merging(b, ledger) == "id=1 email=2"
  expect merged(b, ledger).field("User", 2)?.origin == ledger.field("User", 2)?.origin
}

test "a declared field goes where it was published, and each move is reported" {
  a = adding("a1", "email nick")
  b = adding("b1", "phone email", "1.1")
  expect merging(a, b, [same(2, 3)])
    == "id=1 phone=2 email=3 nick=4; User.email (ours) moves from 2 to 3; "
      + "User.nick (ours) moves from 3 to 4"

  expect merging(merged(a, b, [same(2, 3)]), b, [same(2, 3)]).lines() == [
    "can't make our 2 and their 3 one field of User: they have had no name in common",
    "  ours:   phone = 2 (string, published in 1.1): added as phone in b1",
    "  theirs: email = 3 (string, published in 1.1): added as email in b1",
  ]
}

// The first line of the failure, if each branch adds and publishes these fields.
fn objection(ours: Str, theirs: Str, our: Int, their: Int) -> Text {
  shown = merging(adding("a1", ours, "2.0"), adding("b1", theirs, "1.1"), [same(our, their)])
  shown.lines()[0].trim_prefix("can't make our {our} and their {their} one field of User: ")
}

test objection {
  "age:int32", "age:int64", 2, 2 => "their types differ"
  "phone", "avatar", 2, 2        => "they have had no name in common"
  "email", "email=3", 2, 3       => "they were published under different numbers"
  "email", "email", 9, 2         => "our ledger has no field 9"
  "email", "email", 2, 9         => "their ledger has no field 9"
}

test "a failure lists every bad declaration and every conflict that's left, in any order" {
  a = adding("a1", "email phone age:int32", "2.0")
  b = adding("b1", "email avatar age:int64", "1.1")
  var given: List<Resolution> = [
    same(2, 2),
    same(3, 3),
    same(4, 4),
    same(9, 2),
    :same_field("Order", 1, 1),
  ]
  if each(false, true) { given = given.reversed() + given }

  var ledger = copy a
  expect ledger.merge(b, given) fails MergeFailed { conflicts }
    and conflicts is [
      :bad_resolution(:same_field("Order", 1, 1), :no_such_record(:ours)),
      :bad_resolution(:same_field("User", 9, 2), :no_such_field(:ours, 9)),
      :bad_resolution(:same_field("User", 3, 3), :no_name_in_common(_, _)),
      :bad_resolution(:same_field("User", 4, 4), :different_types(_, _)),
      :number_published_twice(_, phone, _),
      :number_published_twice(_, age, _),
      :name_taken(_, _, _),
    ]
    and phone.number == 3
    and age.number == 4

  expect ledger == a
}

test "a declaration needs its record in both ledgers, under any name that it has had in ours" {
  a = branch(adding("a1", "email"), "a2", renaming_record("User", "Account", "id email"))
  b = adding("b1", "email")
  expect merging(a, b, [same(2, 2), :same_field("Account", 2, 2)]) == "id=1 email=2"
  expect merging(b, a, [:same_field("Account", 2, 2)])
    .starts_with("can't make our 2 and their 2 one field of Account: our ledger has no such record")

  expect merging(a, Ledger.new(), [same(2, 2)]).ends_with("their ledger has no such record")
}

test "a declaration of fields that are already one is harmless" {
  a = adding("a1", "email")
  b = adding("b1", "phone")
  expect merged(a, b, [same(1, 1)]) == merged(a, b)
}

test "a declared field still contests its number with any other" {
  a = adding("a1", "email", "2.0")
  b = branch(adding("b1", "phone", "1.1"), "b2", user("id phone email"))
  var ledger = copy a
  expect ledger.merge(b, [same(2, 3)]) fails MergeFailed { conflicts }
    and conflicts is [:number_published_twice(_, ours, theirs)]
    and a.field("User", 2) == ours
    and b.field("User", 2) == theirs
}

test "declarations chain, and the field then follows any of the branches" {
  var b = adding("b1", "email", "1.1")
  c = merged(adding("c1", "email", "1.2"), b, [same(2, 2)])
  var a = merged(merged(adding("a1", "email", "2.0"), b, [same(2, 2)]), c)
  expect summary(a) == "id=1 email=2"
  expect history_of(a, 2) == "added as email in a1, added as email in b1, added as email in c1"

  b.apply("b2", [renaming("id mail", "email>mail")])
  a = merged(a, b)
  expect summary(a) == "id=1 mail=2"

  b.apply("b3", [user("id")])
  expect summary(merged(a, b)) == "id=1 (mail=2)"
}

test "a declared field is retired or restored as one field would be" {
  a = adding("a1", "email", "2.0")
  b = branch(adding("b1", "email", "1.1"), "b2", user("id"))
  expect summary(merged(a, b, [same(2, 2)])) == "id=1 (email=2)"
  expect summary(merged(b, a, [same(2, 2)])) == "id=1 (email=2)"

  restored = branch(b, "b3", restoring("id mail", 2, "mail"))
  expect summary(merged(a, restored, [same(2, 2)])) == "id=1 mail=2"
}

test "the name in common may be a former one" {
  b = branch(adding("b1", "mail"), "b2", renaming("id email", "mail>email"))
  ledger = merged(adding("a1", each("mail", "email")), b, [same(2, 2)])
  expect summary(ledger) == "id=1 email=2"
}

test "a remembered declaration never joins fields that the other ledger holds separately" {
  b = adding("b1", "email")
  c = merged(branch(b, "c1", user("id")), adding("a1", "email"))
  expect summary(c) == "id=1 (email=2) email=3"

  a = merged(adding("a1", "email"), b, [same(2, 2)])
  histories: List<Str> = [
    "  apart: email = 2 (string, unpublished): added as email in b1, retired in c1",
    "  apart: email = 3 (string, unpublished): added as email in a1",
    "  one:   email = 2 (string, unpublished): added as email in a1, added as email in b1",
  ]

  expect merging(a, c).lines()
    == ["User: their ledger holds two fields separately that were declared the same"] + histories
  expect merging(c, a).lines()
    == ["User: our ledger holds two fields separately that were declared the same"] + histories
}

test "no new declaration, or pair of them, joins fields that a ledger holds separately" {
  b = adding("b1", "email")
  c = merged(branch(b, "c1", user("id")), adding("a1", "email"))
  histories: List<Str> = [
    "  email = 2 (string, unpublished): added as email in b1, retired in c1",
    "  email = 3 (string, unpublished): added as email in a1",
  ]

  expect merging(b, c, [same(2, 3)]).lines()
    == [
      "can't make our 2 and their 3 one field of User: "
        + "it would join two fields that their ledger holds separately",
    ] + histories

  shown = merging(c, adding("d1", "email"), [same(2, 2), same(3, 2)]).lines()
  for at, (our, other) in [(2, 3), (3, 2)] {
    expect shown[3 * at..3 * at + 3]
      == [
        "can't make our {our} and their 2 one field of User: it contradicts the request to "
          + "make our {other} and their 2 one field of User, as these would become one",
      ] + histories
  }
}
