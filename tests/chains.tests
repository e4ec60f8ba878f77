// A field that a merge leaves without a number takes theirs, and so do the fields in its way.

import fieldledger { Ledger, Numbering }
import ./helpers { branch, merged, merging, summary, user }

// A adds email and B adds phone. B merges A, and then A adds nick and merges B.
fn crossed(numbering: Numbering) -> (Ledger, Ledger) {
  base = branch(Ledger.new(numbering), "v1", user("id"), "1.0")
  a = branch(base, "a1", user("id email"))
  b = merged(branch(base, "b1", user("id phone")), a)
  (merged(branch(a, "a2", user("id email nick")), b), b)
}

test "two branches that keep merging each other agree, even with no number to spare" {
  (a, b) = crossed(each(Numbering {}, Numbering { last: 4 }))
  expect summary(b) == "id=1 phone=2 email=3"
  expect summary(a) == "id=1 email=2 nick=3 phone=4"
  expect merging(b, a)
    == "id=1 email=2 nick=3 phone=4; User.phone (ours) moves from 2 to 4; "
      + "User.email (ours) moves from 3 to 2"
}

test "a retired draft moves with a chain" {
  (a, b) = crossed(Numbering {})
  expect merging(branch(b, "b2", user("id phone")), a)
    == "id=1 (email=2) nick=3 phone=4; User.phone (ours) moves from 2 to 4; "
      + "User.email (ours) moves from 3 to 2"
}

test "none of a chain moves if it meets a field that only we have" {
  (a, b) = crossed(Numbering {})
  ledger = merged(branch(b, "b2", user("id phone email fax=4")), a)
  expect summary(ledger) == "id=1 phone=2 email=3 fax=4 nick=5"
  expect merged(a, ledger) == ledger
}

test "a chain may end at a number that a published field has left" {
  first = branch(branch(Ledger.new(), "v1", user("id"), "1.0"), "a1", user("id nick=3"))
  a = branch(first, "a2", user("id nick email=2"))
  var b = merged(branch(first, "b1", user("id nick=7"), "2.0"), a)
  b.apply("b2", [user("id nick email=3 phone=2")])
  expect summary(merged(a, b)) == "id=1 phone=2 email=3 nick=7"
}

test "none of a chain moves if it meets a published field" {
  ours = branch(branch(Ledger.new(), "fix", user("p=3"), "1.0"), "fix", user("f=1 g=2 p"))
  theirs = branch(Ledger.new(), "fix", user("h=1 f=2 g=3 p=4"))
  expect summary(merged(ours, theirs)) == "f=1 g=2 p=3 h=5"
}

test "a field of ours that gives way to a published one starts a chain too" {
  ours = branch(Ledger.new(), "fix", user("f=1 g=2"))
  theirs = branch(branch(Ledger.new(), "fix", user("p"), "1.0"), "fix", user("p f=2 g=3"))
  expect summary(merged(ours, theirs)) == "p=1 f=2 g=3"
}

test "a field of ours doesn't make room for one that we've already given a number" {
  ours = branch(Ledger.new(), "fix", user("f=1 g=3"))
  theirs = branch(Ledger.new(), "fix", user("g=1 f=2"))
  expect merging(ours, theirs)
    == "f=1 g=3; User.g (theirs) moves from 1 to 3; User.f (theirs) moves from 2 to 1"
}

test "a field of ours doesn't make room by pushing out one that only we have" {
  ours = branch(Ledger.new(), "fix", user("f=1 g=2"))
  theirs = branch(Ledger.new(), "fix", user("h=1 f=2"))
  expect merging(ours, theirs)
    == "f=1 g=2 h=3; User.h (theirs) moves from 1 to 3; User.f (theirs) moves from 2 to 1"
}

test "numbers still differ if each branch merges an older copy of the other" {
  a = branch(Ledger.new(), "a1", user("email"))
  b = branch(Ledger.new(), "b1", user("phone"))
  expect summary(merged(merged(a, b), merged(b, a))) == "email=1 phone=2"
  expect summary(merged(merged(b, a), merged(a, b))) == "phone=1 email=2"
}

// A ledger that has only the numbers 1 to 5. It gives `numbers` to the fields f0, f1 and so on, and
// has published those whose bits are set in `released`.
fn scarce(numbers: [Int], released: Int) -> Ledger {
  var all = List<Text>(), early = List<Text>()
  for at, number in numbers {
    all.push("f{at}={number}")
    if ((released >> at) & 1) == 1 { early.push("f{at}={number}") }
  }

  first = branch(Ledger.new(Numbering { last: 5 }), "fix", user(early.join(" ")), "1.0")
  branch(first, "fix", user(all.join(" ")))
}

test "a ledger that holds all of our fields gives each our number or theirs, and never runs out" {
  their_numbers = [each(1..=5), each(1..=5), each(1..=5), each(1..=5)]
  if Set.of(their_numbers).size < 4 { return }

  our_numbers = [1, 2, 5]
  for our_release in 0..8 {
    ours = scarce(our_numbers, our_release)
    is_moved = our_numbers.any(number => {
      ours.field("User", number) is some(field)
        and field.is_published()
        and their_numbers.find(number) != our_numbers.find(number)
    })

    if is_moved { continue }
    for their_release in 0..16 {
      var ledger = copy ours
      _ = ledger.merge(scarce(their_numbers, their_release))
      for at, their in their_numbers {
        expect ledger.number("User", "f{at}") is some(number)
          and (number == their or our_numbers.get(at) == number)
      }
    }
  }
}
