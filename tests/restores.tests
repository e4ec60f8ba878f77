// Merges of a field that's live on one branch and retired on the other.

import fieldledger { Event, Ledger, Resolution }
import random
import ./helpers {
  branch, expect_merge, merged, merged_in_place, merging, published, renaming, restoring, summary,
  user,
}

fn without_fax(revision: Str) -> Ledger { branch(published("id fax"), revision, user("id")) }

test "a restore survives a merge with a branch that also removed the field" {
  var b = without_fax("b1")
  var a = merged_in_place(without_fax("a1"), b)
  b = branch(b, "b2", restoring("id fax", 2, "fax"), "2.0")
  expect_merge(a, b, "id=1 fax=2")

  a = merged_in_place(a, b)
  expect a.number("User", "fax") == 2
  expect a.apply("a2", [user("id fax")]).is_empty()

  // A removal that comes after the restore wins.
  expect_merge(a, branch(b, "b3", user("id")), "id=1 (fax=2)")
}

// With the later label, B's merge records a retirement of its own.
test "a restore survives a branch that has no revision that we lack" {
  var c = without_fax("c1")
  a = branch(published("id fax"), each("a1", "z1"), renaming("id fx", "fax>fx"))
  b = merged_in_place(c, a)
  c = merged_in_place(c, branch(a, "a2", user("id")))
  c = branch(c, "c2", restoring("id fx", 2, "fx"))
  expect_merge(c, b, "id=1 fx=2")
}

test "a restored field has the name that it was restored under" {
  a = branch(without_fax("a1"), "a2", restoring("id telefax", 2, "telefax"))
  b = without_fax("b1")
  expect_merge(a, b, "id=1 telefax=2")

  ledger = merged_in_place(a, b)
  expect ledger.number("User", "fax") is none
  expect ledger.field("User", 2) is some(field)
    and "{field.history}"
      == "added as fax in v1, retired in a1, retired in b1, restored as telefax in a2"
}

test "a restored field that's then renamed takes that name, whether or not the remover follows" {
  b = branch(without_fax("b1"), "b2", restoring("id fax", 2, "fax"))
  a = merged_in_place(without_fax("a1"), b)
  rename = renaming("id fx", "fax>fx")
  renamed = branch(b, "b3", rename)
  expect_merge(a, renamed, "id=1 fx=2")
  expect_merge(branch(a, "a2", rename), renamed, "id=1 fx=2")
  expect_merge(a, branch(merged_in_place(b, a), "b3", rename), "id=1 fx=2")

  // It doesn't if the remover has a restore of its own.
  restored = branch(without_fax("a1"), "a2", restoring("id fax", 2, "fax"))
  expect merging(merged_in_place(restored, b), renamed)
    .starts_with("User: each branch gave a field a different name\n")
}

test "a rename wins over a name that a merge kept, though that comes later in the history" {
  restorer = branch(without_fax("a1"), "a2", restoring("id fax", 2, "fax"))
  remover = branch(branch(without_fax("b1"), "b2", restoring("id fax", 2, "fax")), "b3", user("id"))
  keeper = merged_in_place(restorer, remover)
  both = merged_in_place(restorer, branch(without_fax("b1"), "b2", restoring("id fax", 2, "fax")))
  renamer = branch(both, "a3", renaming("id fx", "fax>fx"))
  expect_merge(keeper, renamer, "id=1 fx=2")
  expect merged_in_place(keeper, renamer).field("User", 2) is some(field)
    and "{field.history}".ends_with("kept as fax in a merge, kept as fx in a merge")
}

test "a removal still beats a rename" {
  b = branch(published("id fax"), "b1", renaming("id telefax", "fax>telefax"))
  expect_merge(without_fax("a1"), b, "id=1 (telefax=2)")
}

// A merge labels its own events "a merge", but so may a revision.
test "a restore survives a longer history, whatever its label" {
  a = branch(without_fax("a1"), each("a2", "z2", "a merge"), restoring("id fax", 2, "fax"))
  b = branch(published("id fax"), "b1", renaming("id fx", "fax>fx"))
  expect_merge(a, branch(b, "b2", user("id")), "id=1 fax=2")

  longer = branch(branch(b, "b2", renaming("id fy", "fx>fy")), "b3", user("id"))
  expect_merge(a, longer, "id=1 fax=2")

  // What the merge recorded isn't another restore, so it doesn't beat A's next removal.
  expect merged_in_place(merged_in_place(a, longer), branch(a, "a3", user("id")))
      .number("User", "fax")
    is none
}

test "an unpublished field stays restored, even if it has to move" {
  draft = branch(published("id"), "add-fax", user("id fax"))
  a = branch(branch(draft, "a1", user("id")), "a2", restoring("id fax", 2, "fax"))
  b = branch(draft, "b1", user("id"))
  expect_merge(a, b, "id=1 fax=2")

  var released = branch(published("id"), "add-pin", user("id pin"), "1.1")
  _ = released.merge(b)
  expect merging(a, released) == "id=1 pin=2 fax=3; User.fax (ours) moves from 2 to 3"
}

test "a reverted cherry-pick retires the released field, which a revision can restore" {
  a = branch(published("id"), "fix", user("id email"), "2.0")
  b = branch(branch(published("id"), "fix", user("id email")), "b1", user("id"))
  expect_merge(a, b, "id=1 (email=2)")
  for ledger in [merged(a, b), merged(b, a)] {
    expect ledger.field("User", 2)?.published_in == "2.0"
    expect summary(branch(ledger, "a1", restoring("id email", 2, "email"))) == "id=1 email=2"
  }
}

// Removes fax and then restores it, under these two labels.
fn with_fax_back(ledger: Ledger, removal: Str, restore: Str) -> Ledger {
  branch(branch(ledger, removal, user("id")), restore, restoring("id fax", 2, "fax"))
}

test "a cherry-picked restore undoes a later removal, if the histories differ in length" {
  base = published("id fax")
  b = with_fax_back(base, "b1", "fix")
  a = branch(with_fax_back(base, "a1", "fix"), "a2", user("id"))
  expect_merge(a, b, "id=1 (fax=2)")

  c = branch(with_fax_back(with_fax_back(base, "c1", "c2"), "c3", "fix"), "c4", user("id"))
  expect_merge(c, b, "id=1 fax=2")
}

// A branch whose only field is number 1. `restores` and `renames` are those that revisions made,
// here or on a branch that it has merged. A choice counts as a rename.
data Branch { ledger: Ledger, restores: Set<Event> = Set(), renames: Set<Event> = Set() }

// Says whether its name for the field wins, if the other branch has another.
fn Branch.has_last_word(self, other: Branch) -> Bool {
  ours = @restores.union(@renames)
  theirs = other.restores.union(other.renames)
  (ours != theirs and ours.has_all(theirs)) or @events().has_all(other.events())
}

fn Branch.events(self) -> Set<Event> {
  Set.of((@ledger.field("User", 1) else panic("the field was lost")).history.events)
}

fn Branch.live_name(self) -> Text? { @ledger.record("User")?.live_numbers().keys().first() }

// Gives the field this name, or removes it.
fn Branch.revise(edit self, revision: Str, name: Str?) {
  match (@live_name(), name) {
    (_, none) => @ledger.apply(revision, [user("")])
    (some(from), some(to)) => {
      for change in @ledger.apply(revision, [renaming(to, "{from}>{to}")]) {
        @renames.add(change.field.history.latest())
      }
    }
    (none, some(to)) => {
      for change in @ledger.apply(revision, [restoring(to, 1, to)]) {
        @restores.add(change.field.history.latest())
      }
    }
  }
}

// If it's `given` any resolutions, they choose the name `choice`, which one of the branches has.
fn Branch.merge(edit self, theirs: Branch, given: [Resolution] = [], choice: Str? = none) {
  var is_chosen = false
  name = match (@live_name(), theirs.live_name()) {
    (some(our), some(their)) if our == their or @has_last_word(theirs) => some(our)
    (some(_), some(their)) if theirs.has_last_word(self) => some(their)
    (some(_), some(_)) => {
      expect merging(@ledger, theirs.ledger, given.first_items(1))
        .contains("each branch gave a field a different name")
      is_chosen = true
      some(choice else return)
    }
    (some(our), none) => if theirs.restores.has_all(@restores) { none } else { some(our) }
    (none, some(their)) => if @restores.has_all(theirs.restores) { none } else { some(their) }
    (none, none) => none
  }

  ledger = merged_in_place(@ledger, theirs.ledger, given)
  expect_result(ledger, theirs.ledger, @ledger, given)
  expect_result(ledger, theirs.ledger, ledger)
  expect_result(ledger, ledger, theirs.ledger, given)
  expect_result(ledger, ledger, theirs.ledger)
  expect_result(ledger, ledger, @ledger)
  if is_chosen and ledger.field("User", 1) is some(field) { @renames.add(field.history.latest()) }
  @ledger = ledger
  @restores.add_all(theirs.restores)
  @renames.add_all(theirs.renames)
  expect @live_name() == name
}

fn expect_result(wanted: Ledger, ours: Ledger, theirs: Ledger, given: [Resolution] = []) {
  var ledger = copy ours
  expect ledger.merge(theirs, given).is_empty() and ledger == wanted
}

// With one field, the branches disagree about it far more often than in branches.tests.
test "a field outlasts a removal just if it has a restore that the remover lacks" (
  seed: u64,
  is_published: Bool,
) {
  base = branch(Ledger.new(), "v1", user("a"), if is_published { "1.0" } else { "" })
  var rng = random.new(seed), branches = List.filled(4, Branch { ledger: base })
  for turn in 0..60 {
    other = copy branches[rng.below(4)]
    edit current = branches[rng.below(4)]
    revision: Text = ["a merge", "Fix {turn}", "turn {turn}"][rng.below(3)]
    match rng.below(7) {
      0..=1 => current.revise(revision, none)
      2..=3 => current.revise(revision, ["a", "b", "c"][rng.below(3)])
      else => current.merge(other)
    }
  }
}

test "with declarations and choices too, a field outlasts a removal just by an unseen restore" (
  seed: u64,
) {
  var rng = random.new(seed)
  var branches =
    List.filled_by(4, at => Branch { ledger: branch(Ledger.new(), "add {at}", user("a"), "1.0") })
  for turn in 0..60 {
    other = copy branches[rng.below(4)]
    edit current = branches[rng.below(4)]
    revision: Text = ["a merge", "Fix {turn}", "turn {turn}"][rng.below(3)]
    choice = (if rng.below(2) == 0 { current.live_name() } else { other.live_name() }) else "c"
    match rng.below(8) {
      0 => current.revise(revision, none)
      1..=3 => current.revise(revision, ["a", "b", "c"][rng.below(3)])
      else =>
        current.merge(other, [:same_field("User", 1, 1), :keep_name("User", 1, choice)], choice)
    }
  }
}
