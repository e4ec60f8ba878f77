// A revision may be applied twice by mistake, as when a build runs again or its declarations are
// left in the schema.

import fieldledger { FieldSpec, Ledger, RecordSpec, Rename, Restore }
import ./helpers { branch, published, renaming, user }

const names: List<Text> = ["a", "b", "c", "d"]

// A revision of the live fields a, b and c, and the retired d. `fates` has each one's next name, or
// "" if it has none. Each name that's left over goes to a new field, if there's a type for those.
fn revision_of(fates: [Str], new_type: Str?) -> RecordSpec {
  var wanted = RecordSpec { name: "User", fields: [], reused_names: names }
  for at, fate in fates {
    if fate == "" { continue }
    wanted.fields.push(FieldSpec { name: fate, type_name: "string" })
    if names[at] == "d" {
      wanted.restores.push(Restore { number: at + 1, name: fate })
    } else {
      wanted.renames.push(Rename { from: names[at], to: fate })
    }
  }

  type_name = new_type else return wanted
  for name in names {
    if not fates.has(name) { wanted.fields.push(FieldSpec { name, type_name }) }
  }

  wanted
}

fn any_fate() -> Str { each("", "a", "b", "c", "d") }

// Ledgers with those four fields, which were added under their names, or renamed to them after two
// others, or restored under them.
fn bases() -> List<Ledger> {
  var renamed = branch(published("p q r d"), "v2", renaming("x y z", "p>x q>y r>z"))
  renamed.apply("v3", [renaming("a b c", "x>a y>b z>c")])

  var restored = branch(Ledger.new(), "v1", user("x y z d"))
  restored.apply("v2", [user("")])
  restores = List.filled_by(3, at => Restore { number: at + 1, name: names[at] })
  restored.apply("v3", [RecordSpec { ..user("a b c"), restores }])

  [branch(published("a b c d"), "v2", user("a b c")), renamed, restored]
}

// The revision, with every choice of which fields are given the number that they have in `after`.
fn with_numbers(wanted: RecordSpec, after: Ledger) -> List<RecordSpec> {
  List.filled_by(1 << wanted.fields.size, chosen => {
    var numbered = copy wanted
    for at, edit entry in numbered.fields {
      if ((chosen >> at) & 1) == 1 { entry.number = after.number("User", entry.name) }
    }

    numbered
  })
}

test "any revision that's applied again is refused, or else changes nothing" {
  set_time_limit(120s)
  fates = [any_fate(), any_fate(), any_fate(), any_fate()]
  if names.any(name => fates.count(fate => fate == name) > 1) { return }

  for base in bases() {
    for new_type in [none, some("string"), some("int")] {
      plain = revision_of(fates, new_type)
      for wanted in with_numbers(plain, branch(base, "v4", plain)) {
        once = branch(base, "v4", wanted, "2.0")
        for label in ["v4", "v5"] {
          var twice = copy once
          _ = twice.apply(label, [wanted]) catch _ {}
          expect twice == once
        }
      }
    }
  }
}

test "a revision that's applied again changes no unpublished field, whatever numbers it gives" {
  set_time_limit(120s)
  fates = [any_fate(), any_fate(), any_fate(), any_fate()]
  if names.any(name => fates.count(fate => fate == name) > 1) { return }

  base = branch(branch(Ledger.new(), "v1", user("a b c d")), "v2", user("a b c"))
  var wanted = revision_of(fates, each(none, some("string")))

  // Each digit in base 6 is an entry's number, or 0 for none. No field has 5.
  for digits in 0..6.pow(wanted.fields.size) {
    for at, edit entry in wanted.fields {
      digit = digits / 6.pow(at) % 6
      entry.number = if digit == 0 { none } else { digit }
    }

    var once = copy base
    _ = once.apply("v3", [wanted]) catch _ { continue }
    var twice = copy once
    _ = twice.apply("v4", [wanted]) catch _ {}
    expect twice == once
  }
}
