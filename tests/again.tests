// A revision may be applied twice by mistake, as when a build runs again or its declarations are
// left in the schema.

import fieldledger { FieldSpec, RecordSpec, Rename, Restore }
import ./helpers { branch, published, user }

const names: List<Text> = ["a", "b", "c", "d"]

// A revision of the live fields a, b and c, and the retired d. `fates` has each one's next name, or
// "" if it has none. Each name that's left over goes to a new field, if there's a type for those.
fn revision_of(fates: [Str], new_type: Str?) -> RecordSpec {
  var wanted = RecordSpec { name: "User", fields: [], reused_names: names }
  for at, fate in fates {
    if fate == "" { continue }
    wanted.fields.push(FieldSpec { name: fate, type_name: "string" })
    if names[at] == "d" {
      wanted.restores.push(Restore { number: at + 1, name: fate })
    } else {
      wanted.renames.push(Rename { from: names[at], to: fate })
    }
  }

  type_name = new_type else return wanted
  for name in names {
    if not fates.has(name) { wanted.fields.push(FieldSpec { name, type_name }) }
  }

  wanted
}

fn any_fate() -> Str { each("", "a", "b", "c", "d") }

test "any revision that's applied again is refused, or else changes nothing" {
  fates = [any_fate(), any_fate(), any_fate(), any_fate()]
  if names.any(name => fates.count(fate => fate == name) > 1) { return }

  base = branch(published("a b c d"), "v2", user("a b c"))
  for new_type in [none, some("string"), some("int")] {
    wanted = revision_of(fates, new_type)
    once = branch(base, "v3", wanted, "2.0")
    for label in ["v3", "v4"] {
      var twice = copy once
      _ = twice.apply(label, [wanted]) catch _ {}
      expect twice == once
    }
  }
}
