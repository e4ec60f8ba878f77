// What a merge of the text, or a slip in an editor, can do to a saved ledger.

import fieldledger { Damaged, Ledger, Numbering, Span }
import ./helpers { branch, published, user }

fn lines_of(ledger: Ledger) -> List<Text> { ledger.to_json().lines().map(line => "{line}") }

test "lines that are lost, or taken from another branch, never make a ledger that wasn't saved" {
  numbering = Numbering { first: 2, last: 99, excluded: [Span { first: 5, last: 9 }] }
  base = branch(Ledger.new(numbering), "v1", user("id fax"), "1.0")
  ours = branch(base, "left", user("id phone"))
  theirs = branch(base, "right", user("id fax avatar"), "1.1")
  lines = lines_of(ours)
  other = lines_of(theirs)

  var edits = List<List<Text>>()
  for at in 0..lines.size {
    for end in at + 1..=lines.size { edits.push(lines[..at] + lines[end..]) }
    for from, line in other {
      edits.push(lines[..at] + [line] + lines[at..])
      edits.push(lines[..at] + [line] + lines[at + 1..])
      edits.push(lines[..at] + other[from..])
    }
  }

  for edited in edits {
    loaded = Ledger.from_json(edited.join("\n")) catch _ { continue }
    expect loaded == ours or loaded == theirs
  }
}

// Git merges these two files without a conflict. It puts the line that the release added to field 2
// in the trunk's field 2, which is another field.
test "a file that git merged as text is refused" {
  feature = branch(published("id"), "add-avatar", user("id avatar"))
  var trunk = branch(published("id"), "add-phone", user("id phone")), release = copy feature
  _ = trunk.merge(feature)
  release.publish("beta")

  added =
    release.to_json().lines().first_where(line => line.contains("beta")) else panic("no release")
  var lines = trunk.to_json().lines().map(line => "{line}")
  at = lines.find_where(line => line.contains(`"number": 2`)) else panic("no field 2")
  lines.insert(at + 3, added)
  expect Ledger.from_json(lines.join("\n")) fails Damaged { .. }
}
