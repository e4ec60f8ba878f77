// What a merge of the text, or a slip in an editor, can do to a saved ledger.

import fieldledger { Ledger, Numbering, Span }
import ./helpers { branch, user }

fn lines_of(ledger: Ledger) -> List<Text> { ledger.to_json().lines().map(line => "{line}") }

test "lines that are lost, or taken from another branch, never make a ledger that wasn't saved" {
  numbering = Numbering { first: 2, last: 99, excluded: [Span { first: 5, last: 9 }] }
  base = branch(Ledger.new(numbering), "v1", user("id fax"), "1.0")
  ours = branch(base, "left", user("id phone"))
  theirs = branch(base, "right", user("id fax avatar"), "1.1")
  lines = lines_of(ours)
  other = lines_of(theirs)

  var edits = List<List<Text>>()
  for at in 0..lines.size {
    for end in at + 1..=lines.size { edits.push(lines[..at] + lines[end..]) }
    for from, line in other {
      edits.push(lines[..at] + [line] + lines[at..])
      edits.push(lines[..at] + [line] + lines[at + 1..])
      edits.push(lines[..at] + other[from..])
    }
  }

  for edited in edits {
    loaded = Ledger.from_json(edited.join("\n")) catch _ { continue }
    expect loaded == ours or loaded == theirs
  }
}
