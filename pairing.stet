// Matches the fields of one record on two branches.

import ./origin { Source }
import ./record { Record }

// The numbers that one field has on our branch and on theirs.
internal data Pair { ours: Int, theirs: Int }

// The fields that share an addition, so that they're one without a new declaration.
internal fn known_pairs(ours: Record, theirs: Record) -> List<Pair> {
  var holders = Map<(Text, Source), Int>()
  for number, field in theirs.by_number {
    for source in field.origin.sources() { holders[(field.origin.type_name, source)] = number }
  }

  var pairs = Set<Pair>()
  for number in ours.numbers() {
    origin = ours.by_number[number].origin
    for source in origin.sources() {
      if holders.get((origin.type_name, source)) is some(holder) {
        pairs.add(Pair { ours: number, theirs: holder })
      }
    }
  }

  pairs.keys()
}

// For each pair that shares one of its fields with a different pair, the first such pair found.
internal fn rivals_among(pairs: [Pair]) -> Map<Pair, Pair> {
  var by_ours = Map<Int, Pair>(), by_theirs = Map<Int, Pair>(), rivals = Map<Pair, Pair>()
  for pair in pairs {
    note_rivals(edit rivals, pair, by_ours.get_or_insert(pair.ours, pair))
    note_rivals(edit rivals, pair, by_theirs.get_or_insert(pair.theirs, pair))
  }

  rivals
}

fn note_rivals(edit rivals: Map<Pair, Pair>, pair: Pair, earlier: Pair) {
  if pair == earlier { return }
  if not rivals.has(pair) { rivals[pair] = earlier }
  if not rivals.has(earlier) { rivals[earlier] = pair }
}

// Both records, with one origin for the two fields of each pair, so that they merge as one would.
internal fn unite(ours: Record, theirs: Record, pairs: [Pair]) -> (Record, Record) {
  var left = copy ours, right = copy theirs
  for pair in pairs {
    origin = ours.by_number[pair.ours].origin.joined(theirs.by_number[pair.theirs].origin)
    left.by_number[pair.ours].origin = origin
    right.by_number[pair.theirs].origin = origin
  }

  (left, right)
}
