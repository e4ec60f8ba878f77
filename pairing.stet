// Matches the fields of one record on two branches.

part proofs/pairing

import ./origin { Addition, Origin }
import ./record { Record }

// The numbers that one field has on our branch and on theirs.
internal data Pair { ours: Int, theirs: Int }

// The fields that share an addition, so that they're one without a new `same_field`.
internal fn known_pairs(ours: Record, theirs: Record) -> List<Pair> {
  proved require theirs.shares_no_addition()
  claim every pair in result {
    is_known(ours, theirs, pair) and is_alike(ours, theirs, pair)
  }

  claim lists_known(result, ours, theirs)

  their_numbers = theirs.numbers_by_addition()
  var pairs = List<Pair>()
  numbers = ours.numbers()
  for at, number in numbers {
    invariant every pair in pairs {
      is_known(ours, theirs, pair) and is_alike(ours, theirs, pair)
    }

    invariant every done in numbers[..at] {
      every other, _ in theirs.by_number {
        if is_known(ours, theirs, Pair { ours: done, theirs: other }) {
          pairs.has(Pair { ours: done, theirs: other })
        }
      }
    }

    found = partners_of(ours.by_number[number].origin, their_numbers)
    proof finds_partners(ours.by_number[number].origin, found, their_numbers, theirs)
    pairs.append(found.map(partner => Pair { ours: number, theirs: partner }))
  }

  pairs
}

// The numbers of their fields that share an addition with this one.
fn partners_of(origin: Origin, their_numbers: Map<Addition, Int>) -> List<Int> {
  claim every partner in result {
    any addition: Addition {
      origin.has(addition) and their_numbers.get(addition) == partner
    }
  }

  claim every addition: Addition {
    if origin.has(addition) and their_numbers.get(addition) is some(partner) { result.has(partner) }
  }

  var found = origin.additions().filter_map(addition => their_numbers.get(addition))
  found.dedup()
  found
}

// For each pair that shares one of its fields with a different pair, the first such pair found.
internal fn rivals_among(pairs: [Pair]) -> Map<Pair, Pair> {
  claim every pair in pairs { result.has(pair) or is_alone(pair, pairs) }

  var by_ours = Map<Int, Pair>(), by_theirs = Map<Int, Pair>(), rivals = Map<Pair, Pair>()
  for at, pair in pairs {
    invariant every done in pairs[..at] {
      by_ours.get(done.ours) is some(first)
        and (first == done or (rivals.has(first) and rivals.has(done)))
    }

    invariant every done in pairs[..at] {
      by_theirs.get(done.theirs) is some(first)
        and (first == done or (rivals.has(first) and rivals.has(done)))
    }

    note_rivals(edit rivals, pair, by_ours.get_or_insert(pair.ours, pair))
    note_rivals(edit rivals, pair, by_theirs.get_or_insert(pair.theirs, pair))
  }

  rivals
}

fn note_rivals(edit rivals: Map<Pair, Pair>, pair: Pair, earlier: Pair) {
  if pair == earlier { return }
  if not rivals.has(pair) { rivals[pair] = earlier }
  if not rivals.has(earlier) { rivals[earlier] = pair }
}

// Both records, with one origin for the two fields of each pair, so that they merge as one would.
internal fn unite(ours: Record, theirs: Record, pairs: [Pair]) -> (Record, Record) {
  proved require is_matching(pairs, ours, theirs)
  claim is_widened(result.0, ours) and is_widened(result.1, theirs)
  claim have_paired_origins(result.0, result.1, ours, theirs, pairs)

  var left = copy ours, right = copy theirs
  for at, pair in pairs {
    invariant is_widened(left, ours) and is_widened(right, theirs)
    invariant have_paired_origins(left, right, ours, theirs, pairs[..at])

    origin = ours.by_number[pair.ours].origin.joined(theirs.by_number[pair.theirs].origin)
    left.by_number[pair.ours].origin = origin
    right.by_number[pair.theirs].origin = origin
  }

  (left, right)
}
