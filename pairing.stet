// Matches the fields of one record on two branches.

part proofs/pairing

import ./origin { Origin, Source }
import ./record { Record }

// The numbers that one field has on our branch and on theirs.
internal data Pair { ours: Int, theirs: Int }

// The fields that share an addition, so that they're one without a new declaration.
internal fn known_pairs(ours: Record, theirs: Record) -> List<Pair> {
  proved require theirs.shares_no_source()
  claim every pair in result {
    is_known(ours, theirs, pair) and is_alike(ours, theirs, pair)
  }

  claim lists_known(result, ours, theirs)

  holders = holders_by_source(theirs)
  var pairs = List<Pair>()
  numbers = ours.numbers()
  for at, number in numbers {
    invariant every pair in pairs {
      is_known(ours, theirs, pair) and is_alike(ours, theirs, pair)
    }

    invariant every done in numbers[..at] {
      every other, _ in theirs.by_number {
        if is_known(ours, theirs, Pair { ours: done, theirs: other }) {
          pairs.has(Pair { ours: done, theirs: other })
        }
      }
    }

    found = holders_of(ours.by_number[number].origin, holders)
    proof finds_partners(ours.by_number[number].origin, found, holders, theirs)
    pairs.append(found.map(holder => Pair { ours: number, theirs: holder }))
  }

  pairs
}

// The number of the field that has each addition, by its type.
internal fn holders_by_source(record: Record) -> Map<(Text, Source), Int> {
  claim has_real_holders(result, record)
  claim every _, field in record.by_number { is_held(result, field.origin) }

  var holders = Map<(Text, Source), Int>()
  for number, field in record.by_number {
    invariant has_real_holders(holders, record)
    invariant every done, was in record.by_number {
      _rest.has(done) or is_held(holders, was.origin)
    }

    sources = field.origin.sources()
    spec before = holders
    for at, source in sources {
      invariant has_real_holders(holders, record)
      invariant every key, _ in before { holders.has(key) }
      invariant every done in sources[..at] { holders.has((field.origin.type_name, done)) }

      holders[(field.origin.type_name, source)] = number
    }
  }

  holders
}

fn holders_of(origin: Origin, holders: Map<(Text, Source), Int>) -> List<Int> {
  claim every holder in result {
    any source: Source {
      origin.has(source) and holders.get((origin.type_name, source)) == holder
    }
  }

  claim every source: Source {
    if origin.has(source) and holders.get((origin.type_name, source)) is some(holder) {
      result.has(holder)
    }
  }

  var found = origin.sources().filter_map(source => holders.get((origin.type_name, source)))
  found.dedup()
  found
}

// For each pair that shares one of its fields with a different pair, the first such pair found.
internal fn rivals_among(pairs: [Pair]) -> Map<Pair, Pair> {
  claim every pair in pairs { result.has(pair) or is_alone(pair, pairs) }

  var by_ours = Map<Int, Pair>(), by_theirs = Map<Int, Pair>(), rivals = Map<Pair, Pair>()
  for at, pair in pairs {
    invariant every done in pairs[..at] {
      by_ours.get(done.ours) is some(first)
        and (first == done or (rivals.has(first) and rivals.has(done)))
    }

    invariant every done in pairs[..at] {
      by_theirs.get(done.theirs) is some(first)
        and (first == done or (rivals.has(first) and rivals.has(done)))
    }

    note_rivals(edit rivals, pair, by_ours.get_or_insert(pair.ours, pair))
    note_rivals(edit rivals, pair, by_theirs.get_or_insert(pair.theirs, pair))
  }

  rivals
}

fn note_rivals(edit rivals: Map<Pair, Pair>, pair: Pair, earlier: Pair) {
  if pair == earlier { return }
  if not rivals.has(pair) { rivals[pair] = earlier }
  if not rivals.has(earlier) { rivals[earlier] = pair }
}

// Both records, with one origin for the two fields of each pair, so that they merge as one would.
internal fn unite(ours: Record, theirs: Record, pairs: [Pair]) -> (Record, Record) {
  proved require is_matching(pairs, ours, theirs)
  claim is_widened(result.0, ours) and is_widened(result.1, theirs)
  claim have_paired_origins(result.0, result.1, ours, theirs, pairs)

  var left = copy ours, right = copy theirs
  for at, pair in pairs {
    invariant is_widened(left, ours) and is_widened(right, theirs)
    invariant have_paired_origins(left, right, ours, theirs, pairs[..at])

    origin = ours.by_number[pair.ours].origin.joined(theirs.by_number[pair.theirs].origin)
    left.by_number[pair.ours].origin = origin
    right.by_number[pair.theirs].origin = origin
  }

  (left, right)
}
