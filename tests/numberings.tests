// Two ledgers merge just if they allow the same numbers, however those are written.

import fieldledger { Ledger, Numbering, Span }
import random
import ./helpers { branch, merged, merging, user }

fn excluding(spans: [(Int, Int)]) -> Numbering {
  Numbering { excluded: spans.map(((first, last)) => Span { first, last }) }
}

test "numberings that allow the same numbers merge either way round, and ours is kept" {
  (a, b) = each(
    (excluding([(5, 6), (9, 9)]), excluding([(9, 9), (6, 6), (5, 5)])),
    (Numbering { first: 3 }, excluding([(1, 2)])),
    (Numbering { last: 8 }, excluding([(9, Int.max_value())])),
    (Numbering {}, excluding([(6, 5)])),
  )

  for (ours, theirs) in [(a, b), (b, a)] {
    expect merged(Ledger.new(ours), Ledger.new(theirs)) == Ledger.new(ours)
    expect merged(Ledger.new(ours), branch(Ledger.new(theirs), "v1", user("id")))
      == branch(Ledger.new(ours), "v1", user("id"))
  }
}

test "numberings that differ by one number don't merge" {
  expect merging(Ledger.new(excluding([(5, 6)])), Ledger.new(excluding([(5, 7)])))
    == "the ledgers allow different numbers"
}

const ends: List<Int> = [
  Int.min_value(),
  Int.min_value() + 1,
  1,
  2,
  3,
  Int.max_value() - 1,
  Int.max_value(),
]

fn any_span(edit rng: random.Rng) -> Span {
  Span { first: ends[rng.below(ends.size)], last: ends[rng.below(ends.size)] }
}

test "any two numberings merge just if they allow the same numbers" (seed: u64) {
  var rng = random.new(seed)
  numberings = List.filled_by(40, _ => {
    Span { first, last } = any_span(edit rng)
    Numbering { first, last, excluded: List.filled_by(rng.below(4), _ => any_span(edit rng)) }
  })

  // 0 and 4 stand for all the numbers between the ends.
  numbers = ends + [0, 4]
  for ours in numberings {
    for theirs in numberings {
      is_refused =
        merging(Ledger.new(ours), Ledger.new(theirs)) == "the ledgers allow different numbers"
      expect is_refused == numbers.any(number => ours.allows(number) != theirs.allows(number))
    }
  }
}
