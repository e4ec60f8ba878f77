// What `unite` does to two records, and what follows from that.

part of pairing

internal spec fn is_known(ours: Record, theirs: Record, pair: Pair) -> Bool {
  ours.by_number.get(pair.ours) is some(our)
    and theirs.by_number.get(pair.theirs) is some(their)
    and our.origin.is_shared_with(their.origin)
}

internal spec fn is_alike(ours: Record, theirs: Record, pair: Pair) -> Bool {
  ours.by_number.get(pair.ours) is some(our)
    and theirs.by_number.get(pair.theirs) is some(their)
    and our.origin.type_name == their.origin.type_name
}

internal spec fn lists_known(pairs: [Pair], ours: Record, theirs: Record) -> Bool {
  every number, our in ours.by_number {
    every other, their in theirs.by_number {
      if our.origin.is_shared_with(their.origin) { pairs.has(Pair { ours: number, theirs: other }) }
    }
  }
}

// It shares a field with no other of these pairs.
internal spec fn is_alone(pair: Pair, pairs: [Pair]) -> Bool {
  every other in pairs { (other.ours == pair.ours) == (other.theirs == pair.theirs) }
}

// No field of a pair is in another, or shares an addition with a third field.
internal spec fn is_matching(pairs: [Pair], ours: Record, theirs: Record) -> Bool {
  (every pair in pairs { is_alike(ours, theirs, pair) and is_alone(pair, pairs) })
    and every pair in pairs {
      every number, our in ours.by_number {
        every other, their in theirs.by_number {
          if our.origin.is_shared_with(their.origin) {
            (number == pair.ours) == (other == pair.theirs)
          }
        }
      }
    }
}

// It differs from `before` only in that its fields may have more additions.
internal spec fn is_widened(after: Record, before: Record) -> Bool {
  after.history == before.history
    and identical(after.reuses, before.reuses)
    and (every number, _ in after.by_number { before.by_number.has(number) })
    and every number, was in before.by_number {
      after.by_number.get(number) is some(field)
        and field.origin.includes(was.origin)
        and field.number == was.number
        and field.history == was.history
        and field.published_in == was.published_in
    }
}

internal spec fn have_paired_origins(
  left: Record,
  right: Record,
  ours: Record,
  theirs: Record,
  pairs: [Pair],
) -> Bool {
  (every pair in pairs {
    left.by_number.get(pair.ours) is some(one)
      and right.by_number.get(pair.theirs) is some(other)
      and ours.by_number.get(pair.ours) is some(our)
      and theirs.by_number.get(pair.theirs) is some(their)
      and one.origin == other.origin
      and one.origin.is_union_of(our.origin, their.origin)
  })
    and (every number, field in left.by_number {
      ours.by_number.get(number)?.origin == field.origin
        or any pair in pairs { pair.ours == number }
    })
    and every number, field in right.by_number {
      theirs.by_number.get(number)?.origin == field.origin
        or any pair in pairs { pair.theirs == number }
    }
}

// Fields of `left` and `right` share an addition only if they did before, or are a pair.
internal spec fn share_as_paired(
  left: Record,
  right: Record,
  ours: Record,
  theirs: Record,
  pairs: [Pair],
) -> Bool {
  every number, one in left.by_number {
    every other, field in right.by_number {
      if one.origin.is_shared_with(field.origin) {
        pair = Pair { ours: number, theirs: other }
        is_known(ours, theirs, pair) or pairs.has(pair)
      }
    }
  }
}

internal proof fn uniting_keeps_fields_apart(
  left: Record,
  right: Record,
  ours: Record,
  theirs: Record,
  pairs: [Pair],
) {
  require ours.shares_no_addition() and theirs.shares_no_addition()
  require is_matching(pairs, ours, theirs) and have_paired_origins(left, right, ours, theirs, pairs)
  claim left.shares_no_addition() and right.shares_no_addition()
  claim share_as_paired(left, right, ours, theirs, pairs)
}

proof fn finds_partners(
  origin: Origin,
  found: [Int],
  their_numbers: Map<Addition, Int>,
  theirs: Record,
) {
  require theirs.shares_no_addition() and theirs.has_additions_at(their_numbers)
  require every _, field in theirs.by_number { field.origin.is_listed_in(their_numbers) }
  require every addition: Addition {
    if origin.has(addition) and their_numbers.get(addition) is some(partner) { found.has(partner) }
  }

  claim every number, field in theirs.by_number {
    if origin.is_shared_with(field.origin) { found.has(number) }
  }
}
