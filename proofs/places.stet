// The terms and lemmas that the proofs about Places use.

part of places

spec fn Places.has_published(self, record: Record) -> Bool {
  every number, field in record.by_number {
    if field.published_in is not none { @origins.get(number) == field.origin }
  }
}

spec fn Places.places_each_once(self) -> Bool {
  every number, origin in @origins {
    every other, rival in @origins { origin != rival or number == other }
  }
}

spec fn Places.has_all(self, record: Record) -> Bool {
  every _, field in record.by_number { @numbers.has(field.origin) }
}

// Each field has the number that one of the branches gave it.
spec fn Places.is_from(self, ours: Record, theirs: Record) -> Bool {
  every number, origin in @origins {
    ours.by_number.get(number)?.origin == origin or theirs.by_number.get(number)?.origin == origin
  }
}

spec fn Places.is_within(self, numbering: Numbering) -> Bool {
  every number, _ in @origins { numbering.allows(number) }
}

// Nothing can stop a chain, since they hold all of our fields, and each one that's placed has their
// number.
spec fn Places.is_unblocked(self, ours: Record, theirs: Record) -> Bool {
  has_distinct_origins(ours)
    and has_distinct_origins(theirs)
    and (every _, our in ours.by_number { has_origin(theirs, our.origin) })
    and every number, origin in @origins { theirs.by_number.get(number)?.origin == origin }
}

proof fn nothing_blocks(places: Places, ours: Record, theirs: Record) {
  require has_distinct_origins(ours) and has_distinct_origins(theirs) and are_united(ours, theirs)
  require every number, origin in places.origins {
    theirs.by_number.get(number)?.origin == origin
      or (ours.by_number.get(number) is some(our) and our.is_published() and our.origin == origin)
  }

  claim if theirs.holds_all_of(ours) { places.is_unblocked(ours, theirs) }
}

// Each field of ours that isn't placed has a free number on their branch.
spec fn Places.can_all_move(self, ours: Record, their_numbers: Map<Origin, Int>) -> Bool {
  every _, our in ours.by_number {
    @numbers.has(our.origin)
      or (their_numbers.get(our.origin) is some(number) and not @origins.has(number))
  }
}

// The field is placed, or our number for it is free.
spec fn Places.has_room_for(self, origin: Origin, ours: Record) -> Bool {
  @numbers.has(origin)
    or any number, our in ours.by_number { our.origin == origin and not @origins.has(number) }
}

// Each field of ours at one of these numbers is placed, or they gave it another of them.
spec fn Places.clears(self, adopted: [Int], ours: Record, theirs: Record) -> Bool {
  every number in adopted {
    if ours.by_number.get(number) is some(our) and not @numbers.has(our.origin) {
      any next in adopted { theirs.by_number.get(next)?.origin == our.origin }
    }
  }
}

// It's `before`, with these numbers given to their fields.
spec fn Places.has_adopted(self, before: Places, adopted: [Int], theirs: Record) -> Bool {
  (every number, origin in @origins {
    theirs.by_number.get(number)?.origin == origin
      and (before.origins.has(number) or adopted.has(number))
  }) and every number in adopted { @origins.has(number) }
}

// Once the chains have moved, our number is free for each field that's left.
proof fn adopting_makes_room(
  before: Places,
  after: Places,
  adopted: [Int],
  ours: Record,
  theirs: Record,
) {
  require before.is_unblocked(ours, theirs) and before.clears(adopted, ours, theirs)
  require every number, their in theirs.by_number {
    before.has_room_for(their.origin, ours) or adopted.has(number)
  }

  require after.has_adopted(before, adopted, theirs)
  require every origin, _ in before.numbers { after.numbers.has(origin) }
  claim every number, our in ours.by_number {
    after.numbers.has(our.origin) or not after.origins.has(number)
  }

  claim every _, their in theirs.by_number {
    after.numbers.has(their.origin) or has_origin(ours, their.origin)
  }
}

internal proof fn placing_keeps_fields(
  places: Places,
  ours: Record,
  theirs: Record,
  fields: Map<Origin, Field>,
  merged: Record,
) {
  require is_keyed(fields) and places.places_each_once()
  require every _, our in ours.by_number {
    fields.get(our.origin) is some(field) and field.extends(our)
  }

  require every _, their in theirs.by_number {
    fields.get(their.origin) is some(field) and inherits(field, :theirs, their)
  }

  require every number, field in merged.by_number {
    places.origins.get(number) is some(origin)
      and fields.get(origin) is some(joined)
      and field.is_like(joined)
  }

  claim has_distinct_origins(merged)
  claim all_inherit(merged, :ours, ours) and all_inherit(merged, :theirs, theirs)
}
