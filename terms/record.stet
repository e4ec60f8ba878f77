// The terms in which claims about a record are stated.

part of record

// Each field has the number that it's found under, and the format allows that number.
internal spec fn Record.is_numbered(self, numbering: Numbering) -> Bool {
  @knows_its_numbers() and every number, _ in @by_number { numbering.allows(number) }
}

internal spec fn Record.knows_its_numbers(self) -> Bool {
  every number, field in @by_number { field.number == number }
}

// No field has two numbers, under any of its additions.
internal spec fn Record.has_separate_additions(self) -> Bool {
  opaque
  (every _, field in @by_number { field.knows_its_additions() }) and @shares_no_addition()
}

internal spec fn Record.shares_no_addition(self) -> Bool {
  every number, field in @by_number {
    every other, rival in @by_number {
      number == other or not field.origin.is_shared_with(rival.origin)
    }
  }
}

// No two live fields have one name.
internal spec fn Record.has_distinct_names(self) -> Bool {
  every number, field in @by_number {
    every other, rival in @by_number {
      if field.is_live() and rival.is_live_as(field.name()) { number == other }
    }
  }
}

// Every number that `before` had, live or retired, still has the same meaning, events and release.
internal spec fn Record.keeps_all(self, before: Record) -> Bool {
  every number, was in before.by_number {
    @by_number.get(number) is some(field) and field.extends(was)
  }
}

// Every number that `before` had published, live or retired, still has the same meaning.
internal spec fn Record.keeps_published(self, before: Record) -> Bool {
  every number, was in before.by_number {
    if was.published_in is not none {
      @by_number.get(number) is some(field) and field.continues(was)
    }
  }
}

// It holds all of the other's fields, and has those that the other published at the same numbers.
internal spec fn Record.holds_all_of(self, other: Record) -> Bool {
  opaque
  every number, field in other.by_number {
    any its_number, held in @by_number {
      field.origin.is_shared_with(held.origin)
        and (not field.is_published() or its_number == number)
    }
  }
}

// Each field has the number that one of the branches gave it.
internal spec fn Record.has_numbers_of(self, ours: Record, theirs: Record) -> Bool {
  opaque
  every number, field in @by_number {
    (ours.by_number.get(number) is some(our) and field.origin.includes(our.origin))
      or (theirs.by_number.get(number) is some(their) and field.origin.includes(their.origin))
  }
}

// A live field has a name that another, published field has had only if a branch permits that.
internal spec fn Record.guards_names(self, ours: Record, theirs: Record) -> Bool {
  opaque
  every number, taker in @by_number {
    every other, holder in @by_number {
      if number != other and taker.has_name_of(holder) {
        ours.permits(taker.name(), taker.origin, holder.origin)
          or theirs.permits(taker.name(), taker.origin, holder.origin)
      }
    }
  }
}

// It remembers the reuse as declared, or already holds both fields that way.
internal spec fn Record.permits(self, name: Str, taker: Origin, holder: Origin) -> Bool {
  opaque
  @reuses.declares(name, taker, holder) or any _, one in @by_number {
    any _, other in @by_number {
      taker.includes(one.origin)
        and holder.includes(other.origin)
        and one.name() == name
        and one.has_name_of(other)
    }
  }
}

// A field that both branches have is live, and named, as their histories decide. One that only one
// of them has keeps its history.
internal spec fn Record.settles(self, ours: Record, theirs: Record) -> Bool {
  every _, field in @by_number { is_settled_field(field, ours, theirs) }
}

internal spec fn is_settled_field(field: Field, ours: Record, theirs: Record) -> Bool {
  opaque
  (every _, our in ours.by_number {
    every _, their in theirs.by_number {
      if field.origin.is_shared_with(our.origin) and field.origin.is_shared_with(their.origin) {
        field.history.settles(our.history, their.history)
      }
    }
  })
    and (theirs.has_part_of(field) or ours.has_history_of(field))
    and (ours.has_part_of(field) or theirs.has_history_of(field))
}

// No field that's live in `before` is retired here, if it has a restore that `other` doesn't hold.
internal spec fn Record.keeps_restored(self, before: Record, other: Record?) -> Bool {
  opaque
  every _, field in @by_number {
    every _, was in before.by_number {
      if field.origin.is_shared_with(was.origin) and is_restored_unseen(was, field, other) {
        field.is_live()
      }
    }
  }
}

// `was` is live, and has a restore that `other` doesn't hold for the field that it became.
internal spec fn is_restored_unseen(was: Field, field: Field, other: Record?) -> Bool {
  was.is_live() and any event in was.history.events {
    event.action == :restored
      and if other is some(record) {
        every _, rival in record.by_number {
          not field.origin.is_shared_with(rival.origin) or not rival.history.events.has(event)
        }
      }
  }
}

internal spec fn Record.has_part_of(self, field: Field) -> Bool {
  any _, was in @by_number { field.origin.is_shared_with(was.origin) }
}

internal spec fn Record.has_history_of(self, field: Field) -> Bool {
  any _, was in @by_number { was.origin == field.origin and was.history == field.history }
}

internal spec fn Record.is_release_of(self, before: Record, release: Str) -> Bool {
  every number, field in @by_number {
    before.by_number.get(number) is some(was) and field.is_release_of(was, release)
  }
}

internal spec fn Record.has_fields(self, fields: Map<Origin, Field>) -> Bool {
  every origin, field in fields {
    field.origin == origin and any _, held in @by_number { held == field }
  }
}

internal spec fn Record.is_indexed_by(self, numbers: Map<Origin, Int>) -> Bool {
  (every origin, number in numbers { @by_number.get(number)?.origin == origin })
    and every _, field in @by_number { numbers.has(field.origin) }
}

internal spec fn Record.has_additions_at(self, numbers: Map<Addition, Int>) -> Bool {
  every addition, number in numbers {
    @by_number.get(number) is some(field) and field.origin.has(addition)
  }
}
