// Remembers the reuses of names that revisions have declared. A merge can't tell them from the
// fields alone, since it may itself have brought two drafts with one name together.

import ./origin { Addition, Origin }

// The field `taker` has a name that each field in `from` has had.
internal data Reuse { name: Text, taker: Origin, from: List<Origin> }

// A field, by one of its additions, which still finds it once it's declared the same as another.
internal data Member { addition: Addition, is_taker: Bool }

// Fields that have had one name. Each taker was declared to reuse it from all those before it, so a
// name that's reused many times doesn't need an entry for each pair of fields.
internal data Succession { name: Text, members: List<Member> }

Member is Ordered
Succession is Ordered

// A name has several successions only if branches reused it separately. They're in order, and none
// is the start of another.
internal type Reuses { by_name: Map<Text, List<Succession>> }
  claim every name, listed in @by_name {
    every succession in listed { succession.name == name }
  }

Reuses is Equal

internal fn Reuses.new() -> Reuses { Reuses { by_name: Map() } }

internal fn Reuses.of(take successions: List<Succession>) -> Reuses {
  claim every _, listed in result.by_name {
    every succession in listed { successions.has(succession) }
  }

  var by_name = Map<Text, List<Succession>>(), ordered = successions
  ordered.sort()
  for at, succession in ordered {
    if ordered.get(at + 1) is some(next) and next.starts_with(succession) { continue }
    by_name.get_or_insert(succession.name, []).push(succession)
  }

  Reuses { by_name }
}

fn Succession.starts_with(self, start: Succession) -> Bool {
  @name == start.name and @members.first_items(start.members.size) == start.members
}

internal fn Reuses.successions(self) -> List<Succession> {
  claim every succession in result { @has(succession) }

  @by_name.keys().sorted().flat_map(name => @by_name[name])
}

internal fn Reuses.joined(self, other: Reuses) -> Reuses {
  claim every name: Text, taker: Origin, holder: Origin {
    if result.declares(name, taker, holder) {
      @declares(name, taker, holder) or other.declares(name, taker, holder)
    }
  }

  Reuses.of(@successions() + other.successions())
}

// Each reuse has to be from all the other fields of the record that have had its name.
//
// A taker that ends a succession counts as reusing the name from every member. That declares
// nothing extra, in any succession of the name, since each other member has had the name and so is
// in `from`. Nor does an earlier taker gain anything, since the new members go after it. So any
// succession would do, and the first is used so that equal ledgers stay equal. They also stay in
// order, since none is the start of another, and so they differ before the end of the first.
internal fn Reuses.declare(edit self, reuses: [Reuse]) {
  for Reuse { name, taker, from } in reuses {
    edit succession = @by_name.get_or_insert(name, [Succession { name, members: [] }])[0]
    listed = additions_of(succession.members)
    for origin in from {
      if not origin.is_among(listed) { succession.members.push(Member.of(origin, false)) }
    }

    succession.members.push(Member.of(taker, true))
  }
}

fn Member.of(origin: Origin, is_taker: Bool) -> Member {
  Member { addition: origin.first_addition(), is_taker }
}

// An addition of each field from which `taker` was declared to reuse the name.
internal fn Reuses.taken_from(self, name: Str, taker: Origin) -> Set<Addition> {
  claim @declares_all(name, taker, result)

  var additions = Set<Addition>()
  for succession in @by_name.get(name) else [] {
    invariant @declares_all(name, taker, additions)

    at = succession.members.find_last_where(
      member => member.is_taker and taker.has(member.addition)
    ) else continue

    additions.add_all(additions_of(succession.members[..at]))
  }

  additions
}

fn additions_of(members: [Member]) -> Set<Addition> {
  Set.of(members.map(member => member.addition))
}

// It was declared that `taker` reuses the name from `holder`.
internal spec fn Reuses.declares(self, name: Str, taker: Origin, holder: Origin) -> Bool {
  opaque
  @by_name.get(name) is some(listed)
    and any succession in listed { succession.passes(taker, holder) }
}

spec fn Succession.passes(self, taker: Origin, holder: Origin) -> Bool {
  any at, later in @members {
    later.is_taker
      and taker.has(later.addition)
      and any earlier in @members[..at] { holder.has(earlier.addition) }
  }
}

spec fn Reuses.has(self, succession: Succession) -> Bool {
  @by_name.get(succession.name) is some(listed) and listed.has(succession)
}

internal spec fn Reuses.declares_all(
  self,
  name: Str,
  taker: Origin,
  additions: Set<Addition>,
) -> Bool {
  every addition in additions {
    every holder: Origin {
      if holder.has(addition) { @declares(name, taker, holder) }
    }
  }
}
