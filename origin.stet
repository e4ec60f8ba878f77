// What makes a field the one that it is, whatever it's renamed to.

import json { Json }

// The occasion on which a revision added a field, by which every branch knows that field. A field
// has one addition, and gains those of any field that's declared the same as it.
internal data Addition { type_name: Text, source: Source }

Addition is Ordered

// An addition without its type, as an Origin and the saved file hold it. `repeat` is 0, except in a
// ledger that was saved when a revision could still add twins: fields with one label, name and
// type.
pub data Source { revision: Text, name: Text, repeat: Int }

pub Source is Json
Source is Ordered

// The field's type, and the addition that's first in its history. `others` has the additions of the
// fields that were declared the same as it, in order. Fields on two branches are the same if they
// have one type and share an addition.
pub data Origin {
  revision: Text,
  name: Text,
  type_name: Text,
  repeat: Int = 0,
  others: List<Source> = [],
}

internal fn Origin.first_addition(self) -> Addition {
  Addition { type_name: @type_name, source: @first_source() }
}

internal fn Origin.additions(self) -> List<Addition> {
  claim every addition in result { @has(addition) }
  claim every addition: Addition {
    if @has(addition) { result.has(addition) }
  }

  [@first_addition()] + @others.map(source => Addition { type_name: @type_name, source })
}

internal fn Origin.has(self, addition: Addition) -> Bool {
  addition.type_name == @type_name and @has_source(addition.source)
}

// Says whether it has any of these additions.
internal fn Origin.is_among(self, additions: Set<Addition>) -> Bool {
  claim if result {
    any addition in additions { @has(addition) }
  }

  @additions().any(addition => additions.has(addition))
}

// Says whether it has the type of a new field, and any addition with that one's label and name.
internal fn Origin.is_twin_of(self, added: Origin) -> Bool {
  claim if added.others.is_empty() and @is_shared_with(added) { result }

  @type_name == added.type_name
    and @sources().any(source => source.revision == added.revision and source.name == added.name)
}

// Says whether they're of the same field.
internal fn Origin.overlaps(self, other: Origin) -> Bool {
  claim result == @is_shared_with(other)

  self == other
    or (@type_name == other.type_name and @sources().any(source => other.has_source(source)))
}

// The origin of both fields as one, which is the same whichever is ours.
internal fn Origin.joined(self, other: Origin) -> Origin {
  claim if @type_name == other.type_name { result.is_union_of(self, other) }

  if self == other { return self }

  var sources = (@sources() + other.sources()).sorted_by(source => source.order())
  sources.dedup()
  prove every source: Source {
    sources.has(source) == (@has_source(source) or other.has_source(source))
  }

  Origin.of(@type_name, sources)
}

fn Origin.of(type_name: Str, sources: [Source]) -> Origin {
  claim result.type_name == type_name
  claim every source: Source { result.has_source(source) == sources.has(source) }

  Source { revision, name, repeat } = sources[0]
  Origin { revision, name, type_name, repeat, others: sources[1..] }
}

fn Origin.first_source(self) -> Source {
  Source { revision: @revision, name: @name, repeat: @repeat }
}

internal fn Origin.sources(self) -> List<Source> {
  claim every source in result { @has_source(source) }
  claim every source: Source {
    if @has_source(source) { result.has(source) }
  }

  claim result.size > 0

  [@first_source()] + @others
}

// This agrees with the order of the events that added them.
internal fn Source.order(self) -> (Str, Str, Int) { (@revision, @name, @repeat) }

fn Origin.has_source(self, source: Source) -> Bool {
  (source.revision == @revision and source.name == @name and source.repeat == @repeat)
    or @others.has(source)
}

// They have one type, and an addition in common.
internal spec fn Origin.is_shared_with(self, other: Origin) -> Bool {
  opaque

  claim if self == other { result }
  claim if @others.is_empty() and other.others.is_empty() and result { self == other }

  first = Source { revision: @revision, name: @name, repeat: @repeat }
  @type_name == other.type_name
    and (other.has_source(first) or any source in @others { other.has_source(source) })
}

// It has the other's type, and all of its additions.
internal spec fn Origin.includes(self, other: Origin) -> Bool {
  opaque

  claim if self == other { result }

  @type_name == other.type_name
    and every source: Source { not other.has_source(source) or @has_source(source) }
}

internal spec fn Origin.is_union_of(self, left: Origin, right: Origin) -> Bool {
  opaque
  @type_name == left.type_name and @type_name == right.type_name and every source: Source {
    @has_source(source) == (left.has_source(source) or right.has_source(source))
  }
}

internal spec fn Origin.is_listed_in(self, numbers: Map<Addition, Int>) -> Bool {
  every addition: Addition {
    if @has(addition) { numbers.has(addition) }
  }
}

internal proof fn union_includes(whole: Origin, left: Origin, right: Origin) {
  about whole.is_union_of(left, right)
  claim if whole.is_union_of(left, right) { whole.includes(left) and whole.includes(right) }
}

internal proof fn sharing_is_of_an_addition(left: Origin, right: Origin) {
  about left.is_shared_with(right)
  claim if left.is_shared_with(right) {
    any addition: Addition { left.has(addition) and right.has(addition) }
  }

  source = left.others.first_where(other => right.has_source(other)) else left.first_source()
  shared = Addition { type_name: left.type_name, source }
  if left.is_shared_with(right) { both_have(left, right, shared) }
}

proof fn both_have(left: Origin, right: Origin, shared: Addition) {
  require left.has(shared) and right.has(shared)
  claim any addition: Addition { left.has(addition) and right.has(addition) }
}

internal proof fn sharing_is_mutual(left: Origin, right: Origin) {
  about left.is_shared_with(right)
  claim left.is_shared_with(right) == right.is_shared_with(left)
}

internal proof fn union_shares(whole: Origin, left: Origin, right: Origin, other: Origin) {
  about whole.is_union_of(left, right), whole.is_shared_with(other)
  claim if whole.is_union_of(left, right) and whole.is_shared_with(other) {
    left.is_shared_with(other) or right.is_shared_with(other)
  }
}

internal proof fn whole_shares(whole: Origin, piece: Origin, other: Origin) {
  about whole.includes(piece), piece.is_shared_with(other)
  claim if whole.includes(piece) and piece.is_shared_with(other) { whole.is_shared_with(other) }
}

internal proof fn including_chains(whole: Origin, middle: Origin, piece: Origin) {
  about whole.includes(middle), middle.includes(piece)
  claim if whole.includes(middle) and middle.includes(piece) { whole.includes(piece) }
}
