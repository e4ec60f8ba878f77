// What makes a field the one that it is, whatever it's renamed to.

import json { Json }

// One addition of a field. `repeat` is 0, unless it's needed to tell the field from an earlier one
// that's alike in the rest.
pub data Source { revision: Text, name: Text, repeat: Int }

pub Source is Json

// The field's type, and the addition that's first in its history. `others` has the additions of the
// fields that were declared the same as it, in order. Fields on two branches are the same if they
// have one type and share an addition.
pub data Origin {
  revision: Text,
  name: Text,
  type_name: Text,
  repeat: Int = 0,
  others: List<Source> = [],
}

internal fn Origin.sources(self) -> List<Source> {
  [Source { revision: @revision, name: @name, repeat: @repeat }] + @others
}

// This agrees with the order of the events that added them.
internal fn Source.order(self) -> (Str, Str, Int) { (@revision, @name, @repeat) }

internal fn Origin.has(self, source: Source) -> Bool {
  (source.revision == @revision and source.name == @name and source.repeat == @repeat)
    or @others.has(source)
}

// Says whether they're of the same field.
internal fn Origin.overlaps(self, other: Origin) -> Bool {
  self == other or (@type_name == other.type_name and @sources().any(source => other.has(source)))
}

// The origin of both fields as one, which is the same whichever is ours.
internal fn Origin.joined(self, other: Origin) -> Origin {
  if self == other { return self }

  var sources = (@sources() + other.sources()).sorted_by(source => source.order())
  sources.dedup()
  Source { revision, name, repeat } = sources[0]
  Origin { revision, name, type_name: @type_name, repeat, others: sources[1..] }
}
