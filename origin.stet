// What makes a field the one that it is, whatever it's renamed to.

import json { Json }

// One addition of a field. `repeat` is 0, unless it's needed to tell the field from an earlier one
// that's alike in the rest.
pub data Source { revision: Text, name: Text, repeat: Int }

pub Source is Json

// The field's type, and the addition that's first in its history. `others` has the additions of the
// fields that were declared the same as it, in order. Fields on two branches are the same if they
// have one type and share an addition.
pub data Origin {
  revision: Text,
  name: Text,
  type_name: Text,
  repeat: Int = 0,
  others: List<Source> = [],
}

internal fn Origin.sources(self) -> List<Source> {
  [Source { revision: @revision, name: @name, repeat: @repeat }] + @others
}

// This agrees with the order of the events that added them.
internal fn Source.order(self) -> (Str, Str, Int) { (@revision, @name, @repeat) }
