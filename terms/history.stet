// The terms in which claims about a history are stated.

part of history

internal spec fn is_indexed(index: Map<Text, List<Int>>, history: History, id: Int) -> Bool {
  every event in history.events { index.get(event.name) is some(found) and found.has(id) }
}

internal spec fn History.remembers(self, before: History) -> Bool {
  every event in before.events { @events.has(event) }
}

// Each name that it has had is one that `ours` or `theirs` has had.
internal spec fn History.has_names_of(self, ours: History, theirs: History) -> Bool {
  every event in @events { ours.has_had(event.name) or theirs.has_had(event.name) }
}

// It holds a restore that `other` doesn't.
spec fn History.has_restore_beyond(self, other: History) -> Bool {
  any event in @events { event.action == :restored and not other.events.has(event) }
}

// It holds all of the other's renames, restores and choices, and at least one more.
spec fn History.has_named_beyond(self, other: History) -> Bool {
  (every event in other.events {
    event.action is not :renamed | :restored | :chosen or @events.has(event)
  })
    and any event in @events {
      event.action is :renamed | :restored | :chosen and not other.events.has(event)
    }
}

// A field is live on both branches, and neither's name wins.
internal spec fn History.is_disputed_by(self, other: History) -> Bool {
  @is_live()
    and other.is_live()
    and not @has_named_beyond(other)
    and not other.has_named_beyond(self)
}

// A field is live, and named, as a merge of these two should decide, and the merge added no
// restore.
internal spec fn History.settles(self, ours: History, theirs: History) -> Bool {
  opaque
  @has_restores_of(ours, theirs)
    and if ours.is_live() and theirs.is_live() {
      @is_live()
        and (@name() == ours.name() or @name() == theirs.name())
        and (@name() == ours.name() or not ours.has_named_beyond(theirs))
        and (@name() == theirs.name() or not theirs.has_named_beyond(ours))
    } else if ours.is_live() and ours.has_restore_beyond(theirs) {
      @is_live() and @name() == ours.name()
    } else if theirs.is_live() and theirs.has_restore_beyond(ours) {
      @is_live() and @name() == theirs.name()
    } else {
      not @is_live()
    }
}

// Each of its restores is one that `ours` or `theirs` holds.
spec fn History.has_restores_of(self, ours: History, theirs: History) -> Bool {
  every event in @events {
    event.action != :restored or ours.events.has(event) or theirs.events.has(event)
  }
}
