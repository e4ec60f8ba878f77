test "a history tells of each change, oldest first" {
  var history = History.new("v1", "fax")
  history.set_name("v2", "telefax")
  history.retire("v3")
  expect not history.is_live() and history.name() == "telefax"

  history.set_name("v4", "fax")
  expect history.is_live() and history.names() == ["fax", "telefax"]
  expect "{history}"
    == "added as fax in v1, renamed to telefax in v2, retired in v3, restored as fax in v4"
}

test "a revision that changes nothing isn't recorded" {
  var history = History.new("v1", "fax")
  history.set_name("v2", "fax")
  history.retire("v3")
  history.retire("v4")
  expect "{history}" == "added as fax in v1, retired in v3"
}

fn renamed(before: History, revision: Str, name: Str) -> History {
  var after = copy before
  after.set_name(revision, name)
  after
}

test "a branch that has seen all of the other's events has the last word" {
  base = renamed(History.new("v1", "a"), "v2", "b")
  later = renamed(renamed(base, "v2", "a"), "v2", "b")
  latest = renamed(later, "v2", "a")
  expect base.merged_with(later) == later
  expect latest.merged_with(later) == latest
}

test "two renames merge only if they end at the same name" {
  base = History.new("v1", "a")
  left = renamed(base, "left", "b")
  right = renamed(base, "right", "c")
  expect left.merged_with(right) is none

  agreed = renamed(right, "right", "b")
  expect left.merged_with(agreed) is some(merged)
    and merged.names() == ["a", "b", "c"]
    and merged.name() == "b"
}

test "a retirement wins over a rename on another branch, whichever sorts last" {
  var retired = History.new("v1", "a")
  retired.retire("m")
  other = renamed(History.new("v1", "a"), each("k", "z"), "b")
  merged = retired.merged_with(other) else panic("they should merge")
  expect not merged.is_live() and merged.names() == ["a", "b"]
  expect other.merged_with(retired) == merged
  expect merged.merged_with(other) == merged

  // A restore that comes after both is kept.
  restored = renamed(merged, "v3", "b")
  expect retired.merged_with(restored) == restored
}

fn retired_in(before: History, revision: Str) -> History {
  var after = copy before
  after.retire(revision)
  after
}

test "a merge says that it kept a field, and that's loaded only if a merge could have" {
  base = History.new("v1", "a")
  ours = renamed(retired_in(base, "l1"), "l2", "a")
  theirs = retired_in(renamed(base, "r1", "b"), "r2")
  merged = ours.merged_with(theirs) else panic("they should merge")
  expect "{merged}"
    == "added as a in v1, retired in l1, renamed to b in r1, restored as a in l2, retired in r2, "
      + "kept as a in a merge"

  expect History.of(merged.events) == merged

  kept = merged.latest()
  both = merged.events[..merged.events.size - 1]
  for events in [
    both + [Event { ..kept, name: "c" }],
    both + [Event { ..kept, revision: "l3" }],
    both.filter(event => event.action != :restored) + [kept],
    merged.events + [Event { ..kept, step: 4 }],
    retired_in(ours, "l3").events + [Event { ..kept, step: 4 }],
  ] {
    expect History.of(events) is none
  }
}

test "a merge says that it chose a name, and that's loaded only if a merge could have" {
  base = History.new("v1", "a")
  ours = renamed(base, "left", "b")
  theirs = renamed(base, "right", "c")
  expect ours.merged_by_choice(theirs, "a") is none
  merged = ours.merged_by_choice(theirs, "b") else panic("they should merge")
  expect History.of(merged.events) == merged

  chosen = merged.latest()
  both = merged.events[..merged.events.size - 1]
  for events in [
    both + [Event { ..chosen, name: "d" }],
    both + [Event { ..chosen, revision: "v2" }],
    ours.events + [chosen],
    retired_in(merged, "v2").events + [Event { ..chosen, step: 4 }],
  ] {
    expect History.of(events) is none
  }
}

fn any_event(step: Int, revision: Str) -> Event {
  Event { step, revision, action: each(Action.all), name: each("a", "b", "c") }
}

// The history with one more event, if a revision could have recorded that.
fn followed_by(before: History, event: Event) -> History? {
  var retired = copy before
  retired.retire(event.revision)
  [retired, renamed(before, event.revision, event.name)].first_where(
    after => after.events == before.events + [event]
  )
}

test "one branch's events are loaded just if revisions could have made them" {
  var made = some(History.new("v1", "a")), events = copy History.new("v1", "a").events
  for step in 1..=3 {
    event = any_event(step, "v2")
    events.push(event)
    made = if made is some(before) { followed_by(before, event) } else { none }
    expect History.of(events) == made
  }
}

test "two branches' events are loaded just if a merge could have left them" {
  base = History.new("v1", "a")
  left = any_event(1, "left")
  right = any_event(1, "right")
  var merged: History? = none
  if followed_by(base, left) is some(ours) and followed_by(base, right) is some(theirs) {
    merged = ours.merged_with(theirs)
  }

  events = base.events + [left, right]
  expect (History.of(events) is not none) == (merged?.events == events)
  if merged is some(whole) { expect History.of(whole.events) == whole }
}
