// What has happened to a field or a record type: the names that it has had, and when it was
// retired.

part terms/history

import json { Json }

// A merge records `kept` for a field that stays live, if the other branch's retirement or its name
// for the field would otherwise be among the last events. It records `chosen` if it's told which
// name to keep. Only a revision records `restored`.
pub type Action = added | renamed | retired | restored | kept | chosen

// `name` is the name after the event. `step` is one more than that of the event before, which tells
// two events apart even if the same rename is made twice under one revision label.
pub data Event { step: Int, revision: Text, action: Action, name: Text }

pub Event is Json

pub Event is Shown {
  fn text(self) -> Text {
    match @action {
      :added => "added as {@name} in {@revision}"
      :renamed => "renamed to {@name} in {@revision}"
      :retired => "retired in {@revision}"
      :restored => "restored as {@name} in {@revision}"
      :kept => "kept as {@name} in {@revision}"
      :chosen => "chosen as {@name} in {@revision}"
    }
  }
}

// The label on the events that a merge records. A revision may have it too.
const merge_label = "a merge"

// The oldest event comes first, and the last one says how things stand now.
pub type History { pub readonly events: List<Event> } where events.size > 0

pub History is Equal

pub History is Shown {
  fn text(self) -> Text { @events.map(event => "{event}").join(", ") }
}

internal fn History.new(revision: Str, name: Str) -> History {
  History { events: [Event { step: 0, revision, action: :added, name }] }
}

// Returns none unless the events begin with an `added` one and are in order, and each could have
// come after one of the step before.
internal fn History.of(events: [Event]) -> History? {
  if events.is_empty() { return none }
  for at in 1..events.size {
    if events[at - 1].order() >= events[at].order() { return none }
  }

  steps = events.chunks_by(event => event.step)
  for step, run in steps {
    is_possible = run.all(event => {
      event.step == step
        and if step == 0 {
          event.action == :added
        } else {
          steps[step - 1].any(before => event.can_follow(before))
            and (event.action != :kept or event.can_keep(steps[..step]))
            and (event.action != :chosen or event.can_choose(steps[..step]))
        }
    })

    if not is_possible { return none }
  }

  // Where branches disagree, a merge fails, or retires or keeps the field. It never lets the order
  // decide.
  history = History { events }
  if history.is_agreed(history.name()) or not history.is_live() { history } else { none }
}

fn Event.can_follow(self, before: Event) -> Bool {
  was_live = before.action != :retired
  match @action {
    :added => false
    :renamed => was_live and @name != before.name
    :retired => was_live and @name == before.name
    :restored => not was_live
    :kept => not was_live or (before.action == :kept and @name != before.name)
    :chosen => was_live
  }
}

// A merge only keeps a field that one branch restored while another did something else, and under a
// name that it had.
fn Event.can_keep(self, steps: [[Event]]) -> Bool {
  @revision == merge_label
    and steps.any(run => run.size > 1 and run.any(event => event.action == :restored))
    and steps.any(run => run.any(event => event.name == @name))
}

// A merge only chooses between two names that it has had, after the branches did different things.
fn Event.can_choose(self, steps: [[Event]]) -> Bool {
  @revision == merge_label
    and steps.any(run => run.size > 1)
    and steps.any(run => run.any(event => event.name == @name))
    and steps.any(run => run.any(event => event.name != @name))
}

// Says whether somebody gave it a name that way, after it was added.
fn Event.is_naming(self) -> Bool { @action is :renamed | :restored | :chosen }

// Says whether every event of the last step leaves it live under this name.
fn History.is_agreed(self, name: Str) -> Bool {
  @events.all(event => {
    event.step != @latest().step or (event.action != :retired and event.name == name)
  })
}

pub fn History.latest(self) -> read Event { @events[@events.size - 1] }

// The current name, or the last one if it's retired.
pub fn History.name(self) -> Str { @latest().name }

pub fn History.is_live(self) -> Bool { @latest().action != :retired }

// There's one for each branch that added it.
internal fn History.added_events(self) -> List<Event> {
  @events.filter(event => event.action == :added)
}

// Every name that it has had, each listed once, oldest first.
pub fn History.names(self) -> List<Text> {
  claim every event in @events { result.has(event.name) }
  claim every name in result { @has_had(name) }

  Set.of(@events.map(event => event.name)).keys()
}

pub fn History.has_had(self, name: Str) -> Bool { @events.any(event => event.name == name) }

internal fn History.shares_a_name(self, other: History) -> Bool {
  claim if result {
    any event in @events { other.has_had(event.name) }
  }

  names = Set.of(other.names())
  @events.any(event => names.has(event.name))
}

// Lists a field's number or position under every name in its history.
internal fn index_names(edit index: Map<Text, List<Int>>, history: History, id: Int) {
  claim is_indexed(index, history, id)
  claim every name, before in old index {
    index.get(name) is some(after) and every earlier in before { after.has(earlier) }
  }

  names = history.names()
  for at, name in names {
    invariant every done in names[..at] { index.get(done) is some(found) and found.has(id) }

    index.get_or_insert(name, []).push(id)
  }
}

// Makes it live under this name. If it already is, nothing is recorded.
internal fn History.set_name(edit self, revision: Str, name: Str) {
  claim @is_live() and @name() == name
  claim @remembers(old self)
  claim every event in @events { event.name == name or (old @events).has(event) }

  if not @is_live() {
    @add_event(revision, :restored, name)
  } else if @name() != name {
    @add_event(revision, :renamed, name)
  }
}

internal fn History.retire(edit self, revision: Str) {
  claim not @is_live()
  claim @remembers(old self)

  if @is_live() { @add_event(revision, :retired, @name()) }
}

fn History.add_event(edit self, revision: Str, action: Action, take name: Text) {
  @events.push(Event { step: @latest().step + 1, revision, action, name })
}

// Joins what two branches know. A retirement wins, unless the live branch holds a restore that the
// other doesn't. If they're live under different names, one that has seen all of the other's events
// has the last word, and otherwise this returns none.
internal fn History.merged_with(self, other: History) -> History? {
  claim if result is some(merged) {
    merged.remembers(self) and merged.remembers(other) and merged.has_names_of(self, other)
  }

  claim if result is some(merged) { merged.settles(self, other) }
  claim if result is none { @is_live() and other.is_live() and @name() != other.name() }

  if self == other { return self }

  var merged = @union(other)
  if @is_live() and other.is_live() and @name() != other.name() {
    return if merged == self or merged == other { merged } else { none }
  }

  if @outlasts(other) {
    merged.keep(@name())
  } else if other.outlasts(self) {
    merged.keep(other.name())
  } else {
    merged.retire(merge_label)
  }

  merged
}

// As `merged_with`, but a name also wins if its branch holds all of the other's renames, restores
// and choices, and at least one more. That isn't so for a record.
internal fn History.merged_as_field(self, other: History) -> History? {
  claim if result is some(merged) { merged.remembers(self) and merged.remembers(other) }
  claim if result is some(merged) { merged.settles(self, other) }
  claim if result is none { @is_disputed_by(other) }

  if @merged_with(other) is some(merged) { return merged }

  is_ours = @holds_namings_of(other)
  if is_ours == other.holds_namings_of(self) { return none }

  var merged = @union(other)
  merged.keep(if is_ours { @name() } else { other.name() })
  merged
}

// Resolves a conflict over its name, if there's a choice and that's one of the two names.
internal fn History.merged_by_choice(self, other: History, choice: Str?) -> History? {
  claim if result is some(merged) {
    merged.remembers(self) and merged.remembers(other) and merged.has_names_of(self, other)
  }

  claim if result is some(merged) { choice == merged.name() }
  claim if result is some(merged) and @is_disputed_by(other) { merged.settles(self, other) }

  name = try choice
  if name != @name() and name != other.name() { return none }

  var merged = @union(other)
  merged.add_event(merge_label, :chosen, name)
  merged
}

// The events of both, in order. The last ones may disagree.
fn History.union(self, other: History) -> History {
  claim result.remembers(self) and result.remembers(other)
  claim every event in result.events { @events.has(event) or other.events.has(event) }

  var events = (@events + other.events).sorted_by(event => event.order())
  events.dedup()
  History { events }
}

fn History.holds_namings_of(self, other: History) -> Bool {
  claim result == every event in other.events {
    event.action is not :renamed | :restored | :chosen or @events.has(event)
  }

  held = Set.of(@events)
  other.events.all(event => not event.is_naming() or held.has(event))
}

// Says whether it's live, and stays so when it's merged with `other`.
fn History.outlasts(self, other: History) -> Bool {
  claim result == (@is_live() and (other.is_live() or @has_restore_beyond(other)))

  @is_live() and (other.is_live() or not other.restores().has_all(@restores()))
}

fn History.restores(self) -> Set<Event> {
  claim every event in @events { event.action != :restored or result.has(event) }
  claim every event in result { event.action == :restored and @events.has(event) }

  Set.of(@events.filter(event => event.action == :restored))
}

// Leaves it live under this name, without adding a restore that a later merge would count.
fn History.keep(edit self, name: Str) {
  claim @is_live() and @name() == name
  claim @remembers(old self)
  claim every event in @events {
    (old @events).has(event) or (event.action == :kept and event.name == name)
  }

  if not @is_agreed(name) { @add_event(merge_label, :kept, name) }
}

// Events from two branches go in the same order, whichever is merged into the other.
fn Event.order(self) -> (Int, Str, Str, Str) { (@step, @revision, @action.name, @name) }
