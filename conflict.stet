// What a merge tells its caller: the fields that had to move, or why it failed.

import ./field { Field }
import ./history { History }
import ./resolution { Objection, Resolution }

// `ours` is the ledger that's merged into.
pub type Side = ours | theirs

internal fn Side.ledger(self) -> Str {
  if self == :ours { "our ledger" } else { "their ledger" }
}

// An unpublished field that had the number `from` on one side. `field` is as the merge left it,
// with its new number.
pub data Renumbering { record: Text, side: Side, from: Int, field: Field }

pub Renumbering is Shown {
  fn text(self) -> Text {
    "{@record}.{@field.name()} ({@side}) moves from {@from} to {@field.number}"
  }
}

pub type Conflict =
  | number_published_twice(record: Text, ours: Field, theirs: Field)
  | field_published_twice(record: Text, ours: Field, theirs: Field)
  | field_renamed_twice(record: Text, ours: Field, theirs: Field)
  | name_taken(record: Text, taker: Field, holder: Field)
  | out_of_numbers(record: Text, field: Field)
  | record_renamed_twice(ours: History, theirs: History)
  | record_name_taken(name: Text, ours: History, theirs: History)
  | different_numberings
  | bad_resolution(resolution: Resolution, objection: Objection)
  // `side` holds `first` and `second` separately, and the other ledger holds both as `joined`.
  | held_apart(record: Text, side: Side, first: Field, second: Field, joined: Field)

pub Conflict is Shown {
  fn text(self) -> Text {
    match self {
      :number_published_twice(record, ours, theirs) =>
        both("{record}: two published fields claim the number {ours.number}", ours, theirs)
      :field_published_twice(record, ours, theirs) =>
        both("{record}: one field was published under two numbers", ours, theirs)
      :field_renamed_twice(record, ours, theirs) =>
        both("{record}: each branch gave a field a different name", ours, theirs)
      :name_taken(record, taker, holder) =>
        "{record}: two fields claim the name {taker.name()}\n  {taker}\n  {holder}"
      :out_of_numbers(record, field) => "{record}: there's no number left for {field}"
      :record_renamed_twice(ours, theirs) =>
        both("each branch gave a record a different name", ours, theirs)
      :record_name_taken(name, ours, theirs) =>
        both("two records have had the name {name}", ours, theirs)
      :different_numberings => "the ledgers allow different numbers"
      :bad_resolution(resolution, objection) => "can't {resolution}: {objection}"
      :held_apart(record, side, first, second, joined) =>
        "{record}: {side.ledger()} holds two fields separately that were declared the same\n"
          + "  apart: {first}\n  apart: {second}\n  one:   {joined}"
    }
  }
}

internal fn both<T: Shown>(heading: Str, ours: T, theirs: T) -> Text {
  "{heading}\n  ours:   {ours}\n  theirs: {theirs}"
}

// One of the conflicts says that these two claim one number, and holds each with its history.
internal spec fn shows_both(conflicts: [Conflict], our: Field, their: Field) -> Bool {
  any conflict in conflicts {
    conflict is :number_published_twice(_, ours, theirs) and ours == our and theirs == their
  }
}

pub data MergeFailed { conflicts: List<Conflict> }

pub MergeFailed is Shown {
  fn text(self) -> Text { @conflicts.map(conflict => "{conflict}").join("\n") }
}
