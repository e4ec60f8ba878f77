// What a caller tells a merge about its conflicts, and why the merge may reject that.

import ./conflict { Side, both }
import ./field { Field }

// `record` is any name that the record has had in our ledger.
pub type Resolution =
  // The fields with these numbers, live or retired, are one. This can't be taken back.
  | same_field(record: Text, ours: Int, theirs: Int)
  // If the branches' names for our field conflict, keep this one. With no number, it's the
  // record's.
  | keep_name(record: Text, number: Int?, name: Text)

pub Resolution is Shown {
  fn text(self) -> Text {
    match self {
      :same_field(record, ours, theirs) =>
        "make our {ours} and their {theirs} one field of {record}"
      :keep_name(record, some(number), name) => "keep the name {name} for our {number} of {record}"
      :keep_name(record, none, name) => "keep the name {name} for {record}"
    }
  }
}

internal fn Resolution.record(self) -> Str {
  match self {
    :same_field(record, _, _) | :keep_name(record, _, _) => record
  }
}

// A merge sorts its resolutions, so that their order can't matter.
internal fn Resolution.order(self) -> (Str, Int, Int, Int, Str) {
  match self {
    :same_field(record, ours, theirs) => (record, 0, ours, theirs, "")
    :keep_name(record, none, name) => (record, 1, 0, 0, name)
    :keep_name(record, some(number), name) => (record, 2, number, 0, name)
  }
}

// Where a case has `first` and `second`, they're two fields of one ledger that would become one.
pub type Objection =
  | no_such_record(side: Side)
  | no_such_field(side: Side, number: Int)
  | different_types(ours: Field, theirs: Field)
  | no_name_in_common(ours: Field, theirs: Field)
  | different_numbers(ours: Field, theirs: Field)
  | held_apart(side: Side, first: Field, second: Field)
  | contradicts_declaration(other: Resolution, first: Field, second: Field)
  | not_a_current_name(ours: Text, theirs: Text)
  | contradicts_choice(other: Resolution)

pub Objection is Shown {
  fn text(self) -> Text {
    match self {
      :no_such_record(side) => "{side.ledger()} has no such record"
      :no_such_field(side, number) => "{side.ledger()} has no field {number}"
      :different_types(ours, theirs) => both("their types differ", ours, theirs)
      :no_name_in_common(ours, theirs) => both("they have had no name in common", ours, theirs)
      :different_numbers(ours, theirs) =>
        both("they were published under different numbers", ours, theirs)
      :held_apart(side, first, second) =>
        "it would join two fields that {side.ledger()} holds separately\n  {first}\n  {second}"
      :contradicts_declaration(other, first, second) =>
        "it contradicts the request to {other}, as these would become one\n  {first}\n  {second}"
      :not_a_current_name(ours, theirs) => "it's called {ours} in ours and {theirs} in theirs"
      :contradicts_choice(other) => "it contradicts the request to {other}"
    }
  }
}
