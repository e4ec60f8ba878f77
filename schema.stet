// What a caller says about a new version of its schema, and why the ledger may refuse it.

import ./field { Field }

// `type_name` is any text that says what the field holds, and it can never change. Leave `number`
// out to have the ledger choose it, or keep it. A different one moves a live, unpublished field.
pub data FieldSpec { name: Text, type_name: Text, number: Int? = none }

// The live field `from` is now called `to`.
pub data Rename { from: Text, to: Text }

// The retired field with this number comes back as `name`, and means what it did before.
pub data Restore { number: Int, name: Text }

// A record type with all of its fields. The rest declares what this one revision does, so leave it
// out of the next. A revision's renames all happen at once, so two fields can swap names.
pub data RecordSpec {
  name: Text,
  fields: List<FieldSpec>,
  renames: List<Rename> = [],
  restores: List<Restore> = [],

  // Names that may pass to a different field. If a live field's name is here and the schema gives
  // it another type, the field is retired and a new one takes the name.
  reused_names: List<Text> = [],

  // The record's name until now, if this revision renames the record itself.
  renamed_from: Text? = none,
}

// A case that holds a Field has the one that's in the way, with its history.
pub type Reason =
  | record_listed_twice
  | record_name_taken(holder: Text)
  | no_record_to_rename(from: Text)
  | field_listed_twice(name: Text)
  | number_taken(name: Text, holder: Field)
  | number_not_allowed(name: Text, number: Int)
  | number_changed(wanted: Int, field: Field)
  | out_of_numbers(name: Text)
  | name_taken(name: Text, holder: Field)
  | already_added(name: Text, twin: Field)
  | type_changed(wanted: Text, field: Field)
  | nothing_to_rename(from: Text)
  | already_renamed(from: Text, holder: Field)
  | nothing_to_restore(number: Int)
  | not_in_schema(name: Text)
  | declared_twice(name: Text)

pub Reason is Shown {
  fn text(self) -> Text {
    match self {
      :record_listed_twice => "the schema lists this record twice"
      :record_name_taken(holder) => "the name is reserved by the record that's now called {holder}"
      :no_record_to_rename(from) => "there's no record {from} to rename"
      :field_listed_twice(name) => "the schema lists {name} twice"
      :number_taken(name, holder) => "{name} can't have the number of {holder}"
      :number_not_allowed(name, number) =>
        "{name} can't be {number}, which the format doesn't allow"
      // Only a rename stops such a field from moving.
      :number_changed(wanted, field) if field.is_live() and not field.is_published() =>
        "a renamed field keeps its number, so the number can't change to {wanted} for {field}"
      :number_changed(wanted, field) => "the number can't change to {wanted} for {field}"
      :out_of_numbers(name) => "there's no number left for {name}"
      :name_taken(name, holder) => "the name {name} is reserved by {holder}"
      :already_added(name, twin) =>
        "{name} was already added under this label with this type, so use another label: {twin}"
      :type_changed(wanted, field) => "the type can't change to {wanted} for {field}"
      :nothing_to_rename(from) => "there's no live field {from} to rename"
      :already_renamed(from, holder) =>
        "renaming {from} to {holder.name()} may have been done already, "
          + "so give {holder.name()} its number to do it again: {holder}"
      :nothing_to_restore(number) => "there's no retired field {number} to restore"
      :not_in_schema(name) => "a declaration needs the field {name}, which the schema doesn't list"
      :declared_twice(name) => "two declarations are about {name}"
    }
  }
}

pub data Problem { record: Text, reason: Reason }

// A revision was refused. Its text has a line for each problem.
pub data Refused { problems: List<Problem> }

pub Refused is Shown {
  fn text(self) -> Text {
    @problems.map(problem => "{problem.record}: {problem.reason}").join("\n")
  }
}
