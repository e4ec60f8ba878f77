// Every number and name that one record type has used.

part terms/record

import ./field { Field }
import ./history { History, index_names, is_indexed }
import ./numbering { Numbering }
import ./origin { Addition, Origin }
import ./succession { Reuses }

pub type Record {
  internal history: History,
  internal by_number: Map<Int, Field>,
  internal reuses: Reuses,
}

pub Record is Equal

internal fn Record.new(revision: Str, name: Str) -> Record {
  Record { history: History.new(revision, name), by_number: Map(), reuses: Reuses.new() }
}

pub fn Record.name(self) -> Str { @history.name() }

// The first name that it had, which is how the ledger knows it on every branch.
internal fn Record.key(self) -> Str { @history.events[0].name }

// Every field that the record has had, live or retired, in order of number.
pub fn Record.fields(self) -> List<Field> {
  claim is_permutation(result, @by_number.values())

  @by_number.values().sorted_by(field => field.number)
}

// The number of each live field, by its name.
pub fn Record.live_numbers(self) -> Map<Text, Int> {
  claim every name, number in result {
    @by_number.get(number) is some(field) and field.is_live_as(name)
  }

  claim every _, field in @by_number {
    if field.is_live() { result.has(field.name()) }
  }

  var numbers = Map<Text, Int>()
  ordered = @numbers()
  for at, number in ordered {
    invariant every done in ordered[..at] {
      if @by_number.get(done) is some(field) and field.is_live() { numbers.has(field.name()) }
    }

    field = @by_number[number]
    if field.is_live() { numbers[field.name()] = number }
  }

  numbers
}

internal fn Record.numbers(self) -> List<Int> {
  claim every number, _ in @by_number { result.has(number) }
  claim every later in 0..result.size {
    every earlier in 0..later { result[earlier] != result[later] }
  }

  @by_number.keys().sorted()
}

internal fn Record.by_origin(self) -> Map<Origin, Field> {
  claim @has_fields(result)
  claim every _, field in @by_number { result.has(field.origin) }

  var fields = Map<Origin, Field>()
  for number in @numbers() { fields[@by_number[number].origin] = @by_number[number] }
  fields
}

internal fn Record.numbers_by_origin(self) -> Map<Origin, Int> {
  claim @is_indexed_by(result)

  var numbers = Map<Origin, Int>()
  for number, field in @by_number { numbers[field.origin] = number }
  numbers
}

// The number of the field that has each addition.
internal fn Record.numbers_by_addition(self) -> Map<Addition, Int> {
  claim @has_additions_at(result)
  claim every _, field in @by_number { field.origin.is_listed_in(result) }

  var numbers = Map<Addition, Int>()
  for number, field in @by_number {
    invariant every done, was in @by_number { _rest.has(done) or was.origin.is_listed_in(numbers) }

    additions = field.origin.additions()
    spec before = numbers
    for at, addition in additions {
      invariant every key, _ in before { numbers.has(key) }
      invariant every done in additions[..at] { numbers.has(done) }

      numbers[addition] = number
    }
  }

  numbers
}

// For each name that has ever been used, the numbers of the fields that have had it.
internal fn Record.numbers_by_name(self) -> Map<Text, List<Int>> {
  claim every number, field in @by_number { is_indexed(result, field.history, number) }

  var index = Map<Text, List<Int>>()
  ordered = @numbers()
  for at, number in ordered {
    invariant every done in ordered[..at] {
      if @by_number.get(done) is some(field) { is_indexed(index, field.history, done) }
    }

    index_names(edit index, @by_number[number].history, number)
  }

  index
}

// Says whether any of its fields was declared the same as another.
internal fn Record.has_united_fields(self) -> Bool {
  claim result or every _, field in @by_number { field.origin.others.is_empty() }

  @by_number.any((_, field) => not field.origin.others.is_empty())
}

internal fn Record.highest_number(self) -> Int? { @by_number.keys().max() }

// A field that was retired before any release had it stays unpublished, since no data has its
// number.
internal fn Record.publish(edit self, release: Str) {
  claim @keeps_all(old self)
  claim every _, field in @by_number {
    if field.is_live() { field.is_published() }
  }

  claim if (old self).has_separate_additions() { @has_separate_additions() }
  claim @history == old @history
  claim @is_release_of(old self, release)

  for _, edit field in @by_number {
    if field.is_live() and not field.is_published() { field.published_in = release }
  }
}

internal fn Record.retire_all(edit self, revision: Str) {
  claim @keeps_all(old self)
  claim every _, field in @by_number { not field.is_live() }
  claim if (old self).has_separate_additions() { @has_separate_additions() }

  for _, edit field in @by_number { field.history.retire(revision) }
}
