// Merges one record by its resolutions, both those that are given and those that are remembered.

part proofs/resolve, terms/resolve

import ./conflict { Conflict, MergeFailed, Side, shows_both }
import ./field { Field }
import ./merge {
  Choices, MergedRecord, accounts_for, all_inherit, are_united, has_distinct_origins, has_origin,
  is_contested, is_merge_of, is_real, is_settled_by_origin, merge_records, number_conflicts,
  shows_contests,
}
import ./numbering { Numbering }
import ./origin { Addition }
import ./pairing {
  Pair, have_paired_origins, is_alike, is_alone, is_known, is_matching, is_widened, known_pairs,
  lists_known, rivals_among, unite, uniting_keeps_fields_apart,
}
import ./record { Record }
import ./resolution { Objection, Resolution }

// Says what a resolution gives that isn't there.
internal fn missing_part(resolution: Resolution, ours: Record, theirs: read Record?) -> Objection? {
  match resolution {
    :same_field(_, our, their) => {
      if not ours.by_number.has(our) { return :no_such_field(:ours, our) }
      record = theirs else return :no_such_record(:theirs)
      if not record.by_number.has(their) { return :no_such_field(:theirs, their) }
    }
    :keep_name(_, some(our), _) => if not ours.by_number.has(our) {
      return :no_such_field(:ours, our)
    }
    :keep_name(_, none, _) => {}
  }

  none
}

// No resolution may have a missing part.
internal fn merge_resolved(
  ours: Record,
  theirs: Record,
  resolutions: [Resolution],
  numbering: Numbering,
) -> MergedRecord fails MergeFailed {
  proved require ours.knows_its_numbers() and ours.has_separate_additions()
  proved require theirs.knows_its_numbers() and theirs.has_separate_additions()
  claim if succeeds {
    result.record.has_separate_additions() and result.record.has_distinct_names()
  }

  claim if succeeds {
    loses_nothing(result, ours, theirs) and result.record.settles(ours, theirs)
  }

  claim if succeeds { joins_as_declared(result.record, ours, theirs, resolutions) }
  claim if succeeds { result.record.guards_names(ours, theirs) }
  claim if succeeds and theirs.holds_all_of(ours) { result.record.has_numbers_of(ours, theirs) }
  claim if succeeds {
    result.record.history.has_names_of(ours.history, theirs.history)
  }

  claim if succeeds and ours.is_numbered(numbering) and theirs.is_numbered(numbering) {
    result.record.is_numbered(numbering)
  }

  claim if succeeds {
    every number, _ in ours.by_number {
      not is_undeclared_contest(ours, theirs, resolutions, number)
    }
  }

  claim if fails MergeFailed(failure) {
    not failure.conflicts.is_empty()
      and shows_undeclared_contests(failure.conflicts, ours, theirs, resolutions)
  }

  // This path is only for speed. In most merges each field has one addition, so fields that are one
  // already have equal origins. The path below would pair them and copy both records, to no effect.
  if resolutions.is_empty() and not ours.has_united_fields() and not theirs.has_united_fields() {
    proof plain_records_stand(ours, theirs, resolutions)
    merged = merge_records(ours, theirs, Map(), numbering)
    proof merges_as_they_were(merged, ours, theirs, ours, theirs, resolutions)
    return merged
  }

  known = known_pairs(ours, theirs)
  tangled = rivals_among(known)
  (new_pairs, bad_pairs) = check_same_fields(ours, theirs, known, resolutions)
  pairs = known.filter(pair => not tangled.has(pair)) + new_pairs
  (choices, bad_choices) = check_choices(ours, theirs, pairs, resolutions)
  rejected = bad_pairs + bad_choices
  (left, right) = unite(ours, theirs, pairs)
  proof united_records_stand(left, right, ours, theirs, resolutions, pairs)
  proof contests_remain(left, right, ours, theirs, resolutions)

  // There's no telling which field is which, so other conflicts could mislead.
  if not tangled.is_empty() {
    contests = as_they_were(number_conflicts(ours.name(), left, right), ours, theirs)
    fail MergeFailed { conflicts: rejected + tangle_conflicts(ours, theirs, tangled) + contests }
  }

  merged = merge_records(left, right, choices, numbering) catch failure {
    fail MergeFailed { conflicts: rejected + as_they_were(failure.conflicts, ours, theirs) }
  }

  if not rejected.is_empty() { fail MergeFailed { conflicts: rejected } }
  proof merges_as_they_were(merged, left, right, ours, theirs, resolutions)
  merged
}

// Returns the pairs that the `same_field` resolutions add to those that are `known`, and a conflict
// for each one that can't stand.
fn check_same_fields(
  ours: Record,
  theirs: Record,
  known: [Pair],
  resolutions: [Resolution],
) -> (List<Pair>, List<Conflict>) {
  proved require ours.knows_its_numbers() and theirs.knows_its_numbers()
  claim every pair in result.0 {
    is_alike(ours, theirs, pair)
      and is_allowed(ours, theirs, resolutions, pair)
      and is_alone(pair, known)
      and is_alone(pair, result.0)
  }

  wanted = resolutions.filter_map(resolution => {
    if resolution is :same_field(_, our, their) {
      some(Pair { ours: our, theirs: their })
    } else {
      none
    }
  })

  all_pairs = known + wanted
  rivals = rivals_among(all_pairs)
  var pairs = List<Pair>(), conflicts = List<Conflict>()
  for resolution in resolutions {
    invariant every pair in pairs {
      is_alike(ours, theirs, pair) and is_allowed(ours, theirs, resolutions, pair)
    }

    invariant every pair in pairs { all_pairs.has(pair) and not rivals.has(pair) }

    :same_field(record, our_number, their_number) = resolution else continue
    pair = Pair { ours: our_number, theirs: their_number }
    if are_one(ours, theirs, pair) { continue }

    if mismatch(ours.by_number[pair.ours], theirs.by_number[pair.theirs]) is some(objection) {
      conflicts.push(:bad_resolution(resolution, objection))
    } else if rivals.get(pair) is some(rival) {
      (side, first, second) = fields_apart(ours, theirs, pair, rival)
      objection: Objection = if are_one(ours, theirs, rival) {
        :held_apart(side, first, second)
      } else {
        :contradicts_declaration(:same_field(record, rival.ours, rival.theirs), first, second)
      }

      conflicts.push(:bad_resolution(resolution, objection))
    } else {
      pairs.push(pair)
    }
  }

  (pairs, conflicts)
}

fn are_one(ours: Record, theirs: Record, pair: Pair) -> Bool {
  ours.by_number[pair.ours].origin.overlaps(theirs.by_number[pair.theirs].origin)
}

// Says why two fields can't be new_pairs the same.
fn mismatch(our: Field, their: Field) -> Objection? {
  if our.type_name() != their.type_name() { return :different_types(our, their) }
  if not our.history.shares_a_name(their.history) { return :no_name_in_common(our, their) }
  if our.is_published() and their.is_published() and our.number != their.number {
    return :different_numbers(our, their)
  }

  none
}

// Returns the choices that resolve a conflict, and a conflict for each that's needed but can't
// stand. The rest are ignored.
fn check_choices(
  ours: Record,
  theirs: Record,
  pairs: [Pair],
  resolutions: [Resolution],
) -> (Choices, List<Conflict>) {
  var by_number = Map<Int?, List<(Text, Resolution)>>()
  for resolution in resolutions {
    if resolution is :keep_name(_, number, name) {
      by_number.get_or_insert(number, []).push((name, resolution))
    }
  }

  partners = Map.of(pairs, pair => (pair.ours, pair.theirs))
  var choices = Choices(), conflicts = List<Conflict>()
  for number, given in by_number {
    (our, their) = disputed_names(ours, theirs, partners, number) else continue
    for (name, resolution) in given {
      if name != our and name != their {
        conflicts.push(:bad_resolution(resolution, :not_a_current_name(our, their)))
      } else if given.first_where(((other, _)) => other != name) is some((_, rival)) {
        conflicts.push(:bad_resolution(resolution, :contradicts_choice(rival)))
      } else {
        choices[number] = name
      }
    }
  }

  (choices, conflicts)
}

// Each branch's name for our field, or with no number for the record, if a merge can't decide.
fn disputed_names(
  ours: Record,
  theirs: Record,
  partners: Map<Int, Int>,
  number: Int?,
) -> (Text, Text)? {
  our_number = number else {
    if ours.history.merged_with(theirs.history) is not none { return none }
    return (ours.name(), theirs.name())
  }

  our = ours.by_number[our_number]
  their = theirs.by_number[try partners.get(our_number)]
  if our.history.merged_as_field(their.history) is not none { return none }
  (our.name(), their.name())
}

// The two fields of one side that a pair and its rival would join, in order of number.
fn fields_apart(ours: Record, theirs: Record, pair: Pair, rival: Pair) -> (Side, Field, Field) {
  if pair.ours == rival.ours {
    (first, second) = (min(pair.theirs, rival.theirs), max(pair.theirs, rival.theirs))
    (:theirs, theirs.by_number[first], theirs.by_number[second])
  } else {
    (first, second) = (min(pair.ours, rival.ours), max(pair.ours, rival.ours))
    (:ours, ours.by_number[first], ours.by_number[second])
  }
}

// Shows the fields that one ledger holds separately, and the other remembers as one.
fn tangle_conflicts(ours: Record, theirs: Record, tangled: Map<Pair, Pair>) -> List<Conflict> {
  claim tangled.is_empty() or not result.is_empty()

  var conflicts = List<Conflict>(), shown = Set<(Pair, Pair)>()
  for pair, rival in tangled {
    invariant shown.is_empty() or not conflicts.is_empty()

    if shown.has((rival, pair)) { continue }
    shown.add((pair, rival))
    (side, first, second) = fields_apart(ours, theirs, pair, rival)
    joined = if side == :ours { theirs.by_number[pair.theirs] } else { ours.by_number[pair.ours] }
    conflicts.push(:held_apart(ours.name(), side, first, second, joined))
  }

  conflicts
}

// Gives the conflicts each branch's own fields, in place of those that `unite` made.
fn as_they_were(conflicts: [Conflict], ours: Record, theirs: Record) -> List<Conflict> {
  claim result.size == conflicts.size
  claim every conflict in conflicts {
    if conflict is :number_published_twice(_, one, other)
        and ours.by_number.get(one.number) is some(our)
        and theirs.by_number.get(other.number) is some(their) {
      shows_both(result, our, their)
    }
  }

  conflicts.map(conflict => match conflict {
    :number_published_twice(record, our, their) =>
      :number_published_twice(record, ours.by_number[our.number], theirs.by_number[their.number])
    :field_published_twice(record, our, their) =>
      :field_published_twice(record, ours.by_number[our.number], theirs.by_number[their.number])
    :field_renamed_twice(record, our, their) =>
      :field_renamed_twice(record, ours.by_number[our.number], theirs.by_number[their.number])
    else => conflict
  })
}
