// Merges all of two branches' records, one at a time.

part proofs/merge_each

import ./conflict { Conflict, Renumbering }
import ./merge { accounts_for, is_real }
import ./numbering { Numbering }
import ./record { Record, is_restored_unseen }
import ./resolution { Resolution }
import ./resolve { joins_as_declared, merge_resolved, shows_undeclared_contests }

// If there are any conflicts, the rest has to be thrown away.
internal data Merged {
  by_key: Map<Text, Record>,
  renumberings: List<Renumbering>,
  conflicts: List<Conflict>,
}

internal fn merge_each(
  ours: Map<Text, Record>,
  theirs: Map<Text, Record>,
  resolutions: Map<Text, List<Resolution>>,
  numbering: Numbering,
) -> Merged {
  proved require every _, record in ours {
    record.knows_its_numbers() and record.has_separate_additions()
  }

  proved require every _, record in theirs {
    record.knows_its_numbers() and record.has_separate_additions()
  }

  claim every _, record in result.by_key { record.has_separate_additions() }
  claim if have_distinct_names(ours) and have_distinct_names(theirs) {
    have_distinct_names(result.by_key)
  }

  claim every key, was in ours {
    result.by_key.get(key) is some(record) and record.keeps_published(was)
  }

  claim if result.conflicts.is_empty() {
    every key, was in theirs {
      result.by_key.get(key) is some(record) and record.keeps_published(was)
    }
  }

  claim every key, record in result.by_key {
    every event in record.history.events {
      (ours.get(key) is some(our) and our.history.has_had(event.name))
        or (theirs.get(key) is some(their) and their.history.has_had(event.name))
    }
  }

  claim every key, was in ours {
    result.by_key.get(key) is some(record) and accounts_for(record, result.renumberings, :ours, was)
  }

  claim if result.conflicts.is_empty() {
    every key, was in theirs {
      result.by_key.get(key) is some(record)
        and accounts_for(record, result.renumberings, :theirs, was)
    }
  }

  claim if result.conflicts.is_empty() { are_settled(result.by_key, ours, theirs) }
  claim if result.conflicts.is_empty() {
    every key, record in result.by_key {
      if ours.get(key) is some(our) and theirs.get(key) is some(their) {
        joins_as_declared(record, our, their, resolutions.get(key) else [])
          and record.guards_names(our, their)
          and (not their.holds_all_of(our) or record.has_numbers_of(our, their))
      }
    }
  }

  claim every move in result.renumberings {
    any key, record in result.by_key { is_made(move, key, record, ours, theirs) }
  }

  claim every key, our in ours {
    if theirs.get(key) is some(their) {
      shows_undeclared_contests(result.conflicts, our, their, resolutions.get(key) else [])
    }
  }

  claim if are_numbered(ours, numbering) and are_numbered(theirs, numbering) {
    are_numbered(result.by_key, numbering)
  }

  var by_key = copy ours, conflicts = List<Conflict>(), renumberings = List<Renumbering>()
  their_keys = theirs.keys().sorted()
  for at, key in their_keys {
    invariant every done in their_keys[..at] {
      if conflicts.is_empty() and theirs.get(done) is some(was) {
        by_key.get(done) is some(record) and record.keeps_published(was)
      }
    }

    invariant every done in their_keys[..at] {
      if ours.get(done) is some(our) and theirs.get(done) is some(their) {
        shows_undeclared_contests(conflicts, our, their, resolutions.get(done) else [])
      }
    }

    invariant every its_key, was in ours {
      by_key.get(its_key) is some(record) and accounts_for(record, renumberings, :ours, was)
    }

    invariant every done in their_keys[..at] {
      if conflicts.is_empty() and theirs.get(done) is some(was) {
        by_key.get(done) is some(record) and accounts_for(record, renumberings, :theirs, was)
      }
    }

    invariant every its_key, record in by_key {
      if conflicts.is_empty() {
        if their_keys[..at].has(its_key) {
          is_settled_record(record, ours.get(its_key), theirs.get(its_key))
        } else {
          identical(ours.get(its_key), some(record))
        }
      }
    }

    invariant every done in their_keys[..at] {
      if conflicts.is_empty() and ours.get(done) is some(our) and theirs.get(done) is some(their) {
        by_key.get(done) is some(record)
          and joins_as_declared(record, our, their, resolutions.get(done) else [])
          and record.guards_names(our, their)
          and (not their.holds_all_of(our) or record.has_numbers_of(our, their))
      }
    }

    invariant every move in renumberings {
      any done in their_keys[..at] {
        by_key.get(done) is some(record) and is_made(move, done, record, ours, theirs)
      }
    }

    their = theirs[key]
    our = ours.get(key) else {
      by_key[key] = their
      continue
    }

    merged = merge_resolved(our, their, resolutions.get(key) else [], numbering) catch failure {
      conflicts.extend(failure.conflicts)
      continue
    }

    by_key[key] = merged.record
    renumberings.extend(merged.renumberings)
  }

  Merged { by_key, renumberings, conflicts }
}

// Each record settles the fields of both branches, or is as the only branch that has it left it.
internal spec fn are_settled(
  merged: Map<Text, Record>,
  ours: Map<Text, Record>,
  theirs: Map<Text, Record>,
) -> Bool {
  every key, record in merged { is_settled_record(record, ours.get(key), theirs.get(key)) }
}

spec fn is_settled_record(record: Record, ours: Record?, theirs: Record?) -> Bool {
  match (ours, theirs) {
    (some(our), some(their)) => record.settles(our, their)
    (some(only), none) | (none, some(only)) => identical(record, only)
    (none, none) => false
  }
}
