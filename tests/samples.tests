// Ledgers and saved files that several files of tests start from.

import fieldledger { Ledger, RecordSpec }
import ./helpers { branch, published, reusing, user }

// Files that were saved have to stay readable, so this text shouldn't change.
pub const saved_sample = """
  \{"format":1,"numbering":\{"first":1,"last":99,"excluded":[\{"first":2,"last":9}]},"records":[
    \{"history":[\{"step":0,"revision":"v1","action":"added","name":"User"}],"fields":[
      \{"number":1,"type":"string","repeat":0,"published_in":"1.0","history":[
        \{"step":0,"revision":"v1","action":"added","name":"email"},
        \{"step":1,"revision":"v2","action":"renamed","name":"mail"}]},
      \{"number":10,"type":"string","repeat":0,"history":[
        \{"step":0,"revision":"v2","action":"added","name":"phone"}]}]},
    \{"history":[\{"step":0,"revision":"v2","action":"added","name":"Zone"}],"fields":[]}]}
  """

// A field that two branches added, and that a merge was told is one.
pub const saved_same = """
  \{"format":1,"numbering":\{"first":1,"last":99,"excluded":[]},"records":[
    \{"history":[\{"step":0,"revision":"v1","action":"added","name":"User"}],"fields":[
      \{"number":1,"type":"string","repeat":0,
        "same_as":[\{"revision":"b1","name":"mail","repeat":0}],"history":[
        \{"step":0,"revision":"a1","action":"added","name":"email"},
        \{"step":0,"revision":"b1","action":"added","name":"mail"},
        \{"step":1,"revision":"b2","action":"renamed","name":"email"}]},
      \{"number":2,"type":"string","repeat":0,"history":[
        \{"step":0,"revision":"b1","action":"added","name":"fax"}]}]}]}
  """

// C's ledger, before or after it publishes its int32.
pub fn with_age(release: Str = "") -> Ledger {
  branch(published("id"), "c1", user("id age:int32"), release)
}

// B's ledger, which is a copy of C's from before the release, with one more revision.
pub fn without_age(wanted: RecordSpec = user("id")) -> Ledger { branch(with_age(), "b1", wanted) }

// A's ledger, if it adds a string without knowing of C's field.
pub fn own_age() -> Ledger { branch(published("id"), "a1", user("id age")) }

// A's ledger, if it copies B's and declares the reuse.
pub fn reused_age() -> Ledger { branch(without_age(), "a1", reusing("id age", "age")) }
