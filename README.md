# fieldledger

Formats such as Protocol Buffers identify a field by its number, so their data is corrupted when an old number gains a new meaning. This package keeps a ledger of every number and name that each record type has used, and so catches reuse that comparing two versions would miss. It numbers new fields, retires removed ones, and merges the ledgers of two branches. It works on values and text, and touches no files.

## Start here

Add the package to your program with `stet add PATH/TO/fieldledger schemas/fieldledger`. Keep the ledger's text in version control beside your schema, and work with it in five steps.

1. **Load** it with `Ledger.from_json(text)`. The first time, call `Ledger.new(numbering)`. A `Numbering` says which numbers your format allows, which by default is 1 and up.
2. **Revise** it with `apply(label, schema)`, which takes the whole new schema and returns the changes. Give each revision a label that other branches won't use, such as its ticket, and keep that label if you cherry-pick it.
3. **Publish** it with `publish(release)`, which fixes the number of every live field for good. **Do that before anything writes data,** since a revision or a merge may move an unpublished number.
4. **Save** the text that `to_json()` returns.
5. **Merge** with `merge(theirs)` when two branches have both changed the ledger. Git reports that as a conflict on the `checksum` line. Don't resolve it by hand or by choosing a side. Load each branch's whole file, merge them, and save the result.

```stet
import schemas/fieldledger { FieldSpec, Ledger, Numbering, RecordSpec, Rename }

fn user(names: [Str]) -> RecordSpec {
  RecordSpec { name: "User", fields: names.map(name => FieldSpec { name, type_name: "string" }) }
}

fn run() {
  var first = Ledger.new(Numbering.protobuf())
  first.apply("first-schema", [user(["id", "email", "fax"])])
  first.publish("1.0")
  var saved = first.to_json()  // A real program keeps this in a file.

  // Our branch renames email, drops fax, adds phone, and makes a release.
  var ours = Ledger.from_json(saved)
  renames = [Rename { from: "email", to: "mail" }]
  schema = [RecordSpec { ..user(["id", "mail", "phone"]), renames }]
  for change in ours.apply("contact-details", schema) { Console.print("{change}") }
  ours.publish("2.0")

  // Meanwhile, another branch gives phone's number to avatar.
  var theirs = Ledger.from_json(saved)
  theirs.apply("add-avatar", [user(["id", "email", "fax", "avatar"])])

  for renumbering in ours.merge(theirs) { Console.print("{renumbering}") }
  saved = ours.to_json()

  if Ledger.from_json(saved).number("User", "avatar") is some(number) {
    Console.print("avatar is field {number}")
  }
}

fn main() -> u8 {
  run() catch failure {
    Console.print("{failure}")
    return 1
  }

  0
}
```

It prints these lines.

```text
User.mail = 2: renamed
User.fax = 3: retired
User.phone = 4: added
User.avatar (theirs) moves from 4 to 5
avatar is field 5
```

`number` searches the record, so to get all of its numbers, use `record(name)` and its `live_numbers()`. A record's `fields()` are all that it has ever had, and `records()` lists the records. `field(record, number)` returns a live or retired field with its history. Each lookup accepts any name that the record has had.

Loading fails with `Damaged`, a revision with `Refused`, and a merge with `MergeFailed`. Each prints as a message for a person, and the last two list cases for a program to match (schema.stet, conflict.stet and resolution.stet). Catch and print a failure, as above. If it's logged, or left to end `main`, Stet puts it on one line and cuts it at 1,000 bytes, which can lose a history. demo/main.stet shows a refused revision and a failed merge.

### Changing a schema

A `FieldSpec` has a name and a type, and may choose its own `number`. A new field that doesn't gets the first allowed number above the highest in its record. The type is any text, and can never change. So pass what has to stay fixed, such as `"varint"` if you allow `int32` to become `int64`, or `"message"` if the record that it refers to may be renamed.

A `RecordSpec` can declare these changes. They're for one revision, so leave them out of the next.

| To | Declare |
|-|-|
| Rename a field. Without this, it's retired, and the new name gets a new number. | `renames: [Rename { from: "email", to: "mail" }]` |
| Bring back a retired field, with its old number and meaning. | `restores: [Restore { number: 3, name: "fax" }]` |
| Give a field a name that another has had, or replace a field by one of another type. The number doesn't go with the name. | `reused_names: ["id"]` |
| Rename the record. Without this, it's a new record whose numbers start again. | `renamed_from: "User"` |

To correct a live, unpublished field's number, give it another `number`. The format must allow that, and no other field, live or retired, may have it after the revision. The move is returned as a `Change`, with the old number in `moved_from`.

### Merging branches

Fields on two branches are the same if they have the same *addition*, which is the label, name and type that they were added under. A merge joins their histories. A removal beats a rename, and a field that one branch removed stays live only if the other holds a restore that the remover lacks.

Published fields keep their numbers, and our other fields keep ours if it's free. A field that's left without a number gets theirs or a new one, and other unpublished fields may move to make room for it. Each move is returned as a `Renumbering`. Update any `number` that your schema gives that field, or the next revision will ask to move it back.

A merge fails, and shows both histories, if two published fields claim one number. It also fails if the ledgers' numberings don't allow the same numbers, however those are written. The merged ledger keeps our numbering.

You can mend most conflicts over names, and merge again. If a live field has another live field's name, or one that a published field used to have, rename or remove the unpublished one. If both are published, neither may keep the name. If the branches renamed one field or record differently, have one follow the other, or choose a name by passing a `Resolution`.

```stet
moves = ours.merge(theirs, [
  :keep_name(record: "User", number: 4, name: "telefax"),
  :keep_name(record: "User", number: none, name: "Person"),
  :same_field(record: "User", ours: 2, theirs: 3),
])
```

- **`keep_name`** chooses one of the two current names for our field with that number, or with no number for the record. It's ignored unless the merge needs it, and the rules about taken and reserved names still apply. The other name becomes a former name.
- **`same_field`** declares that two fields, live or retired, are one, as when a fix was ported under another label. They must have one type, have had a name in common, and have one number if both are published. **You can't take it back,** so read its limits below first.

A resolution that breaks these rules, gives a record or a number that isn't there, or contradicts another fails the merge as a `bad_resolution`, whose `Objection` says why. The ledger remembers resolutions and declared reuses, and passes them to every branch that merges yours. Leave resolutions out of later merges, since our numbers may have moved.

## What's proved

These hold for every call that returns. They say what an accepted revision or merge does, and not that any is accepted. One that fails leaves the ledger as it was. The proofs know a field by its addition, and fields that were declared the same have the additions of both.

**These hold of every ledger,** whether it was revised, merged or loaded.
- A field's `number` is the one that it's found under, and the format allows it. No call changes a ledger's `Numbering`.
- Within a record, no field has two numbers, and no two live fields have one name.
- Every name that a record has had finds that record.
- `number` and `live_numbers` return a number just when its field is live under that name.

**These hold of revisions and releases.**
- None loses a field, changes its type, drops an event from its history, or changes a `published_in` that's set.
- Every field keeps its number, unless it's live and unpublished and the schema gives it another. Then it has that number, and nothing else about it changes. So a published or retired field's number is never given to another field.
- The changes list each field whose number changed, with its record and both numbers, and no other move.
- After a revision, the live fields are exactly the schema's, with its types and any numbers that it chose. A record that it leaves out has none.
- A field that's restored, or renamed to a different name, has its new name at its old number.
- A live field keeps its name if the schema still lists its name and type, and no rename or restore takes that name from it or gives it to another.
- A revision that renames a field of an existing record to a different name is refused if it's applied again straight away, under any label. A rename from `a` to another name `b` is refused whenever the live field `b` was once `a`, unless the schema gives `b` a number.
- `publish` publishes every live field, and changes nothing else about any field.

**These hold of merges,** with any resolutions.
- Each number that either ledger had published still belongs to the same field, which has the same type and is still published.
- One of our fields and one of theirs become one only if they share an addition, or a resolution declares them the same and they have one type and have had a name in common. Two fields of one ledger never become one, and a field gains only the additions of the field that it's joined with.
- If any other two published fields of a record have one number, the merge fails, and for each such number a conflict holds both fields with their histories.
- Every field of either ledger keeps its number, or has a renumbering that says where it went. It has all the events that either knew of, and keeps our `published_in` if we had one.
- Each renumbering is of a field that did move as it says, and that was unpublished on the side that it names.
- If their ledger already holds all of a record's fields, with the ones that we published at our numbers, each field gets our number or theirs, and the step that gives out numbers never runs out.
- A field that's live on one branch and retired on the other is live afterward just if the live branch holds a restore of it that the other doesn't, and then it has that branch's name. A merge adds no restore of its own.
- A field that's live on both stays live, under one of their two names. If one branch holds all of the other's renames, restores and choices for it, and at least one more, that branch's name wins, even over a `keep_name`.
- A field that's retired on both stays retired, and one that only one branch has keeps its history.
- A live field has a name that another, published field has had only if one of the ledgers remembers that reuse as declared, or already holds both fields that way, with the other one published.

## What's only tested

- Good revisions and merges are accepted, and a failure lists the right problems, conflicts and rejected resolutions. A conflict shows a published field under its published number, and two numberings conflict just if they allow different numbers.
- A revision brings a field back only if you restore it, and changes its name only if you rename it. That's what keeps a new field in your schema from being taken for an old one, and getting its number.
- A new field starts unpublished, with one addition, under the revision's label.
- The ledger chooses numbers, and which fields a merge moves, as this page and NOTES.md describe. A merge moves a field only if the branches disagree about it or its number. It needs no new number even if their ledger holds one of our fields only by this merge's `same_field`.
- A revision follows the rules about reusing a name, adding a twin and renaming a record. One that renames no field is refused or changes nothing when it's applied again.
- A ledger remembers the right reuses after a revision, a merge or loading.
- A branch's name for a field or a record wins if that branch holds all of the other's events for it. A record's name wins in no other way, unless you choose it.
- A merge adds or publishes no field that neither branch had, and merging the same ledger again changes nothing.
- A good `same_field` joins its fields, a `keep_name` gives its name just where it's needed, and what was resolved stays resolved.
- Each change records the right event, and a field's name and state are read from its last one, which the proofs rely on too. A merge may record a `retired`, `kept` or `chosen` event, labeled `a merge`.
- The `Change`s that aren't moves are right, and each change is listed once and in order. `records()`, the order of `fields()` and the text of every message are right too.
- A saved ledger reads back the same, older files still load, and a file that was edited or has a broken history is refused.

Besides examples, the tests have branches revise, publish, merge and reload at random beside a plain model. A script takes 100,000 fields through every call, in a few seconds each. Indexes and lookups that only a bug could break are checked at run time.

## Limits

### Revisions
- The ledger can only protect the numbers that it has seen. To adopt a schema that already has numbers, apply and publish its old versions in order, with each `number` given.
- A restore may give a new name, so a wrong number of the right type goes unnoticed.
- Swapping two names back looks just like a swap that was left in, so give each field its `number` to do that. The same goes for any rename from `a` to `b` where the field that's now `b` was once `a`.
- A revision can't move a field that it also renames or restores, so use two.
- A revision can't add a *twin*, which is a field with the same addition as another in its record, since a merge couldn't tell which one a backport meant. Restore the old field, or use another label.
- Renaming a record and adding another under its old name, in one revision, is refused with the misleading reason "the schema lists this record twice". The real reason is that the old name stays reserved.
- A `Span` in a `Numbering` excludes nothing if its ends are reversed.

### Numbers in a merge
- **Two ledgers can never merge** if they published one field under different numbers. Nor can they if they published two fields under one number, unless those are really one and you declare that.
- **A merge may undo a correction,** since the ledger doesn't remember a move. That happens if the branch with the old number has published the field. It can also happen if that branch is the one that's merged into, or has another field at the new number. So check the renumberings, and correct the number again if it's still unpublished.
- A merge numbers a displaced field above even a mistyped number that it drops. If their ledger still has a 2000 that you corrected, that field gets 2001.
- Two branches that have merged each other can still differ in their numbers, if there were corrections or a third branch. An older copy counts as a third branch, as when each merges the other at the same time. So compare their numbers, and correct one branch's, before both publish.

### Removals in a merge
- **A merge can retire a released field, and nothing reports it.** That happens if the other branch reverted a cherry-pick of the field, or has an abandoned draft that's declared the same as it. Your next revision can restore the field.
- A restore that the removing branch lacks keeps a field live, whichever branch meant more. If you don't want the field, leave it out of the next revision.
- A cherry-picked restore can undo a later removal, if the field's histories differ in length, since it then counts as a different restore.

### Names in a merge
- A published field's former names are reserved, even those that no release had. That can force another branch to rename a field that it has released.
- A declared reuse covers only the fields that its ledger knew to have had the name, and `reused_names` is ignored for a field that already has the name. So to keep a name that a merge refuses, rename your field, merge, and rename it back as a reused name.
- Two branches that chose different names usually conflict again. But a branch that made our choice and later chose another name wins, even if it made the first choice independently.
- **Merge before you publish a new record,** since its name is reserved from when it's added, and renaming it doesn't get it out of a clash. Two records that were added under one name stay one record. If two different records have had one name, the merge fails, and no revision mends it. One branch has to go back to its ledger from before it used that name, which is only safe if it has published nothing since.

### Declaring fields the same
- The ledger can't check that you're right. If the two fields meant different things, their data is now read as one's, on every branch that merges yours.
- Two fields that either ledger holds separately never become one, even if one is retired, and whether the `same_field` is new or remembered. So if some branch has already merged both fields as two, declaring them the same means that it and yours can never merge again.

### Saved files
- A ledger isn't for editing by hand, and loading refuses a file that was edited or merged as text. The checksum catches accidents, and not forgery.
- Nothing notices if a whole file is replaced by an older one.

## Older files

Files that earlier versions saved still load, with these differences.
- A file from before checksums is refused only if it contradicts itself. A field, a last event or a `published_in` that's missing from it goes unnoticed, and a missing part of its numbering reads as the default.
- In a file from before reuses were saved, each reuse of a live field's current name counts as declared.
- An older file may hold twins. It still revises and merges, but a backport is taken for the first twin, even if that was discarded. So a merge may retire the backport, or fail for good if both branches have published. To backport the second twin, use another label and declare the two the same.

An earlier version can't always load what this one saves.
- A version from before checksums can't load any of it, since saving adds a checksum.
- A version from before `kept` events can't load a file that has one.
- A version from before resolutions can't load a file that holds any, or in which one `kept` name replaces another.
- A version from before reuses were saved can't load a file with a `reuses` list. A record has one only if its declared reuses aren't just those that its live fields show.
