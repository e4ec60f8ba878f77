# fieldledger

Gives the fields of a schema numbers that stay the same across its whole history, for formats such as Protocol Buffers that identify a field by its number. The ledger remembers every number and name that each record type has used, so it catches reuse that comparing two versions would miss. It also merges the ledgers of two branches. It works on values and text, and touches no files.

## Start here

Add it to your program with `stet add PATH/TO/fieldledger schemas/fieldledger`.

```stet
import schemas/fieldledger { FieldSpec, Ledger, Numbering, RecordSpec, Rename }

fn user(names: [Str]) -> RecordSpec {
  RecordSpec { name: "User", fields: names.map(name => FieldSpec { name, type_name: "string" }) }
}

fn show_changes() {
  var ledger = Ledger.new(Numbering.protobuf())
  ledger.apply("first-schema", [user(["id", "email", "fax"])])
  ledger.publish("1.0")

  renames = [Rename { from: "email", to: "mail" }]
  schema = [RecordSpec { ..user(["id", "mail", "phone"]), renames }]
  for change in ledger.apply("contact-details", schema) { Console.print("{change}") }
}

fn main() -> u8 {
  show_changes() catch failure {
    Console.print("{failure}")
    return 1
  }

  0
}
```

    User.mail = 2: renamed
    User.fax = 3: retired
    User.phone = 4: added

Keep `ledger.to_json()` in version control beside the schema, and **call `publish` before anything writes data**, since a revision or a merge may move an unpublished number. demo/main.stet goes on to a refused reuse and two merges.

| Call | What it does |
|-|-|
| `Ledger.new(numbering)` | Starts a ledger. `Numbering` says which numbers the format allows, which by default is 1 and up. A span with its ends reversed excludes nothing. |
| `apply(revision, schema)` | Takes the whole new schema. Keeps the numbers of existing fields unless it corrects an unpublished one, numbers new ones, retires missing ones, and returns the `Change`s. Fails with `Refused`, which lists the problems. |
| `publish(release)` | Fixes the number of every live field for good. |
| `merge(theirs, resolutions)` | Takes in another branch's ledger, and returns the `Renumbering`s. Fails with `MergeFailed`, which lists the conflicts. The resolutions may be left out. |
| `number(record, name)` | Returns a live field's number. It searches the record, so to get them all, use the record's `live_numbers()`. |
| `field(record, number)` | Returns the field that has a number, live or retired, with its history. |
| `record(name)`, `records()` | Return record types. A record's `fields()` are all that it has ever had. |
| `to_json()`, `Ledger.from_json(text)` | Save and load. Loading fails with `Damaged`. |

Each failure prints as a message for a person, and has cases for a program to match (schema.stet, conflict.stet and resolution.stet). Catch and print it, as above. If it's logged, or left to end `main`, Stet puts it on one line and cuts it at 1,000 bytes, which can lose a history.

## Changing a schema

A `FieldSpec` has a name and a type, and may choose its own `number`. The type is any text, and can never change. So pass what has to stay fixed: `"varint"` if you allow `int32` to become `int64`, or `"message"` if the record that it refers to may be renamed.

A `RecordSpec` can declare these, for that one revision:

| To | Declare |
|-|-|
| Rename a field. Without this, the old name is retired and the new one gets a new number | `renames: [Rename { from: "email", to: "mail" }]` |
| Bring back a retired field, with its old number and meaning | `restores: [Restore { number: 3, name: "fax" }]` |
| Give a field a name that another has had, or replace a field by one of another type. The number doesn't go with the name | `reused_names: ["id"]` |
| Rename the record. Without this, it's a new record whose numbers start again | `renamed_from: "User"` |

A revision that's applied again, with its declarations left in, is refused or changes nothing. Swapping two names back looks just like a swap that was left in, so give each field its `number` to do that. The same goes for any rename from `a` to `b` where the field that's now `b` was once `a`.

To adopt a schema that already has numbers, apply and publish its old versions in order, with each `number` given. The ledger can only protect the numbers that it has seen.

## Correcting a number

Give a live, unpublished field a different `number`, and it moves there. That needs no declaration. It's still the same field, and its history gets no event. The move is among the revision's `Change`s, with the old number in `moved_from` and the new one in `field.number`:

    User.email = 20: moved from 2000

- The format must allow the new number, and no other field, live or retired, may have it after the revision. No field is pushed aside.
- A revision's moves happen at once, so two fields can swap numbers. The number that a field leaves isn't reserved, even in that revision.
- A new field that chooses no number goes above the highest in its record, after the moves.
- A different number is refused for a published field, and for one that the same revision restores or renames. To rename an unpublished field and move it, use two revisions.

**A merge with a branch that has the old number may move the field back,** since the ledger doesn't remember a move. That happens if that branch has published the field. It can also happen if that branch is the one that's merged into, or has another field at the new number. So check the merge's renumberings, and correct the number again if the field is still unpublished. If each branch publishes the field under its own number, they can never be merged.

When a merge moves a field, update any `number` that your schema gives it. Otherwise the next revision asks to move it back.

## Merging

When two branches have both changed the saved ledger, git reports a conflict on its `checksum` line. Don't resolve that by hand or by choosing a side: load each branch's whole file, call `merge`, and save the result. Loading refuses a file that was edited or merged as text.

The two ledgers' numberings must allow the same numbers, however they're written. The merged ledger keeps ours.

Fields on two branches are the same field if they were added under the same `revision` label, with the same name and type, or were declared the same. So give each change a label that other branches won't use, such as its ticket, and keep that label if you cherry-pick it.

A revision is refused if it adds a field with the label, name and type under which any field of that record was already added, since a merge couldn't tell which one a backport meant. Restore the old field, or use another label. **A ledger that an earlier version saved may already hold such twins.** It still loads, revises and merges, but a backport is taken for the first twin, even if that was discarded. So a merge may retire the backport, or fail for good if both branches have published. To backport the second twin, use another label and declare the two the same.

If a field is live on one branch and retired on the other, it stays live, under the live branch's name, just if that branch holds a restore of it that the other's ledger doesn't. So a removal beats a rename, and beats a restore that the removing branch already holds. That's so whichever branch is merged into which, and whether or not the field is published. The ledger can't tell which branch meant more, so if you don't want the field, leave it out of the schema, and the next revision retires it. A merge may end the field's history with a `retired` or `kept` event of its own, labeled `a merge`, which never counts as a restore.

If a field is live under a different name on each branch, a branch's name wins if it holds all of the other's events for that field. It also wins if it holds all of the other's renames, restores and choices, and at least one more. A record's name only wins the first way.

Published fields keep their numbers, and our other fields keep ours if it's free. A field that's left without a number takes the one that they gave it. An unpublished field in its way that both ledgers hold takes their number too, and so on down the chain. If the chain meets a published field, or one that only we have, none of it moves, and the first field gets a new number, above all that either ledger has. Each move is returned, as in `User.avatar (theirs) moves from 4 to 5`.

**With corrections or a third branch, numbers can still differ** between two branches that have merged each other, since no chain starts unless a field is left without a number. An older copy counts as a third branch, as when each merges the other at the same time. So compare their numbers, and correct one branch's, before both publish.

Two published fields with one number fail the merge:

    User: two published fields claim the number 4
      ours:   phone = 4 (string, published in 2.0): added as phone in add-phone
      theirs: avatar = 4 (string, published in 2.0-beta): added as avatar in add-avatar

Unless they're really one field and you declare that, those ledgers can never be merged, since data with both meanings may exist. Nor can two that published one field under different numbers.

A merge also fails over names, most of which you can mend on a branch before you merge again. If the branches renamed one field or record differently, choose a name or have one follow the other. If a live field has another live field's name, or one that a published field used to have, rename or remove the unpublished one. If both are published, neither may keep the name. But if two records have had one name, no revision mends it. One branch has to go back to its ledger from before it used that name, which is only safe if it has published nothing since.

A merge leaves a live field with a name that another, published field has had in only two cases. Either a revision declared the reuse, in a ledger that knew that the other field had had that name. Or one of the two ledgers already holds both fields that way, with the other one published. A declared reuse is saved, and passes to every branch that merges yours. In a file from before reuses were saved, each reuse that it holds counts as declared. `reused_names` is ignored for a field that already has the name, so to keep a name that a merge refuses, rename your field, merge, and rename it back as a reused name.

**A record's name is reserved from when it's added, published or not.** So if your new record's name clashes with one on another branch, renaming it doesn't get it out of the clash: two records that were added under one name stay one record, and a name that two records have had still fails the merge. A release can make that clash permanent, since you can then no longer go back, so merge before you publish a new record.

## Resolving a merge's conflicts

```stet
moves = ours.merge(theirs, [
  :same_field(record: "User", ours: 2, theirs: 3),
  :keep_name(record: "User", number: 4, name: "telefax"),
  :keep_name(record: "User", number: none, name: "Person"),
])
```

A `Resolution` may give its record by any name that it has had in our ledger. Their order doesn't matter, and a repeated one is harmless.

**`same_field` declares that two fields are one,** as when a fix was ported by hand under another label. Either may be retired. They must have one type, have had a name in common, and have one number if both are published. They then merge as one field would, with the events of both. Declaring fields that are already one is harmless.

- **The ledger can't check that you're right.** If the two fields meant different things, their data is now read as one's.
- **You can't take a declaration back.** It's saved, and passes to every branch that merges yours.
- **Two fields that either ledger holds separately never become one,** even if one is retired, and whether the declaration is new or remembered. That merge fails and shows their histories. So if some branch has already merged both fields as two, declaring them the same means that it and yours can never merge again.

**`keep_name` chooses the name** for our field with that number, or with no number for the record. It counts only where the merge would otherwise fail because the branches named it differently, and is ignored elsewhere. It must be one of the two current names, and the other becomes a former name. The rules about taken and reserved names still apply. The history gets a `chosen` event, labeled `a merge`, which never counts as a restore.

The ledger remembers both kinds and passes them on, so you don't repeat one when you merge that branch again, when it merges yours, or when a third branch has either field. Two fields that are each the same as a third are one. Two branches that chose different names usually conflict again. But a branch that made our choice and later chose another name wins by the rules under Merging, even if it made the first choice independently. Leave resolutions out once they've done their work, since our numbers may have moved: repeating the same merge with them fails or changes nothing.

The merge fails if a resolution gives a record or a number that isn't there, breaks one of these rules or contradicts another. Each of those is a `bad_resolution` conflict, whose `Objection` says why, and they're listed along with the conflicts that are left.

## What's proved

These hold for every call that returns. They say what an accepted revision or merge does, and not that any is accepted.

The proofs know a field by its type and its *addition*, which is the label and the name that it was added under. Fields that were declared the same have the additions of both.

**Every ledger,** whether it was revised, merged or loaded:
- A field's `number` is the one that it's found under, and the format allows it. No call changes the `Numbering` that a ledger was made with.
- Within a record, no field has two numbers, and no two live fields have one name. Fields that were declared the same count as one.
- Every name that a record has had finds that record.
- `number` and `live_numbers` return a number just when the field that has it is live under that name.

**Revisions and releases:**
- None loses a field, changes its type, drops an event from its history, or changes a `published_in` that's set.
- Every field keeps its number, unless it's live and unpublished and the revision's schema gives it another. Then it has that number, and nothing else about it changes.
- So a published or retired field's number is never given to another field. But it's only tested that a field comes back only if you restore it, and changes its name only if you rename it. That's what keeps a new field in your schema from being taken for an old one, and getting its number.
- A revision's changes have a move for each field whose number changed, with its record and both numbers, and no other move.
- After a revision, the live fields are exactly the schema's, with its types and any numbers that it chose. A record that it leaves out has none.
- A field that's restored, or renamed to a different name, has its new name at its old number.
- A live field keeps its name if the schema still lists its name and type, and no rename or restore takes that name from it or gives it to another. It then has the number that the schema gives it, or else its old one.
- A revision that renames a field of an existing record to a different name is refused if it's applied again straight away, under any label. A rename from `a` to another name `b` is refused whenever the live field `b` was once `a`, unless the schema gives `b` a number.
- `publish` publishes every live field, and changes nothing else about any field.

**Merges,** with any resolutions:
- Each number that either ledger had published still belongs to the same field, which has the same type and is still published.
- One of our fields and one of theirs become one only if they already share an addition, or a resolution declares them the same and they have one type and have had a name in common. Two fields of one ledger never become one, and a field gains no addition but those of the field that it's joined with.
- Every field of either ledger keeps its number, or has a renumbering that says where it went. It has all the events that either knew of, and keeps our `published_in` if we had one.
- If their ledger holds all of a record's fields, with the ones that we published at our numbers, each field gets our number or theirs, and the step that gives out numbers never runs out. If it holds one only by this merge's `same_field`, that's only tested.
- A field that's live on one branch and retired on the other is live afterward just if the live branch holds a restore of it that the other doesn't, and then it has that branch's name.
- A field that's live on both stays live, under one of their two names. If one branch holds all of the other's renames, restores and choices for it, and at least one more, that branch's name wins, even over a `keep_name`.
- A live field has a name that another, published field has had only if one of the ledgers remembers that reuse as declared, or already holds both fields that way, with the other one published. Which reuses a ledger remembers, after a revision, a merge or loading, is only tested.
- A field that's retired on both stays retired, and one that only one branch has keeps its history.
- A merge adds no restore of its own, and never retires a field that's live on a branch with a restore that the other doesn't hold.
- Each renumbering is of a field that did move as it says, in the record that it names, and that was unpublished on the side that it names.
- If two published fields of a record have one number, and neither share an addition nor are declared the same as above, the merge fails, and a conflict holds both fields with their histories. That's so for every such number in every record.

A revision or a merge that fails leaves the ledger as it was.

## What's only tested

- That good revisions and merges are accepted, and which problems and other conflicts a failure lists.
- Which allowed number the ledger chooses for a new field or one that a merge moves, which unpublished fields and chains a merge moves, and that it moves a field only if the branches disagree about that field or its number.
- That two numberings conflict just if they allow different numbers, and that a conflict shows a published field under its published number.
- A revision's rules about reusing a name, adding a twin and renaming a record, and that a revision that renames no field does nothing when it's applied again.
- Which name a field gets in the other cases where it's live under a different one on each branch, that a merge adds or publishes no field that neither branch had, and that merging the same ledger again changes nothing.
- That a good declaration does join its fields, that a choice gives its name and is ignored where it isn't needed, which resolutions are rejected and why, and that what was resolved stays resolved.
- That a new field starts unpublished, with one addition, under the revision's label.
- Which event a change records, and reading a field's name and state from its last event, as the proofs do too.
- The `Change`s that aren't moves, that each is listed once and in order, `records()`, the order of `fields()`, and the text of every message, including the two histories.
- That a saved ledger reads back the same, that older files still load, and that a file that was edited or has a broken history is refused.

Besides examples, three branches revise, publish, merge and reload at random beside a plain model. They add, rename and drop records, choose numbers, move and swap them, run out of them, and use one label many times. Four more remove, restore and rename a single field, and merge both ways round. Both runs are also made with declarations and choices. In another, drafts compete for two names, and are merged with releases of older copies. A script takes 100,000 fields through every call, through a revision and a chain that each move them all, through a reuse of every name, and through a merge with 10,000 resolutions, in a few seconds each.

Indexes and lookups that only a bug could break are checked at run time.

A ledger isn't for editing by hand. The checksum catches accidents, and not forgery. A file that was saved before ledgers had checksums is refused only if it contradicts itself: a field, a last event or a `published_in` that's missing from it goes unnoticed, and a missing part of its numbering reads as the default. Saving it adds the checksum, after which earlier versions can't load it. Nor can a version from before `kept` events load a file that has one, and one from before resolutions can't load a file that holds any, or in which one `kept` name replaces another. One from before reuses were saved can't load a file with a `reuses` list, which a record has only if its declared reuses aren't just those that its live fields show. Nothing notices if a whole file is replaced by an older one.
