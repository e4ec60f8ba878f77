# Reviews

## 2027-01-07, at 00d4cf5

Two bugs, both in merges. Neither changes what a published number means.

### What I tried
- 30,000 random runs of four branches, with 1.7 million accepted merges. They had moves, restores, record renames, both kinds of resolution, repeated labels and the label `a merge`. Every ledger read back the same, no repeated revision or merge changed anything, and both branches could merge the result with no resolutions.
- The same three branches merged in different orders, and corrected numbers meeting merges.
- Names, types and labels that are empty, or hold NUL, quotes or a whole saved ledger, with the lowest and highest numbers. Files cut at every byte, doubled, with a repeated member, with CRLF and with a byte-order mark. All were read back or refused as they should be.
- 200,000 fields that all conflict and are then all declared the same, 200,000 records, 1,000 excluded spans, and a field with 8,000 events. Each took under 10 s.

### Bugs
Fields are strings in the record User unless a type is given, and each revision has its own label. Branches start from one ledger, with `id` = 1 published.

**1. A merge can give a published field's name to another field, though nobody declared the reuse.**
1. C adds `age`, an int32, which gets 2. B takes a copy of C's ledger, and C then publishes.
2. B removes `age`.
3. A adds its own `age`, a string, with no `reused_names`.
4. A merges B. That's rightly accepted, since neither knows of the release.
5. C merges A, or A merges C.

*Right answer:* step 5 fails with "two fields claim the name age". NOTES.md says "A name is reused only if the revision declares it", and README.md says that a merge fails if a live field has a name "that a published field used to have". It does fail that way if B merges C first, and A then merges B.

*What it did:* step 5 succeeds either way round, and returns only renumberings. The published int32 `age` = 2 is retired, and the string `age` is live as 4. So a released name has a new number and type with no conflict shown, which hurts anyone who also reads fields by name, as in JSON. The same happens if B renames `age` to `years` in step 2: C's merge gives `years` = 2 and `age` = 4.

**2. Minor: a merge keeps our number for a field, though taking theirs would make room.**
1. A adds `nick` as 3. B takes a copy, moves `nick` to 7, and publishes.
2. A adds `email` as 2.
3. B merges A. Its next revision moves `email` to 3, and adds `phone` as 2.
4. A merges B.

*Right answer:* `phone` = 2, `email` = 3 and `nick` = 7, just as B has them. NOTES.md says that an unpublished field "keeps our number, unless taking theirs makes room for a field that only they have". Only B has `phone`, and 3 is free, since `nick` has to go to its published 7.

*What it did:* `email` = 2, `nick` = 7 and `phone` = 8, with 3 left empty. Each move is reported.

### Gaps for the owner to decide
These follow from what README.md or NOTES.md says. I tried each, and each could hurt a user.

- **An ordinary pull undoes a correction.** A adds `email` as 2000, and B copies that and corrects it to 20. A, which has done nothing since, merges B, and `email` stays 2000, with a renumbering. If each publishes its own number, they can never merge.
- **A mistyped number still counts in the merge that drops it.** From `email` = 2000, A corrects it to 20 and adds `nick` = 3, while B adds `phone` = 3. A's merge of B moves `phone` to 2001, though no field has 2000. If the slip was Protocol Buffers' last number, the merge fails with "there's no number left for phone".
- **A record that's renamed without `renamed_from` reuses numbers, with no warning.** User has `id`, `fax` and `email` published. Person, with `id` and `email`, gets `email` = 2, which was `fax`.
- **A restore may give any name.** The published and retired `fax` = 2 was restored as `password`. Nothing would catch a restore of the wrong number, if the type matches and the name is new.
- **A common label joins unrelated fields.** Two branches that each add and publish a `status` under the label `fix` merge as one field, with no conflict.
- **A reverted cherry-pick retires the released field.** A adds and publishes `email`. B adds it under the same label, and removes it. A's merge of B retires `email`, and reports nothing.
- **Two unrelated records that were added under one name stay one.** A adds Item with `sku` and renames it Product, and B adds its own Item with `todo`. Choosing a name gives one record with both fields. Once both have published, they can never merge.
- **`same_field` can shut a third branch out for good,** if that one already holds both fields, even though neither is published.
- **An older file isn't protected.** One from before checksums loads with its `published_in` lines deleted, and a revision then swaps its published numbers. A file that's replaced by an older one gives out a later number again.

## 2027-01-07, a second review, at d9d2050

Five more bugs, of which three are minor. None changes what a published number means. The code is the same as in the review above, so its bugs and gaps are still open.

### What I tried
- Files from three earlier versions (8fff3c6, 5c9885d and 706aede), with four branches that upgrade at different times and go on revising and merging. All 1.2 million files loaded today with the same fields, histories and live names.
- The package as a dependency of another program, where README.md's first example prints what it says.
- Everyday branch work: one label for all of a branch's revisions, backports, two branches that keep merging each other, and three that rename one field. I read the failures' messages against the ledgers.
- Long histories: adopting 2,000 versions that grow to 10,000 fields, replacing one field 3,000 times, chaining 2,000 declarations, and making 1,000 choices for one field. Also saving and loading a million fields. Each took under 7 s.

### Bugs
Fields are strings in the record User, and each revision has its own label unless one is given. Branches start from one ledger, with `id` = 1 published.

**1. A backport is taken for a discarded draft of its field, and the two releases can then never merge.**
1. A labels all its revisions `feat`, as `apply`'s comment suggests with "a branch's name". It adds `email`, which gets 2, and removes it. It adds `email` again as a reused name, which gets 3, and publishes.
2. B backports that, and keeps the label as README.md says to. It adds `email` = 3 under `feat`, and publishes.
3. A merges B, or B merges A.

*Right answer:* one live `email` = 3. Both were added under one label with one name and type, which NOTES.md says makes them the same, and both were published as 3. At the least, declaring our 3 and their 3 the same should work, as it does if B uses any other label.

*What it did:* the merge fails either way round, and shows two histories that are the same:

    User: two published fields claim the number 3
      ours:   email = 3 (string, published in 2.0): added as email in feat
      theirs: email = 3 (string, published in 1.1): added as email in feat

The declaration fails too, because "it would join two fields that our ledger holds separately". If A hasn't published, it's worse in another way: the merge succeeds, retires B's released `email` = 3, and moves A's live `email` from 3 to 4. It returns only two renumberings, and neither says that a field was retired.

**2. Two branches that keep merging each other never agree on their numbers.** This breaks the same rule as bug 2 above, but nobody has to choose or correct a number.
1. A adds `email`, and B adds `phone`. Both get 2.
2. B merges A, and has `phone` = 2 and `email` = 3.
3. A adds `nick`, and merges B. It has `email` = 2, `nick` = 3 and `phone` = 4.
4. B, which has done nothing since, merges A.

*Right answer:* B gets A's numbers. NOTES.md says that an unpublished field "keeps our number, unless taking theirs makes room for a field that only they have". Only A has `nick`, and taking A's numbers for the other two makes room for it.

*What it did:* B has `phone` = 2, `email` = 3 and `nick` = 5, so all three differ from A's. The moves are reported, but three more merges each way changed nothing. If both then publish, they can never merge. With `Numbering { last: 4 }`, step 4 fails with "there's no number left for nick", though A holds all of the fields within that.

**3. Minor: one branch's choice of name overrules another's opposite choice, with no conflict.** `fax` = 2 is published too.
1. X renames `fax` to `telefax`, Y renames it to `facsimile`, and Z renames it to `fx`.
2. A copies X and merges Y, keeping `telefax` over `facsimile`.
3. B copies X and merges Z, keeping `telefax` over `fx`. It then merges Y, keeping `facsimile` over `telefax`.
4. A merges B, or B merges A.

*Right answer:* step 4 fails, as it does if B never merged Z. README.md says "Two branches that chose different names conflict again", and neither has seen the other's choice. NOTES.md's rule about when two branches hold the same choice would allow this, so the two pages disagree.

*What it did:* it succeeds with `facsimile`, and ignores a `keep_name` of `telefax`. The same happens to a record's name.

**4. Minor: a name conflict says that a field was published under a number that it wasn't.**
1. A adds `email` as 2. B takes a copy, moves `email` to 5, adds `phone` as 2, and publishes 2.0.
2. B renames `email` to `mail`. A adds its own `mail`, and merges B.

*Right answer:* the conflict shows B's field as `mail = 5`, which is what 2.0 released.

*What it did:* the merge rightly fails, but shows `mail = 2 (string, published in 2.0)`. In 2.0, number 2 is `phone`.

**5. Minor: a refusal gives a false reason.** A schema has Person with `renamed_from: "User"`, and a new record User.

*Right answer:* it's refused because the name User is reserved, as it is if that takes two revisions.

*What it did:* "User: the schema lists this record twice". If User comes first, it says that of Person. The schema lists each once.

### Gaps for the owner to decide
These follow from what README.md or NOTES.md says. I tried each, and each could hurt a user.

- **A cherry-picked restore can undo a later removal.** B removes `fax`, and restores it under the label `fix`. A, whose `fax` has a longer history, restores it under `fix` too, and later removes it. A's merge of B makes `fax` live again, since the two restores come at different steps.
- **A name that no release had can force a released field to be renamed.** A adds `name`, renames it to `title`, and only then publishes. B publishes its own `name` as 3. The merge fails with "two fields claim the name name", and no resolution can declare the reuse.
- **`same_field` with an abandoned draft retires the released field.** A publishes `email`. B ports it under another label, and removes it unpublished. Declaring them the same retires A's `email`, reports nothing, and can't be taken back, though a revision can restore the field.
