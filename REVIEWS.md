# Reviews

## 2027-01-07, at 00d4cf5

Two bugs, both in merges. Neither changes what a published number means.

### What I tried
- 30,000 random runs of four branches, with 1.7 million accepted merges. They had moves, restores, record renames, both kinds of resolution, repeated labels and the label `a merge`. Every ledger read back the same, no repeated revision or merge changed anything, and both branches could merge the result with no resolutions.
- The same three branches merged in different orders, and corrected numbers meeting merges.
- Names, types and labels that are empty, or hold NUL, quotes or a whole saved ledger, with the lowest and highest numbers. Files cut at every byte, doubled, with a repeated member, with CRLF and with a byte-order mark. All were read back or refused as they should be.
- 200,000 fields that all conflict and are then all declared the same, 200,000 records, 1,000 excluded spans, and a field with 8,000 events. Each took under 10 s.

### Bugs
Fields are strings in the record User unless a type is given, and each revision has its own label. Branches start from one ledger, with `id` = 1 published.

**1. A merge can give a published field's name to another field, though nobody declared the reuse.**
1. C adds `age`, an int32, which gets 2. B takes a copy of C's ledger, and C then publishes.
2. B removes `age`.
3. A adds its own `age`, a string, with no `reused_names`.
4. A merges B. That's rightly accepted, since neither knows of the release.
5. C merges A, or A merges C.

*Right answer:* step 5 fails with "two fields claim the name age". NOTES.md says "A name is reused only if the revision declares it", and README.md says that a merge fails if a live field has a name "that a published field used to have". It does fail that way if B merges C first, and A then merges B.

*What it did:* step 5 succeeds either way round, and returns only renumberings. The published int32 `age` = 2 is retired, and the string `age` is live as 4. So a released name has a new number and type with no conflict shown, which hurts anyone who also reads fields by name, as in JSON. The same happens if B renames `age` to `years` in step 2: C's merge gives `years` = 2 and `age` = 4.

**2. Minor: a merge keeps our number for a field, though taking theirs would make room.**
1. A adds `nick` as 3. B takes a copy, moves `nick` to 7, and publishes.
2. A adds `email` as 2.
3. B merges A. Its next revision moves `email` to 3, and adds `phone` as 2.
4. A merges B.

*Right answer:* `phone` = 2, `email` = 3 and `nick` = 7, just as B has them. NOTES.md says that an unpublished field "keeps our number, unless taking theirs makes room for a field that only they have". Only B has `phone`, and 3 is free, since `nick` has to go to its published 7.

*What it did:* `email` = 2, `nick` = 7 and `phone` = 8, with 3 left empty. Each move is reported.

### Gaps for the owner to decide
These follow from what README.md or NOTES.md says. I tried each, and each could hurt a user.

- **An ordinary pull undoes a correction.** A adds `email` as 2000, and B copies that and corrects it to 20. A, which has done nothing since, merges B, and `email` stays 2000, with a renumbering. If each publishes its own number, they can never merge.
- **A mistyped number still counts in the merge that drops it.** From `email` = 2000, A corrects it to 20 and adds `nick` = 3, while B adds `phone` = 3. A's merge of B moves `phone` to 2001, though no field has 2000. If the slip was Protocol Buffers' last number, the merge fails with "there's no number left for phone".
- **A record that's renamed without `renamed_from` reuses numbers, with no warning.** User has `id`, `fax` and `email` published. Person, with `id` and `email`, gets `email` = 2, which was `fax`.
- **A restore may give any name.** The published and retired `fax` = 2 was restored as `password`. Nothing would catch a restore of the wrong number, if the type matches and the name is new.
- **A common label joins unrelated fields.** Two branches that each add and publish a `status` under the label `fix` merge as one field, with no conflict.
- **A reverted cherry-pick retires the released field.** A adds and publishes `email`. B adds it under the same label, and removes it. A's merge of B retires `email`, and reports nothing.
- **Two unrelated records that were added under one name stay one.** A adds Item with `sku` and renames it Product, and B adds its own Item with `todo`. Choosing a name gives one record with both fields. Once both have published, they can never merge.
- **`same_field` can shut a third branch out for good,** if that one already holds both fields, even though neither is published.
- **An older file isn't protected.** One from before checksums loads with its `published_in` lines deleted, and a revision then swaps its published numbers. A file that's replaced by an older one gives out a later number again.
