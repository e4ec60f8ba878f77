# Notes

## Rules that must always hold
1. A published number never changes meaning, however long ago it was retired. No resolution moves one or changes its type.
2. A renamed field keeps its number.
3. Two published fields that claim the same number make a merge fail, with both histories shown, unless they were declared the same.
4. A revision or a merge, with any resolutions, loses no field and no event. It moves only unpublished fields, and tells me of each move.
5. After a revision, the live fields are exactly my schema's, and any that moved has the number that my schema gives. A revision that's refused changes nothing.
6. A revision that I apply twice by mistake is refused the second time, or changes nothing.
7. The number that I look up for a name is that live field's, and my format allows it.
8. A merge never retires a field that I restored, unless the other branch already holds that restore.
9. Two fields become one only if they were declared the same, in this merge or an earlier one, and never if either ledger holds them separately.
10. What I resolved stays resolved: after saving and loading, merging the same ledger again needs no resolutions and changes nothing. With them left in, it fails or changes nothing.
11. If their ledger holds all of a record's fields, with the ones that we published at our numbers, a merge gives each field our number or theirs, and never runs out.
12. A merge never passes a published field's name to another field, unless that was declared or either ledger already had it so.
13. A ledger that I save, merged or not, reads back the same, and one that contradicts itself, or was edited or merged as text, is refused. Every file that loads today goes on loading, with the same fields, numbers and histories.

## Other rules that a user would notice
These are the ones that neither SPEC.md nor README.md gives.

### Revisions
- Names, types and labels are compared exactly, and may be any text.
- A record that's missing from the schema keeps its numbers if it comes back.
- A record that lists a field twice, or whose renames or restores make no sense, is refused for those alone. Its other problems show once they're mended.
- A rename or a restore that's left in for the next revision is refused, unless it renames a field to the name that it has. A reused name that isn't needed is ignored, as when its field already has it.
- A field counts as already added under the label and name of each field that was declared the same as it. If several fields match a new one, the refusal shows the one with the highest number.
- The ledger never fills a gap between numbers, though a schema may choose a number in one. A number that a merge leaves empty is such a gap, and isn't reserved.
- A revision's moves happen at once, before its new fields are numbered, so two fields can swap numbers. The number that a field leaves isn't reserved, even in that revision, and its history gets no event.
- A live, unpublished field may move even if an earlier revision renamed or restored it, its record is being renamed, or it's renamed to the name that it has.
- If several fields ask for one free number, the first in the schema that's moving there counts as its holder, and the others are the problem. A move that's refused doesn't also hold its old number against other fields.

### Names
- A declared reuse is of one name, by one field, from each field that the ledger knew to have had it. It holds for good, even after the field is renamed or retired, though a revision that gives it the name again has to declare that again.
- A record is known by its first name, and none of its names ever passes to another record.

### Merges
- A field that's left without a number takes the one that they gave it. An unpublished field in its way that both ledgers hold takes their number too, and so on down the chain. If the chain meets a published field, or one that only we have, none of it moves, and the first field gets a number above all that either ledger has.
- Two branches hold the same restore, rename or choice if it has the same label and name, and comes at the same step of the field's history.
- Any restore that the retired branch lacks keeps a field live, even if it isn't the live branch's latest, or its revision was labeled "a merge".
- If two branches each added a record, or made one rename, under different labels, and just one of them then renames it, that counts as giving it different names. Have the other follow, or choose a name.
- A field that's retired before any release has it stays unpublished. Its number and name stay reserved on its branch, but a merge may move it, and another branch's field may have its name.
- Fields that become one have the same origin on every branch: the addition that's first in their history, with the others beside it. An event that both had, with one label, name and step, is listed once.
- A resolution may give its record by any name that it has had in our ledger. Their order doesn't matter, and a repeated one is harmless.
- Two fields that are each the same as a third are one, and declaring fields that are already one is harmless.
- A `same_field` needs its record in both ledgers. A `keep_name` for a record or a field that only we have is ignored, and one that's ignored is checked only for its record and number.

### Failures
- A failure lists each bad resolution once, with the first reason found, along with the conflicts that there are without it. Two that contradict each other are both listed, even if one is also wrong in itself.
- If a remembered `same_field` joins fields that the other ledger holds separately, the failure shows those, and that record's bad resolutions and contested numbers, but not its other conflicts.
- No message or document offers a way around the checksum.
