# Notes

## Open questions about the spec
- **Should `reused_names` declare a reuse for a field that already has the name?** A merge of two drafts can leave one with the other's old name, and a later merge then fails if the other turns out to be published. The ticket about five faults doesn't say that the reuse can be declared afterward. Today such a declaration is ignored, so that one that's left in can't cover a field that nobody looked at. Keeping the name takes a rename away and back.

## Rules that must always hold
1. A published number never changes meaning, however long ago it was retired.
2. A renamed field keeps its number.
3. Two published fields that claim the same number make a merge fail, with both histories shown, unless they were declared the same.
4. A merge loses no field, moves only unpublished ones, and tells me of each one that it moves.
5. After a revision, the live fields are exactly my schema's. A revision that's refused changes nothing.
6. A ledger that I save, merged or not, reads back the same, and one that contradicts itself, or was edited or merged as text, is refused.
7. The number that I look up for a name is that live field's, and my format allows it.
8. A revision that I apply twice by mistake is refused the second time, or changes nothing.
9. A merge never retires a field that I restored, unless the other branch already holds that restore.
10. Two fields become one only if they were declared the same, in this merge or an earlier one, and never if either ledger holds them separately.
11. No resolution moves a published number, changes its type, or loses an event.
12. What I resolved stays resolved: after saving and loading, merging the same ledger again needs no resolutions and changes nothing. With them left in, it fails or changes nothing.
13. A revision moves only unpublished fields, and only to the numbers that my schema gives.
14. A revision loses no field and no event, and tells me of each move.
15. If their ledger holds all of a record's fields, with the ones that we published at our numbers, a merge gives each field our number or theirs, and never runs out.
16. A merge never passes a published field's name to another field, unless that was declared or either ledger already had it so.
17. Every saved ledger that loads today goes on loading, with the same fields, numbers and histories.

## Other rules that a user would notice
- Fields on two branches are the same if they were added under one label, with one name and type, or were declared the same. So a cherry-picked change merges, and two branches that each publish their own `status` as number 4 need a declaration.
- A field counts as already added under the label and name of each field that was declared the same as it. If several fields match a new one, the refusal shows the one with the highest number.
- A type is part of a number's meaning. Widening `int32` to `int64` takes a new number, unless the caller spells both the same way.
- A name is reused only if the revision declares it, and the number never goes with the name.
- A declared reuse is of one name, by one field, from each field that the ledger knew to have had it. It holds for good, even after the field is renamed or retired, though a revision that gives it the name again has to declare that again.
- The reuses that an older file holds are those of its live fields' current names.
- A record's name is reserved from when it's added, published or not, and a record is known by its first name.
- A ledger isn't for editing by hand, so no message or document offers a way around the checksum.
- A new field gets the first allowed number above the highest in its record, after the revision's moves. Gaps are never filled, though a schema may choose a number in one.
- A field that an earlier revision renamed or restored may move, if it's live and unpublished. So may one whose record is being renamed, or that's renamed to the name that it has.
- If several fields ask for one free number, the first in the schema that's moving there counts as its holder, and the others are the problem. A move that's refused doesn't also hold its old number against other fields.
- A record that's missing from the schema has all its fields retired, and keeps its numbers if it comes back.
- A record's name never passes to another record, and lookups accept any name that it has had. Records that two branches added under one name are one record.
- A merge fails if the branches gave one record different names and I chose neither, if two records have had one name, or if the ledgers allow different numbers.
- If two branches each added a record, or made one rename, under different labels, and just one of them then renames it, that also counts as giving it different names. Have the other follow, or choose a name.
- A rename or a restore that's left in for the next revision is refused, unless it renames a field to the name that it has. A reused name that isn't needed is ignored, as when its field already has it.
- A record whose declarations make no sense is refused for those alone, and its other problems show once they're mended.
- A field that's retired before any release has it stays unpublished. Its number and name stay reserved on its branch, but a merge may move it, and another branch's field may have its name.
- Two branches hold the same restore, rename or choice if it has the same label and name, and comes at the same step of the field's history. A revision's restore counts whatever its label, even "a merge".
- Any restore that the retired branch lacks keeps a field live, even if it isn't the live branch's latest.
- A number that a merge leaves empty was never published, and isn't reserved.
- Fields that become one have the same origin on every branch: the addition that's first in their history, with the others beside it. An event that both had, with one label, name and step, is listed once.
- A failure lists each bad resolution once, with the first reason found, along with the conflicts that there are without it. Two that contradict each other are both listed, even if one is also wrong in itself.
- Every conflict shows a published field under its published number.
- A declaration needs its record in both ledgers. A choice for a record or a field that only we have is ignored. A choice that's ignored is checked only for its record and number.
- If a remembered declaration joins fields that the other ledger holds separately, the failure shows those, and that record's bad resolutions and contested numbers, but not its other conflicts.
- Names, types and labels are compared exactly, and may be any text.
