# Notes

## Open questions about the spec
- **When are fields on two branches the same field?** The spec doesn't say. Here they are if they were added under the same revision label, with the same name and type. So a cherry-picked change merges, and two branches that each publish their own `status` as number 4 don't.
- **Is a type part of a number's meaning?** Here it is, and types are compared as text. Widening `int32` to `int64` takes a new number, unless the caller spells both the same way.
- **May a name be reused?** The spec only forbids reusing numbers. Here it's refused unless the revision declares it, and the number never goes with the name.

## Rules that must always hold
1. A published number never changes meaning, however long ago it was retired.
2. A renamed field keeps its number.
3. Two published fields that claim the same number make a merge fail, with both histories shown.
4. A merge loses no field, moves only unpublished ones, and tells me of each one that it moves.
5. After a revision, the live fields are exactly my schema's. A revision that's refused changes nothing.
6. A ledger that I save reads back the same, and one that contradicts itself is refused.
