# Notes

## Open questions about the spec
- **May an untouched constraint swap one read for another?** If `total = a + b` mentions no changed
  field, reading `total` could replace reading `a` and `b`. But that constraint would then have
  caused a read, which the spec forbids. So "never causes a read" wins over "fewest": an untouched
  constraint can only strike fields off the list.
- **May an untouched constraint bring back a read that another one spared?** Here it may. One more can
  change which of two fields is struck off, and about a hundred on one field can hide a saving that
  goes by way of a third field (untouched.tests). Ignoring untouched constraints would rule that out,
  and would lose every read that they spare.
- **How exact must "fewest" be?** Finding it is NP-hard. The search has a limit on its effort, which
  the caller can change. Past that limit it reads more fields, and the verdict is still right. It
  also misses facts that depend on numbers being whole, which would take a full integer solver.
- **Should a limit cap a whole plan's time?** None does: they apply to each clause and each cluster of
  related fields, so a plan can take seconds (README.md). With a cap, large updates would read fields
  that they're now spared.
- **Is a constraint broken if another change doesn't fit?** Not here, since there's no new record. So
  a rejection may say `:one_of` for a constraint that would be broken either way.
- **Can an increment overflow?** Not here: numbers are whole and of any size. With 64-bit numbers,
  every increment would need a read. If storage has a range, write it as a constraint.

## Rules that must always hold
1. If my stored record is valid, the final verdict is the one I'd get by loading all of it, applying
   the update and checking every constraint. That goes for an accept or a reject with no read, too.
2. The guard passes on a valid record exactly when my update is allowed on it, so a write under the
   guard can't spoil the record, whatever other writers did since I read it.
3. The fields that I'm asked to read are all that the verdict and the guard look at.
4. A constraint that mentions no changed field never causes a read: I'm asked only for fields that I'd
   be asked for if there were no such constraints.
5. Clearing a field removes it, and a field that I don't mention stays as it is.
6. I'm not asked for more fields than it takes to decide, and for none if my update decides alone.
7. A rejection doesn't mislead me: I have every problem that it calls certain, and at least one of
   those that it lists under `:one_of`.

## Other rules
- All the fields are asked for at once. There's no second round, even if one value would make another
  needless. They're listed in order of their names.
- An increment or an append reads its own field unless the constraints settle its kind, even if no
  constraint mentions it.
- An increment by 0, or an append of nothing, still creates a field that's absent.
- If a change doesn't fit its field, there's no new record, so no constraint counts as broken. While
  a change may not fit, a rejection lists it and the constraints under `:one_of`, even a constraint
  on another field. No field is read just to say why.
- Constraints' names needn't differ. A rejection lists a name once.
- Constraints that no record can meet aren't refused. No record is then valid, so plans mean nothing.
- In JSON, a value can't be an object, a number with a point or an exponent, or one of more than
  5,000 digits, which is the limit of `big`'s reader. Nor can its lists be nested much over 100 deep.
