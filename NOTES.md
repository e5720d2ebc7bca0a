# Notes

## Open questions about the spec
None.

## Rules that must always hold
1. If my stored record is valid, the final verdict is the one I'd get by loading all of it, applying
   the update and checking every constraint. That goes for an accept or a reject with no read, too, and
   whether I pass the complete record or cut it down to what the plan asks for.
2. The guard passes on a valid record exactly when my update is allowed on it, so a write under the
   guard can't spoil the record, whatever other writers did since I read it.
3. The paths that I'm asked to read are all that the verdict and the guard look at. They look into an
   object only if I'm asked for it whole, and that takes a constraint that compares it with an object.
4. A constraint that names no changed path, nor one inside or around one, never causes a read. It may
   change which reads are spared, but I'm asked only for what I'd be asked for if there were no such
   constraints. That outranks rule 6.
5. A change alters nothing outside its own path, except to create the objects around it. A clear removes
   all of its field, and creates nothing. A default never alters a value that's already in its field,
   even null, and merges nothing into it.
6. Within the search's limits, which README.md gives, I'm not asked for more paths than it takes to
   decide, nor for a default's own field if as few other paths would do. I'm asked for none if my update
   decides alone. So a harmless update, such as a valid set, clear or default, or a raised cap, needs no
   read, whether its conditions share one constraint or have one each.
7. A rejection doesn't mislead me: I have every problem that it calls certain, and at least one of
   those that it lists under `:one_of`.
8. An update never makes my record more than 100 deep, unless it already was.

## Other rules
- All the paths are asked for at once, in order of their names. There's no second round, even if one
  value would make another needless.
- An increment or an append reads its own field unless the constraints settle its kind, even if no
  constraint mentions it. The same goes for each path around any change but a clear.
- A path inside a default's field isn't the field itself, so it may be asked for in its place.
- Where an untouched constraint settles how an object compares, the object may still be asked for whole,
  in place of paths inside it (rule 4). The guard then has a comparison that always passes.
- No field is read just to say why an update is rejected.
- Constraints' names needn't differ. A rejection lists a name once.
- Constraints that no record can meet aren't refused. No record is then valid, so plans mean nothing.
- An increment by 0, or an append of nothing, still creates a field that's absent, and the objects
  around it.
- Any text is a path. An empty step, as in `a.` or `a..b`, is the member whose name is empty.
- An empty list or object is one level deep, and so is an append of nothing.
- An object's members are written in order of their names.
- In JSON, a value can't be a number with a point or an exponent, or one of more than 5,000 digits,
  which is the limit of `big`'s reader. Nor can its lists and objects be nested much over 100 deep, so
  one that's over 100 deep by itself may be refused as a `json.Error`, and not as `TooDeep`.
- If an object in a value repeats a name, `json.decode_strict` refuses it and `json.decode` keeps the last.
