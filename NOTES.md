# Notes

## Open questions about the spec
None.

## Rules that must always hold
1. If my stored record is valid, the final verdict is the one I'd get by loading all of it, applying
   the update and checking every constraint. That goes for an accept or a reject with no read, too, and
   whether I pass the complete record or cut it down to what the plan asks for.
2. The guard passes on a valid record exactly when my update is allowed on it, so a write under the
   guard can't spoil the record, whatever other writers did since I read it.
3. The paths that I'm asked to read are all that the verdict and the guard look at. They look into an
   object only if I'm asked for it whole, and that takes a constraint that compares it with an object.
4. A constraint that names no changed path, nor one inside or around one, never causes a read. It may
   change which reads are spared, but I'm asked only for what I'd be asked for if there were no such
   constraints. That outranks rule 6.
5. Clearing a field removes all of it. A change alters nothing outside its own path, except to create
   the objects around it, and a clear creates nothing.
6. I'm not asked for more paths than it takes to decide, and for none if my update decides alone.
7. A rejection doesn't mislead me: I have every problem that it calls certain, and at least one of
   those that it lists under `:one_of`.
8. A default never alters a value that's already in its field, even null, and merges nothing into it.
9. I'm not asked for a default's own field if as few other paths would decide, among those that rule 4
   allows. Where the verdict hangs on it and they wouldn't, I am.
10. An update never makes my record more than 100 deep, unless it already was.
11. A harmless update, such as a valid set, clear or default, or a raised cap, needs no read, whether
    its conditions share one constraint or have one each.

## Other rules
- An empty list or object is one level deep, and so is an append of nothing.
- A value in JSON that's over 100 deep by itself may be refused as a `json.Error`, and not as `TooDeep`.
- An object isn't loaded whole just to ask for fewer paths. `size.w` and `size.h` are asked for as two
  paths, unless the update leaves open how `size` compares with an object. Nor is one loaded whole
  to spare a default's own field.
- The search for the fewest paths has limits on its effort, which the caller can change, and it's no
  full integer solver. So it may read more than rules 6, 9 and 11 say, and the verdict is still right.
- Those limits apply to each clause, or each piece of a large one, and to each cluster of related
  fields. A whole plan's time has no cap.
- Numbers are whole and of any size, so an increment can't overflow. If storage has a range, write it
  as a constraint.
- All the paths are asked for at once. There's no second round, even if one value would make another
  needless. They're listed in order of their names, and none is inside one that's needed whole.
- An increment or an append reads its own field unless the constraints settle its kind, even if no
  constraint mentions it. The same goes for each path around any change but a clear.
- A default whose value would break a constraint is still allowed where its field is present.
- A path inside a default's field isn't the field itself, so it may be asked for in its place.
- An increment by 0, or an append of nothing, still creates a field that's absent, and the objects
  around it.
- If a change doesn't fit its field, there's no new record, so no constraint counts as broken. While
  a change may not fit, a rejection lists it and the constraints under `:one_of`, even a constraint
  on another field. No field is read just to say why.
- Where an untouched constraint settles how an object compares, the object may still be asked for whole,
  in place of paths inside it (rule 4). The guard then has a comparison that always passes.
- Any text is a path. An empty step, as in `a.` or `a..b`, is the member whose name is empty.
- An object's members are written in order of their names.
- Constraints' names needn't differ. A rejection lists a name once.
- Constraints that no record can meet aren't refused. No record is then valid, so plans mean nothing.
- In JSON, a value can't be a number with a point or an exponent, or one of more than 5,000 digits,
  which is the limit of `big`'s reader. Nor can its lists and objects be nested much over 100 deep.
- If an object in a value repeats a name, `json.decode_strict` refuses it and `json.decode` keeps the last.
