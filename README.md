# patchcheck

This package validates a change to a few fields of a large record, without loading the record. You give
it your constraints and an update. Assuming that the stored record is valid, it answers *accept*,
*reject* or *read these fields*. It also gives you a *guard*, which is a condition for your storage to
test as it writes. It does no input or output of its own.

## Checking an update
Add the package to a Stet program with `stet add DIR local/patchcheck`, where DIR is this folder. Then
make a `Schema` of your constraints, and ask it for a *plan* for each update. If the plan asks for
fields, fetch them and pass them to `decide`. Each comment after a `print` here shows what it prints.

```stet
import local/patchcheck { Constraint, Record, Schema, Update, Value }

fn main() {
  // Build this once. Constraints that an update doesn't touch add little to a plan's time.
  schema = Schema([
    Constraint {
      name: "within stock",
      condition: :compare(:number("reserved"), :at_most, :number("stock")),
    },
  ])

  restock = schema.plan(Update([("stock", :increment(3))]))
  Console.print("{restock.answer}")  // accept

  reserve = schema.plan(Update([("reserved", :set(Value.of_int(4)))]))
  Console.print("{reserve.answer}")  // read stock

  // Fetch reserve.fields() from storage. Leave out only those that the record doesn't have.
  fetched: Record = Map.of_pairs([("stock", Value.of_int(5))])
  match reserve.decide(fetched) {
    :accept => Console.print("write if {reserve.guard}")  // write if stock >= 4
    :reject(reason) => Console.print("refused: {reason}")
  }
}
```

**Always write under the guard,** in the same atomic step, as with SQL's `UPDATE … WHERE`. Another
writer may have changed the record since you read it. If storage can test the guard, you may also
skip the read altogether. demo/main.stet shows all of this, with two writers who race.

**Pass what you fetch nested as it's stored.** A field's name is a path, so if the plan asks for
`card.limit`, pass `{"card": {"limit": 10}}`. A value that's passed under its dotted name, as in
`{"card.limit": 10}`, counts as absent, which can give a wrong accept.

## What's proved
Stet's prover has shown that these hold for any constraints, update and limits, on flat and nested
records. The claims are in proved.stet, and on `Schema.plan`, `Update.new` and `Update.apply`.

If the stored record is valid, you can trust the answers:
- The final verdict is that of applying the update and checking every constraint. So is an accept or a
  reject that needs no read. It's enough to pass what the plan asks for, nested as it's stored.
- The guard passes exactly when the update is allowed, so any series of writes under their guards
  leaves the record valid. The guard looks only at what the plan asks for.
- If a rejection lists its problems as `:certain`, there's at least one, and they all apply. If it lists
  them under `:one_of`, at least one applies.

A plan's reads are bounded. A constraint is *touched* if it names a changed path, or one inside or
around it.
- A path is read only if it's one of these:
  - a field that's incremented or appended to
  - a path around a change other than a clear
  - a path that a touched constraint names, or one on the way from there to a change inside it
  - a field that's given a default, if a constraint names it or a path inside or around it
- A plan reads no more paths than that list has, not counting those that the update overwrites. Those
  are the set or cleared fields, and the paths inside any change but a default. So if that leaves none,
  there's no read. This limits only the count: an old total may be read in place of its parts, even
  though it's being set. (The search's answer is counted on every call, and set aside if it's larger.)
- An update is rejected with no read if it overwrites every field of a constraint, and so breaks it.
  That assumes that it fits at least one valid record.

Updates and records behave as this page says:
- `Update(…)` keeps each change that it's given, adds none, and fails only for a repeated field, one
  inside another or a change more than 100 deep. No update has any of those, however it was made.
- An update never makes a record more than 100 deep, unless it already was.
- Applying an update removes a cleared field. It alters nothing outside the changed paths, even a member
  whose name has a dot, except to create the objects around a change other than a clear.
- A default never alters a value that's already in its field, and gives an absent field its value. An
  update of just defaults is applied without fail if each step on their way is absent or an object.
- `schema.broken_by(record)` names just the constraints that a record breaks.
- Objects are equal exactly when they have the same members with equal values.

The proofs rest on the claims of Stet's own `big` and standard libraries. Neither they nor the tests
cover how your storage tests a guard and applies a change.

## What's only tested
- **It isn't proved that a plan reads the fewest fields,** nor that it reads none whenever the update
  alone decides. reads.tests checks both by trying every record, for small schemas of numbers, choices,
  texts, lengths, lists and objects two deep, whose fields may be absent, null or of another kind. Their
  sums have up to three fields, and no `:times`. Only an object that the plan needs whole counts as
  read whole.
- Once a constraint names a default's own field, that field is read only if as few other paths won't do.
  reads.tests checks that in the same way, for updates of one or two fields. With more, the search can
  run out of effort.
- A harmless update needs no read, however its conditions are grouped. harmless.tests draws valid sets,
  clears and defaults, a rising cap, and a move to a status that asks nothing new, for up to 130 fields.
- A field is needed whole only if a constraint compares it, or one around it, with an object. Fields
  cost no more reads in an object than outside one. schema.tests checks both.
- A plan reads only fields that it would read if there were no untouched constraints, and needs no more
  of them whole (schema.tests). A crowd of those on one field doesn't hide the rules about the fields
  to be read (untouched.tests).
- Examples check how precise a rejection is. The proof would allow a needlessly long `:one_of`.
- The claims share a few lines with the code, so those lines are only tested. They say what kind a value
  is, where a path splits, and what a check makes of an absent field (constraint.tests, path.tests and
  guard.tests).
- Nothing about JSON or a guard's text is proved. formats.tests pins the spelling of every check,
  condition and change, and depth.tests checks that a record which is 100 deep can be read back.
- The scripts in test/ time large schemas, long lists and texts, and wide or deep objects, and
  memory.tests checks how much memory a plan takes.
- It isn't proved that planning ends, or that it doesn't panic. A constraint or a stored value that's
  nested many thousands deep can overflow the stack.

The rest of this page is for reference, as you write constraints and translate guards.

## Records and updates
A `Record` maps names to values: `:null`, `:bool`, `:number`, `:text`, `:list` or `:object`. Numbers
are whole, so keep money in cents. They're of any size, so an increment can't overflow, and if your
storage has a range, write it as a constraint. `Object(map)` makes an object, which may be at any depth
and inside lists. Objects are equal if they have the same members with equal values, in any order.

**Every dot in a field's name steps into an object,** in constraints, updates, reads, guards and
rejections. A path is absent if a step on the way is absent or isn't an object, so paths never enter
lists. **There's no escape:** a member whose own name has a dot is kept and compared, but no path
reaches it. So in `{"address.city": "Oslo"}`, the field `address.city` is absent.

| Change | What it does |
|-|-|
| `:set(value)` | Stores the value, which may be `:null`, in place of all that was there. Nothing is merged. |
| `:clear` | Removes the field and all that's in it. That differs from setting it to `:null`, and from leaving it out. |
| `:increment(n)` | Adds to a number. An absent field counts as 0. |
| `:append(values)` | Adds items to the end of a list. An absent field counts as empty. |
| `:default(value)` | Stores the value, which may be `:null`, if the field is absent. If it holds anything, even `:null` or another kind of value, it stays as it is. Nothing is merged. |

An increment or an append to any other kind of value is rejected. Every change but a clear creates any
absent objects on its way, and is rejected if a step holds anything else, even `:null`. A clear always
fits and creates nothing, and clearing an object's last member leaves it empty. Your storage has to
apply changes as `update.apply(record)` does.

**A plan doesn't ask for a default's own field, unless the verdict hangs on it.** If `currency` has to
be "EUR" or "NOK" when it's present, a default of "EUR" is accepted with no read. A default of "XXX" is
allowed only where `currency` is there already, so it's read. So is a `limit` that's given a default
while `spent` is set and has to stay under it. Even then, other paths are asked for in its place if as
few will do, within the limits that are given below.

`Update(…)` fails with `RepeatedField` if a field is named twice, and with `OverlappingFields` if it
names both a path and one inside it. It fails with `TooDeep` if a change is **more than 100 deep.** That
counts the steps in its path, plus how deeply lists and objects nest in its value. A clear or an
increment adds nothing, and an append's items count as one list. Constraints' paths have no limit.

**Read an update from JSON with `Update.from_json`,** which fails with `OverlappingFields` and `TooDeep`
too. `json.decode<Update>` refuses the same updates, but can't name the paths. `Update.from_json`
keeps the last of a member that a value repeats, and replaces half a surrogate pair with U+FFFD. It
doesn't warn you of either.

## Nested records
A plan may ask for the paths around a change, to see that it fits. That doesn't mean loading all that's
in them. `plan.whole_fields()` lists those of `plan.fields()` that are needed whole, which takes a
constraint that compares a field with an object. **Where any other holds an object, you may leave out
its members,** except those that are asked for or are on the way to one. Always fetch a list as it is.
`decide` takes the record either complete or cut down like that.

```stet
import json
import local/patchcheck { Constraint, Record, Schema, Update, Value }

fn main() {
  sizes = json.decode<List<Value>>(`[{"w": 1, "h": 2}, {"w": 3, "h": 2}, {"w": 3, "h": 4}]`)
  schema = Schema([
    Constraint { name: "city", condition: :implies(:present("address"), :kind("address.city", :text)) },
    Constraint { name: "size", condition: :one_of("size", sizes) },
  ])

  zip = schema.plan(Update.from_json(`{"address.zip": {"set": "0150"}}`))
  Console.print("{zip.fields()} {zip.whole_fields()}")  // ["address"] []

  // The stored address may be huge. It's enough to say that it's an object.
  Console.print("{zip.decide(json.decode<Record>(`{"address": {}}`))}")  // accept
  Console.print("{zip.decide(Record())}")  // reject, as it breaks "city"

  width = schema.plan(Update.from_json(`{"size.w": {"set": 1}}`))
  Console.print("{width.fields()} {width.whole_fields()}")  // ["size"] ["size"]
  Console.print("{width.guard}")  // size has just {"h": 2} besides ["w"]
}
```

## Constraints
| Condition | Holds if |
|-|-|
| `:all(conditions)`, `:any(conditions)`, `:negate(c)`, `:implies(c, d)` | The usual logic says so. |
| `:present(field)` | The field is there, even as `:null`. |
| `:kind(field, kind)` | It's a `:null`, `:bool`, `:number`, `:text`, `:list` or `:object`. |
| `:one_of(field, values)` | It's one of the values. |
| `:compare(amount, relation, amount)` | One is `:less`, `:at_most`, `:equal`, `:at_least` or `:greater`. |
| `:same_text(field, field)` | Both are texts, and equal. |
| `:contains(field, value)`, `:distinct(field)` | It's a list with that item, or with no repeats. |
| `:items_of_kind(field, kind)`, `:items_among(field, values)` | It's a list of just such items. |

An amount is `:constant(n)`, `:number(field)`, `:text_length(field)` in Unicode code points,
`:list_length(field)`, `:sum(amounts)` or `:times(n, amount)`. A test or a comparison is false if a
field is absent or of the wrong kind, so for an optional field, write `:implies(:present(field), …)`.

`schema.broken_by(record)` checks a whole record. Use it on new records, and on old ones when you add
a constraint, because **a plan means nothing for a record that isn't valid.**

## Answers and guards
A rejection names constraints that would be `:broken`, and fields of the `:wrong_kind`. Those listed
under `:certain` all apply, though others may too. Under `:one_of`, at least one applies, and the
fields that were read didn't show which. A constraint only counts as broken if every change fits, so
while one may not, the two are listed under `:one_of`, even if they're about different fields.

A `Guard` is a tree of `:all`, `:any` and three sorts of check, which you can turn into your storage's
query language (see guard.stet). In a guard, a field that's absent or of another kind counts as 0 in
a sum and as empty in a test of items or members. No check is ever "unknown", so SQL needs `COALESCE`.
A guard names only the paths that the plan asks for, and paths inside those that are needed whole. Its
text is only for people, and `guard.passes(record)` tests it in memory.

Constraints, updates, records and guards can be read and written with `json`.

    {"name": "no overdraft", "condition": {"compare": [{"number": "balance"}, "at_least", {"constant": 0}]}}
    {"balance": {"increment": -30}, "note": "clear", "agent": {"set": null}, "currency": {"default": "EUR"}}

A guard is `{"all": [GUARD, …]}`, `{"any": [GUARD, …]}` or `{"check": CHECK}`. An empty `all` passes,
and an empty `any` doesn't.

| CHECK | Passes if |
|-|-|
| `{"field": ["a", TEST, true]}` | The field passes the test, or with `false`, if it doesn't. |
| `{"same_text": ["a", "b", true]}` | Both are texts and equal, or with `false`, if that isn't so. |
| `{"not_negative": {"terms": [TERM, …], "constant": "-30"}}` | The terms and the constant add up to 0 or more. |

A TEST is `"present"`, `{"kind": "text"}`, `{"equals": VALUE}`, `{"contains": VALUE}`, `"distinct"`,
`{"items_of_kind": "text"}`, `{"items_among": [VALUE, …]}` or `{"other_members": [[NAME, …], OBJECT]}`.
A TERM is `{"times": "2", "measure": "number", "field": "a"}`, and its measure may also be
`text_length`, `list_length` or `presence`, which is 1 if the field holds anything, even null, and 0 if
it's absent. A sum's numbers are in quotes, and a VALUE is plain JSON. A kind may be `"object"`.

`presence` comes from a default for a field that a constraint measures, whose value counts only where
the field is absent. After a default of 100, `limit` is `limit + 100 - 100 * presence(limit)`, and the
last term of that is:

    {"times": "-100", "measure": "presence", "field": "limit"}

`other_members` comes from a change inside an object that a constraint compares. It passes if the
field equals OBJECT once the members with those names are left out. A field that's absent or isn't an
object counts as `{}`. So this passes on a `size` of `{"h": 2}` or `{"h": 2, "w": 3}`:

    {"field": ["size", {"other_members": [["w"], {"h": 2}]}, true]}

## How few fields
A plan looks for the smallest set that settles the verdict on every valid record, among the fields
of the constraints that mention a changed field. So if ten parts add up to a total, and you increment
one and set the total, it reads only the old total. Other constraints can then strike fields off.
Adding one of those can change which fields are struck, but never goes beyond that first set.

**Conditions on many fields may share one constraint.** "If `status` is "live", then all of these" is
weighed a field at a time, as if each had its own, and so is what all of an `:any`'s alternatives ask
for. So setting one field to a valid value doesn't read its neighbors, and nor does raising their cap.

It uses what nesting implies, so if `address.city` is always present, `address` isn't read to see that
it's an object. A path that's needed whole counts as one, and none inside it is listed. But an object
isn't loaded whole just to ask for fewer paths, nor to spare a default's field.

## Limits
### Where a plan reads more than it has to
The search is NP-hard, so `schema.plan(update, Limits { steps: …, clauses: …, visits: … })` bounds the
work on each clause of a constraint, or each piece of a large one, and on each cluster of related fields.
Past a limit, a plan reads more than it had to, and the verdict is still right. These are the edges at
the default limits, where each part is at least 0 (limits.tests and untouched.tests):

| Constraint and update | Reads | Up to | Past that |
|-|-|-|-|
| If `status` is "done", parts add up to a total. Increment one, and set the total. | The old total and `status` | 29 parts | Every part. Raise `steps`. |
| Parts add up to a total. Set the total to -1. | Nothing | 48 parts | The old total. Raise `clauses`. |
| If `status` is "done", `weight` is at most `limit`. It's always at most `cap`, which is at most 10. Set `limit` to 20. | Nothing | 95 other constraints on `status` | It and `weight`. Raise `clauses`. |
| If `status` is "done", a text matches a short one. Set it to a long one. | `status` | About 2 MB | The short one too. Raise `steps`. |
| If `status` is one of some texts, optional fields are at most `cap`. Another constraint says that it's at least 0. Give one a default of 0. | Nothing | About 60 texts | It, `cap` and `status`. Raise `steps`. |
| Optional parts are at most 10 each. If all are present, they add up to at most 10 times their number. Give each a default of 5. | Nothing | 8 parts | Every part. Raise `steps`. |

Two more cases read more than they need:
- A default for an object whose 50 members are each at most `cap` reads 21 paths, where two would do.
- Setting a text that 15 others have to match reads them all, where any one would do.

The search also misses some facts at any limit, such as that a list of one item which contains `x` is
`[x]`, or those that depend on numbers being whole, as that packs of 3 and 5 can't make 7. Those are
commonest where constraints use `:times`.

### How long a plan takes
The limits don't cover a whole plan, whose time grows with the constraints that it touches. With
20,000 constraints (test/large.stet), plans took about:

| Update | Time |
|-|-|
| One or two fields, each with a few constraints | 0.1 ms, or 3 ms if the constraints are all linked |
| Every field, where the constraints are independent | 0.3 s |
| A limit or a status that every constraint depends on | 0.1 to 0.6 s |
| That status, if it has to be one of 5 values | 1 s (and 8 s for 200 values, timed by hand) |
| A cap that rises, where they're grouped as 1,000 constraints on optional sections | 0.7 s |
| 10,000 fields, where the constraints are all linked | 5 s |
| A default for every field (test/defaults.stet) | 0.1 to 1.3 s, or 3 to 5 s if each constraint names one other field too |

Times are about the same if those fields are in an object, and up to twice as long if a constraint
names that object (test/nested.stet). A change touches every constraint that names an object around it.
Each path on the way to a change costs about what a field does, so with no constraints, 100 sets that
are each 30 deep take 0.1 s (test/inside.stet).

One constraint can be slow too. Incrementing a field takes about 1 ms for each number that it's
forbidden to be, so 2 s for 2,000. A lower `clauses` shortens that.

Some appends are slow as well, and a client chooses how many items to send. Appending 1,000 tags under
2,000 constraints that exclude pairs of tags takes about half a minute. So does appending 50,000 items
under both `distinct` and `items_among`. A lower `steps` shortens both.
