# patchcheck

Validates a change to a few fields of a large record without loading the record. You give it your
constraints and an update. Assuming that the stored record is valid, it answers *accept*, *reject*
or *read these fields*, and gives you a guard for storage to test as it writes. It does no input or
output of its own.

Add it to a Stet program with `stet add DIR local/patchcheck`, where DIR is this folder.

```stet
import local/patchcheck { Constraint, Record, Schema, Update, Value }

fn main() {
  // Build this once. Constraints that an update doesn't touch add little to a plan's time.
  schema = Schema([
    Constraint {
      name: "within stock",
      condition: :compare(:number("reserved"), :at_most, :number("stock")),
    },
  ])

  restock = schema.plan(Update([("stock", :increment(3))]))
  Console.print("{restock.answer}")  // accept

  reserve = schema.plan(Update([("reserved", :set(Value.of_int(4)))]))
  Console.print("{reserve.answer}")  // read stock

  // Fetch reserve.fields() from storage. Leave out only those that the record doesn't have.
  fetched: Record = Map.of_pairs([("stock", Value.of_int(5))])
  match reserve.decide(fetched) {
    :accept => Console.print("write if {reserve.guard}")  // write if stock >= 4
    :reject(reason) => Console.print("refused: {reason}")
  }
}
```

**Always write under the guard,** in the same atomic step, as with SQL's `UPDATE … WHERE`. Another
writer may have changed the record since you read it. If storage can test the guard, you may also
skip the read altogether. demo/main.stet shows all of this, with two writers who race.

## Records and updates
A `Record` maps field names to values: `:null`, `:bool`, `:number`, `:text` or `:list`. Numbers are
whole and of any size, so keep money in cents. Records are flat. To use a nested one, name each leaf,
as in `address.city`, and change only leaves, since a dot means nothing here.

| Change | What it does |
|-|-|
| `:set(value)` | Stores the value, which may be `:null`. |
| `:clear` | Removes the field. That differs from setting it to `:null`, and from leaving it out. |
| `:increment(n)` | Adds to a number. An absent field counts as 0. |
| `:append(values)` | Adds items to the end of a list. An absent field counts as empty. |

An increment or an append to any other kind of value is rejected. `Update(…)` fails if a field is
named twice. Your storage has to apply changes as `update.apply(record)` does.

## Constraints
| Condition | Holds if |
|-|-|
| `:all(conditions)`, `:any(conditions)`, `:negate(c)`, `:implies(c, d)` | The usual logic says so. |
| `:present(field)` | The field is there, even as `:null`. |
| `:kind(field, kind)` | It's a `:null`, `:bool`, `:number`, `:text` or `:list`. |
| `:one_of(field, values)` | It's one of the values. |
| `:compare(amount, relation, amount)` | One is `:less`, `:at_most`, `:equal`, `:at_least` or `:greater`. |
| `:same_text(field, field)` | Both are texts, and equal. |
| `:contains(field, value)`, `:distinct(field)` | It's a list with that item, or with no repeats. |
| `:items_of_kind(field, kind)`, `:items_among(field, values)` | It's a list of just such items. |

An amount is `:constant(n)`, `:number(field)`, `:text_length(field)` in Unicode code points,
`:list_length(field)`, `:sum(amounts)` or `:times(n, amount)`. A test or a comparison is false if a
field is absent or of the wrong kind, so for an optional field, write `:implies(:present(field), …)`.

`schema.broken_by(record)` checks a whole record. Use it on new records, and on old ones when you add
a constraint, because **a plan means nothing for a record that isn't valid.**

## Answers and guards
A rejection names constraints that would be `:broken`, and fields of the `:wrong_kind`. Those listed
under `:certain` all apply, though others may too. Under `:one_of`, at least one applies, and the
fields that were read didn't show which. A constraint only counts as broken if every change fits, so
while one may not, the two are listed under `:one_of`.

A `Guard` is a tree of `:all`, `:any` and three sorts of check, which you can turn into your storage's
query language (see guard.stet). In a guard, a field that's absent or of another kind counts as 0 in
a sum and as empty in a test of items, and no check is ever "unknown", so SQL needs `COALESCE`. The
text of a guard is only for people. `guard.passes(record)` tests one in memory.

Constraints, updates, records and guards can be read and written with `json`.

    {"name": "no overdraft", "condition": {"compare": [{"number": "balance"}, "at_least", {"constant": 0}]}}
    {"balance": {"increment": -30}, "note": "clear", "agent": {"set": null}}

A guard is `{"all": [GUARD, …]}`, `{"any": [GUARD, …]}` or `{"check": CHECK}`. An empty `all` passes,
and an empty `any` doesn't.

| CHECK | Passes if |
|-|-|
| `{"field": ["a", TEST, true]}` | The field passes the test, or with `false`, if it doesn't. |
| `{"same_text": ["a", "b", true]}` | Both are texts and equal, or with `false`, if that isn't so. |
| `{"not_negative": {"terms": [TERM, …], "constant": "-30"}}` | The terms and the constant add up to 0 or more. |

A TEST is `"present"`, `{"kind": "text"}`, `{"equals": VALUE}`, `{"contains": VALUE}`, `"distinct"`,
`{"items_of_kind": "text"}` or `{"items_among": [VALUE, …]}`. A TERM is
`{"times": "2", "measure": "number", "field": "a"}`, and its measure may also be `text_length` or
`list_length`. A sum's numbers are in quotes, and a VALUE is plain JSON.

## How few fields
A plan looks for the smallest set that settles the verdict on every valid record, among the fields
of the constraints that mention a changed field. So if ten parts add up to a total, and you increment
one and set the total, it reads only the old total. Other constraints can then strike fields off.
Adding one of those can change which fields are struck, but never goes beyond that first set.

That search is NP-hard, so `schema.plan(update, Limits { steps: …, clauses: …, visits: … })` bounds
the work on each cluster of related fields. Past a limit, a plan reads more than it had to, and the
verdict is still right. These are the edges at the default limits, where each part is at least 0
(limits.tests, untouched.tests and test/large.stet):

| Constraint and update | Reads | Up to | Past that |
|-|-|-|-|
| Parts add up to a total. Increment one, and set the total. | The old total | At least 20,000 parts | |
| The same, but they add up only if `status` is "done". | It and `status` | 28 parts | Every part. Raise `steps`. |
| Parts add up to a total. Set the total to -1. | Nothing | 48 parts | The old total. Raise `clauses`. |
| Both of two statuses ask the same of some fields. Set the status. | Nothing | 49 fields | Some of them. Raise `clauses`. |
| If `status` is "done", some fields are at most `limit`. They're always at most 10. Set `limit` to 20. | Nothing | About 400 fields | Some or all. Raise `steps`. |
| If `status` is "done", `weight` is at most `limit`. It's always at most `cap`, which is at most 10. Set `limit` to 20. | Nothing | 95 other constraints on `status` | It and `weight`. Raise `clauses`. |
| If `status` is "done", a text matches a short one. Set it to a long one. | `status` | About 2 MB | The short one too. Raise `steps`. |

The search also misses some facts at any limit, such as that a list of one item which contains `x` is
`[x]`, or those that depend on numbers being whole, as that packs of 3 and 5 can't make 7. Those are
commonest where constraints use `:times`.

The limits don't cover a whole plan, whose time grows with the constraints that it touches. With
20,000 constraints (test/large.stet), plans took about:

| Update | Time |
|-|-|
| One or two fields, each with a few constraints | 0.1 ms, or 3 ms if the constraints are all linked |
| Every field, where the constraints are independent | 0.3 s |
| A limit or a status that every constraint depends on | 0.1 to 0.6 s |
| That status, if it has to be one of 5 values | 1 s (and 8 s for 200 values, timed by hand) |
| 10,000 fields, where the constraints are all linked | 5 s |

One constraint can be slow too. Incrementing a field takes about 1 ms for each number that it's
forbidden to be, so 2 s for 2,000. A lower `clauses` shortens that.

## What's proved
For any constraints, update and limits, and for calls that return (proved.stet, `Schema.plan` and
`Update.new`):
- On a valid record, the final verdict is that of applying the update and checking every constraint,
  given only the fields that the plan asks for. So is an accept or a reject that needs no read.
- On a valid record, the guard passes exactly when the update is allowed. Any series of writes under
  their guards leaves it valid. The guard looks at just the fields that the plan asks for.
- On a valid record, a rejection's `:certain` problems all apply, and there's at least one. Of those
  under `:one_of`, at least one applies. `broken_by` names just the constraints that a record breaks.
- A field is read only if it's incremented or appended to, or if some constraint mentions both it and
  a changed field.
- A plan reads no more fields than the update leaves open. Those are the ones that it increments or
  appends to, and the unchanged ones that share a constraint with a changed one. With none, there's no
  read. (The search's answer is counted on every call, and set aside if it's larger.)
- If an update sets or clears every field of a constraint, and so breaks it, it's rejected with no
  read. That's given some valid record that the update fits.
- `Update(…)` keeps each change that it's given, adds none, and fails only for a repeated field.
  Applying an update removes a cleared field, and leaves an unmentioned one as it was.

These rest on the claims of Stet's own `big` and standard libraries. They stop at Stet values, so they
don't cover JSON, or how your storage tests a guard.

## What's only tested
- That the fields are the fewest, and that a plan needs none whenever the update alone decides, as
  for an increment in the safe direction. Both are compared with trying every record, for small
  schemas of numbers, choices, texts, lengths and lists of items, whose fields may be absent, null or
  of another kind (reads.tests). Their sums have up to three fields, and no `:times`.
- That a plan reads only fields that it would read with no untouched constraints at all (schema.tests),
  and that a crowd of those on one field doesn't hide the rules about the fields to be read
  (untouched.tests).
- The time and memory for long lists and texts (test/bulky.stet and memory.tests).
- How precise a rejection is, by examples. The proof would allow a needlessly long `:one_of`.
- What kind a value is, and what a check makes of an absent field. The claims share those few lines
  with the code (guard.tests and constraint.tests).
- JSON, where the spelling of every check, condition and change is pinned (formats.tests), and the
  text of a guard.
- That planning ends, and doesn't panic. A condition that's nested many thousands deep can overflow
  the stack.
