# Reviews

## 2027-01-08, after defaults were added (7546931)
No verdict or guard was wrong. Two bugs were seen, both with defaults: one of time, and one of reads.

### What was tried
All of it went through the public names and JSON, in a built caller.
- 30,000 random plans on 270,000 valid records, against a separate model. They had all five changes,
  nested and empty steps, 64-bit extremes and low limits. Verdicts, applied records and the guard's
  JSON (read as README.md says, on whole and cut-down records) all agreed with it.
- 30,000 more, with and without their untouched constraints, which never caused a read. The 17,000
  that had no default got the same answer and guard as before the ticket.
- 2,000 small schemas with defaults, against trying every record. Each plan read the fewest paths.
- 31 odd or malformed updates in JSON, including repeated fields.
- Some 50 everyday shapes of schema at growing sizes, often with sets in place of defaults to compare.

### Bugs
Both use the default `Limits`.

**1. One default for an object takes minutes to plan, and reads every member.** The constraint says
that if `p` is present, each of its optional members is at most `cap`. The update gives `p` a default.

    condition: {"implies": [{"present": "p"}, {"all": [RULE(f0), …, RULE(f499)]}]}
    RULE(f):   {"implies": [{"present": "p.f"}, {"compare": [{"number": "p.f"}, "at_most", {"number": "cap"}]}]}
    update:    {"p": {"default": {"f0": 1, …, "f499": 1}}}

The right answer is `read cap, p`, in seconds at most, since the update is allowed just where `p` is
present or `cap` is at least 1. That's what it answers for 20 members. A `set` of the same value takes
0.4 s, and README.md gives 3 to 5 s for 20,000 defaults whose constraints each name one other field.
What it did:

| Members | Time to plan | Paths read |
|-|-|-|
| 20 | 0.02 s | 2 |
| 50 | 0.14 s | 21 |
| 200 | 8 to 10 s | 202 |
| 500 | 106 s | 502 |
| 1,000 | 235 s | 1,002 |
| 2,000 | Stopped after 400 s | |

With each RULE as a constraint of its own, 2,000 members took 28 s, and 20,000 took 293 s and read
20,002 paths. The `set` there took 0.7 s and read only `cap`.

**2. Six harmless defaults are all read.** Six optional texts, `f0` to `f5`, have 1 to 100 characters,
and a live record needs all six. The update makes the record live, and fills in any that are missing.

    OK(f):     {"all": [{"compare": [{"text_length": "f"}, "at_least", {"constant": 1}]},
                        {"compare": [{"text_length": "f"}, "at_most", {"constant": 100}]}]}
    for each:  {"implies": [{"present": "f"}, OK(f)]}
    and one:   {"implies": [{"one_of": ["status", ["live"]]}, {"all": [OK(f0), …, OK(f5)]}]}
    update:    {"status": {"set": "live"}, "f0": {"default": "x"}, …, "f5": {"default": "x"}}

The right answer is `accept`, as every valid record allows it. README.md says that "a plan doesn't ask
for a default's own field, unless the verdict hangs on it", which is the point of the ticket. The
program answered `read f0, f1, f2, f3, f4, f5`. It accepts five fields, and 1,000 if the last
constraint is written once for each field. With numbers from 0 to 100, it goes wrong from seven fields.

NOTES.md lets a search that runs out of effort read more. But this is a small, everyday schema that's
not among README.md's edges, and raising `steps` hardly helps: 10 fields were still read at 10 times
the default, and 15 at 1,000 times, which took 28 s.

### Gaps for the owner to decide
Each is named in README.md or NOTES.md, and was tried.
- **A client's long path can stall or end the service.** With no constraints, a default at `a.a.a…`
  took 1 s at 1,000 steps, 21 s at 3,000 (a 6 KB update) and over 120 s at 10,000. At 30,000 it ran out
  of the 14 GB that it was allowed. That's steeper than the square. Depth was settled as unlimited, so
  each caller has to remember a limit of its own.
- **Passing what was fetched under its dotted names gives a wrong accept, with no warning.** If
  `a.limit` is present, `spent` is at most it. `{"a.limit": {"default": 100}, "spent": {"set": 50}}`
  reads `a` and `a.limit`. `decide` rejects `{"a": {"limit": 10}}`, but accepts `{"a": {}, "a.limit": 10}`,
  which is what pairing each of `fields()` with its value builds. A write under the guard is still safe.
- **Constraints that contradict each other aren't refused.** With `a` at least 5 and at most 3, an
  increment of -100 is accepted with no read.
- **`Update.from_json` can drop part of a value.** `{"a": {"default": {"x": 1, "x": 2}}}` stores
  `{"x": 2}`. It has no strict form, though README.md says to read updates with it.
- **A default that its constraint forbids reads its own field,** as NOTES.md's open question says. The
  verdicts were right.

## 2027-01-08, a second look, at the other four changes (e306713)
No verdict was wrong, and nothing panicked. Three bugs were seen, none of which needs a default: one of
reads, one of reads and time, and one of time. The code is the same as in the review above.

### What was tried
All of it went through the public names, in a built caller.
- Some 70 shapes of schema at growing sizes, mostly with several fields under one premise, or several
  constraints on one list. Untouched constraints around 1,000 changed fields added at most 1.5 s.
- 10,000 random schemas of 5 to 30 constraints, with `:times`, 64-bit extremes and random `steps`. Each
  verdict matched `apply` and `broken_by`, each guard came back from JSON, and no plan took a second.
- 50 odd or malformed constraints, updates and records in JSON. No malformed one was misread.
- `decide` and `apply` on a list and an object of 500,000 entries. The worst was 9 s, to name 2,000
  broken constraints that each search that list.
- README.md's two examples, in a program that got the package by `stet add`. They print what it says.

### Bugs
All use the default `Limits`. NOTES.md lets a search run out of effort, and puts no cap on a plan's time.
They're counted because none is among README.md's edges, and each is far from what its tables suggest.

**1. Setting one field to a valid value reads all the other fields of its constraint.** A live record
has seven fields, each with five choices. The update picks one of the choices for one of them.

    condition: {"implies": [{"one_of": ["status", ["live"]]}, {"all": [OK(f0), …, OK(f6)]}]}
    OK(f):     {"one_of": ["f", ["a", "b", "c", "d", "e"]]}
    update:    {"f0": {"set": "a"}}

The right answer is `accept`, with no read. The new value is allowed, and the rest were valid and don't
change. SPEC.md says that it "settles what it can from the update alone", and rule 6 says the same. The
program answered `read f1, f2, f3, f4, f5, f6, status`. It accepts with six fields, with 1,000 if each
has a constraint of its own, and with a default in place of the set. Raising `steps` hardly helps: at
100 times the default, 10 fields were all read after 14 s, and at 1,000 times, 11 were after 2 minutes.

Other everyday schemas do the same, where `accept` is right too:

| One constraint | Update | All the others are read from |
|-|-|-|
| The one above, with 2, 10 or 200 choices | The same | 13, 6 or 3 fields |
| If `p` is present, it's an object whose optional texts have 1 to 100 characters | Set `p.f0` to "x", or clear it | 12 members |
| A record is of one of three types, which share some such texts and have two more each | Set a shared one to "x" | 9 shared texts |
| If `status` is "live" or "sale", such texts are valid (and a second says that it's always one of those) | Set `status` to "sale" | 10 texts |

**2. Raising a cap reads the whole record, and can take minutes.** `cap` is a number. Each optional
section `s` has a constraint that its 20 optional members are at most `cap`.

    once:      {"kind": ["cap", "number"]}
    for each:  {"implies": [{"present": "s"}, {"all": [RULE(s.f0), …, RULE(s.f19)]}]}
    RULE(f):   {"implies": [{"present": "f"}, {"compare": [{"number": "f"}, "at_most", {"number": "cap"}]}]}
    update:    {"cap": {"increment": 1}}

The right answer is `accept`, since a higher cap breaks nothing. README.md says that "an increment in
the safe direction" needs no read, and gives 0.1 to 0.6 s for a limit that 20,000 constraints depend on.
With each RULE as a constraint of its own, it does accept, in 2 s for 1,000 sections. As written, one
section goes wrong from 13 members, and with 20 it did this:

| Sections | Time to plan | Paths read |
|-|-|-|
| 1 | 0.2 s | All 22 |
| 100 | 6 s | All 2,101 |
| 1,000 | 54 s | All 21,001 |
| 3,000 | 165 s | All 63,001, with a guard of 17 MB |

**3. An append takes a minute to plan where several constraints look at its list.** In both of these the
answer, `read l`, is right. It should come in about a second, as `l` is the only field. With `steps` at
1,000, the same answer took 0.5 s or less. A client chooses how many items to send.
- Some tags exclude each other. For each `i` under N, a constraint says
  `{"negate": {"all": [{"contains": ["l", "t<i>"]}, {"contains": ["l", "t<i+1>"]}]}}`. Appending the even
  tags to `l` took 2.6 s for an N of 100, 14 s for 500 and 64 s for 2,000. A set of them took 0.01 s.
- One constraint is `{"distinct": "l"}`, and another is `{"items_among": ["l", ["t0", …, "t99999"]]}`.
  Appending the last 50,000 took 69 s. With either constraint alone, it took 0.4 s or less.

### Gaps for the owner to decide
- **An accepted update can leave a record that can't be read back.** With no constraints, a set at a path
  of 102 steps (`a.a.a…`, some 200 bytes) is accepted. `apply` makes the record and `json.encode_deep`
  writes it, but `json.decode<Record>` then refuses all of it, with `"*": isn't valid`. NOTES.md gives
  both the unlimited path and the limit on nesting. README.md warns only of a long path's time and
  memory, which would let a caller settle on a limit well over 101.
- **Fields that have to match are all read, from 16 on.** If each of 15 fields is the `same_text` as
  `cur`, a set of `cur` reads all 15, where any one would do. Ten times the `steps` mends that, but 100
  times doesn't mend 50 fields.
- **`Update.from_json` alters a text with half a surrogate pair,** with no warning. `{"a": {"set": "\ud800"}}`
  stores U+FFFD. Like the repeated member above, there's no strict form to refuse it.
