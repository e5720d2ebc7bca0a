# Reviews

## 2027-01-08, after defaults were added (7546931)
No verdict or guard was wrong. Two bugs were seen, both with defaults: one of time, and one of reads.

### What was tried
All of it went through the public names and JSON, in a built caller.
- 30,000 random plans on 270,000 valid records, against a separate model. They had all five changes,
  nested and empty steps, 64-bit extremes and low limits. Verdicts, applied records and the guard's
  JSON (read as README.md says, on whole and cut-down records) all agreed with it.
- 30,000 more, with and without their untouched constraints, which never caused a read. The 17,000
  that had no default got the same answer and guard as before the ticket.
- 2,000 small schemas with defaults, against trying every record. Each plan read the fewest paths.
- 31 odd or malformed updates in JSON, including repeated fields.
- Some 50 everyday shapes of schema at growing sizes, often with sets in place of defaults to compare.

### Bugs
Both use the default `Limits`.

**1. One default for an object takes minutes to plan, and reads every member.** The constraint says
that if `p` is present, each of its optional members is at most `cap`. The update gives `p` a default.

    condition: {"implies": [{"present": "p"}, {"all": [RULE(f0), …, RULE(f499)]}]}
    RULE(f):   {"implies": [{"present": "p.f"}, {"compare": [{"number": "p.f"}, "at_most", {"number": "cap"}]}]}
    update:    {"p": {"default": {"f0": 1, …, "f499": 1}}}

The right answer is `read cap, p`, in seconds at most, since the update is allowed just where `p` is
present or `cap` is at least 1. That's what it answers for 20 members. A `set` of the same value takes
0.4 s, and README.md gives 3 to 5 s for 20,000 defaults whose constraints each name one other field.
What it did:

| Members | Time to plan | Paths read |
|-|-|-|
| 20 | 0.02 s | 2 |
| 50 | 0.14 s | 21 |
| 200 | 8 to 10 s | 202 |
| 500 | 106 s | 502 |
| 1,000 | 235 s | 1,002 |
| 2,000 | Stopped after 400 s | |

With each RULE as a constraint of its own, 2,000 members took 28 s, and 20,000 took 293 s and read
20,002 paths. The `set` there took 0.7 s and read only `cap`.

**2. Six harmless defaults are all read.** Six optional texts, `f0` to `f5`, have 1 to 100 characters,
and a live record needs all six. The update makes the record live, and fills in any that are missing.

    OK(f):     {"all": [{"compare": [{"text_length": "f"}, "at_least", {"constant": 1}]},
                        {"compare": [{"text_length": "f"}, "at_most", {"constant": 100}]}]}
    for each:  {"implies": [{"present": "f"}, OK(f)]}
    and one:   {"implies": [{"one_of": ["status", ["live"]]}, {"all": [OK(f0), …, OK(f5)]}]}
    update:    {"status": {"set": "live"}, "f0": {"default": "x"}, …, "f5": {"default": "x"}}

The right answer is `accept`, as every valid record allows it. README.md says that "a plan doesn't ask
for a default's own field, unless the verdict hangs on it", which is the point of the ticket. The
program answered `read f0, f1, f2, f3, f4, f5`. It accepts five fields, and 1,000 if the last
constraint is written once for each field. With numbers from 0 to 100, it goes wrong from seven fields.

NOTES.md lets a search that runs out of effort read more. But this is a small, everyday schema that's
not among README.md's edges, and raising `steps` hardly helps: 10 fields were still read at 10 times
the default, and 15 at 1,000 times, which took 28 s.

### Gaps for the owner to decide
Each is named in README.md or NOTES.md, and was tried.
- **A client's long path can stall or end the service.** With no constraints, a default at `a.a.a…`
  took 1 s at 1,000 steps, 21 s at 3,000 (a 6 KB update) and over 120 s at 10,000. At 30,000 it ran out
  of the 14 GB that it was allowed. That's steeper than the square. Depth was settled as unlimited, so
  each caller has to remember a limit of its own.
- **Passing what was fetched under its dotted names gives a wrong accept, with no warning.** If
  `a.limit` is present, `spent` is at most it. `{"a.limit": {"default": 100}, "spent": {"set": 50}}`
  reads `a` and `a.limit`. `decide` rejects `{"a": {"limit": 10}}`, but accepts `{"a": {}, "a.limit": 10}`,
  which is what pairing each of `fields()` with its value builds. A write under the guard is still safe.
- **Constraints that contradict each other aren't refused.** With `a` at least 5 and at most 3, an
  increment of -100 is accepted with no read.
- **`Update.from_json` can drop part of a value.** `{"a": {"default": {"x": 1, "x": 2}}}` stores
  `{"x": 2}`. It has no strict form, though README.md says to read updates with it.
- **A default that its constraint forbids reads its own field,** as NOTES.md's open question says. The
  verdicts were right.
