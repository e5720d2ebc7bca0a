// Keeps a search that can take exponential time from running for long.

// How hard a plan looks for fewer fields to read. Reaching a limit can cost reads, but it never
// changes a verdict.
pub data Limits {
  // The work that's allowed on each clause of a constraint, and on each cluster of related ones.
  steps: Size = 1_000_000,

  // How many clauses of other constraints are assumed at once. The nearest are chosen. Of those
  // that look only at the fields to be read, this many are tried for each field, and an object
  // brings this many of the clauses inside it into a cluster.
  //
  // It also bounds how large a clause may be, in three places:
  // - One about many fields is split only under a premise of up to this many checks.
  // - One about an object is assumed for each field in it only if it has up to this many checks.
  // - When a large cluster's clauses are tried one at a time, one that links a field to others is
  //   assumed only if it has up to this many fields.
  clauses: Size = 100,

  // How many clusters may look past one field to its neighbors. Later ones assume only what's said
  // of that field alone. Without this, each of thousands of fields that hang on one status would be
  // weighed against the same hundred others.
  visits: Size = 20,
}

// A step is about the work of looking at one check, one term of a sum or 64 bytes of a value.
pub type Effort { pub readonly steps_left: Size }

pub fn Effort.new(steps: Size) -> Effort { Effort { steps_left: steps } }

pub fn Effort.spend(edit self, steps: Size) { @steps_left = max(@steps_left - steps, 0) }

pub fn Effort.is_spent(self) -> Bool { @steps_left == 0 }
