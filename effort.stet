// Keeps a search that can take exponential time from running for long.

// A step is about the work of looking at one check, or at one term of a sum.
pub type Effort { steps_left: Size }

pub fn Effort.new(steps: Size) -> Effort { Effort { steps_left: steps } }

pub fn Effort.spend(edit self, steps: Size) { @steps_left = max(@steps_left - steps, 0) }

pub fn Effort.is_spent(self) -> Bool { @steps_left == 0 }
