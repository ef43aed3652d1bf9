// Limits the time that's spent looking for small holes. Opaque paint hides what it's cut around, so
// nothing beneath it has to search there again. Other paint doesn't, and each of thousands of fills
// under a page of text would search every letter. So all such paint shares one allowance.

// This is a few seconds of the steps that `large_rect.find` counts. Steps stand in for time, so
// that a list is always trimmed in the same way.
const default_steps = 2_250_000_000

pub type Allowance { steps_left: Int }

// Whether a search for holes draws on the allowance.
pub type Effort = limited | unlimited

pub fn Allowance.new(steps: Int = default_steps) -> Allowance { Allowance { steps_left: steps } }

pub fn Allowance.is_spent(self) -> Bool { @steps_left <= 0 }

pub fn Allowance.spend(edit self, steps: Int) { @steps_left -= steps }
