// Limits the time that's spent looking for small holes. Opaque paint hides what it's cut around, so
// nothing beneath it has to search there again. Other paint doesn't, and each of thousands of fills
// under a page of text would search every letter. So all such paint shares one allowance.

// This is a few seconds of the steps that `large_rect.find` counts. Steps stand in for time, so
// that a list is always trimmed in the same way.
const allowance = 2_250_000_000

pub type Effort {
  pub is_limited: Bool = false,  // whether the current operation draws on the allowance
  steps_left: Int,
}

pub fn Effort.new(steps: Int = allowance) -> Effort { Effort { steps_left: steps } }

pub fn Effort.is_spent(self) -> Bool { @is_limited and @steps_left <= 0 }

pub fn Effort.spend(edit self, steps: Int) {
  if @is_limited { @steps_left -= steps }
}
