// How much more work a search may do before it settles for a rougher answer. It's counted in the
// corners of a curve that could be visited in the same time.
pub type Effort { pub readonly left: Int }

pub fn Effort.new(corners: Int) -> Effort { Effort { left: corners } }

// For a search that's rough from its first step.
pub fn Effort.spent() -> Effort { Effort(0) }

// For work that's never cut short, so that nobody needs the count.
pub fn Effort.unlimited() -> Effort { Effort(Int.max_value()) }

pub fn Effort.spend(edit self, corners: Int) { @left -= corners }
pub fn Effort.is_spent(self) -> Bool { @left <= 0 }
