// Frequency bands and their limits.

pub const hour_ms = 3_600_000

// Radio ends at 3 THz.
pub type Hz = Int where 0 <= it <= 3_000_000_000_000
pub type LimitMs = Int where 0 <= it <= hour_ms

// The frequencies from `low_hz` up to `high_hz`, in which the laboratory may send for `limit_ms` in
// any hour. Bands may overlap each other.
pub data Band { name: Text, low_hz: Hz, high_hz: Hz, limit_ms: LimitMs } where low_hz < high_hz
