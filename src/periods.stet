// Time, as the ledger and the history count it.

// The time between two sweeps. No record or remembered id outlives a second sweep, so these can
// wrap around.
pub type Period = u32
