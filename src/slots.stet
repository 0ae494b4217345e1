// Everything that a receiver keeps is in a list of fixed size. The pool has a slot for each block,
// and the history one for each id. Queues and directories work on the slots of either.

pub type Slot = distinct u32

// A directory can multiply a hash by this many slots without overflow.
pub const max_slots = (1 << 31) - 1
