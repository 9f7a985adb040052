// Times and lengths of time are whole seconds, as they are for a switch.
pub const minute = 60
pub const hour = 60 * minute
pub const day = 24 * hour

// Any Unix time that the server's clock can show. That's a Moment's range, of about 18,000 years on
// each side of 1970, rounded up.
pub type ClockTime = Int where -577_000_000_000 <= it <= 577_000_000_000

// About 35,000 years. A function takes times within a few eons of 1970, so that its arithmetic
// can't overflow. It allows one more than its caller does, if that caller adds anything to them.
pub const eon = 1 << 40
