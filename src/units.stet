// Times and lengths of time are whole seconds, as they are for a switch.
pub const minute = 60
pub const hour = 60 * minute
pub const day = 24 * hour
