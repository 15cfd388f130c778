// Time is counted in microseconds. The claims spell these lengths out for themselves.

pub const micros_per_hour = 3_600_000_000
pub const micros_per_day = 24 * micros_per_hour
