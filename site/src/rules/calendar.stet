// Every time is in minutes since the midnight that began day 1.
pub const minutes_per_day = 24 * 60
