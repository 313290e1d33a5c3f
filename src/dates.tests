// The dates that tests use. Each is in 2020, at midnight UTC.

// Day 1 is January 1.
pub fn day(n: Int) -> Moment { Moment.from_seconds(1_577_836_800) + 24h * (n - 1) }

pub const jan_1 = day(1)
pub const feb_1 = day(32)
pub const feb_10 = day(41)
pub const mar_1 = day(61)
pub const mar_2 = day(62)
pub const mar_3 = day(63)
pub const mar_4 = day(64)
pub const mar_5 = day(65)
pub const mar_15 = day(75)
pub const mar_30 = day(90)
pub const apr_1 = day(92)
pub const apr_2 = day(93)
pub const apr_3 = day(94)
pub const apr_5 = day(96)
pub const jun_1 = day(153)
pub const jun_2 = day(154)
pub const jul_1 = day(183)
pub const jul_2 = day(184)
pub const jul_3 = day(185)
