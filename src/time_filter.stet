// Comparing a column with any time that a request may have. db_query refuses a time in the year 0,
// so one of those is compared as microseconds since 1970.
import filters { Comparison, Filter }
import sql

pub const start_of_year_one = Moment.from_seconds(-62_135_596_800)

// No table stores the microseconds, so a query of stays selects these.
pub const arrived_at_micros: Sql = "(extract(epoch from arrived_at) * 1000000)::bigint"
pub const left_at_micros: Sql = "(extract(epoch from left_at) * 1000000)::bigint"

// The rows need the column's microseconds too, under its name and `_micros`. No index serves those,
// so they're used only for the year 0.
pub fn compare(column: Str, comparison: Comparison, instant: Moment) -> Filter {
  if instant >= start_of_year_one { return filters.compare(column, comparison, :time(instant)) }
  filters.compare("{column}_micros", comparison, :int(instant.micros()))
}
