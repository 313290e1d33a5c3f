// Comparing a column with any time that a request may have.
import filters { Comparison, Filter }

pub const start_of_year_one = Moment.from_seconds(-62_135_596_800)

// db_query refuses a time in the year 0. So beside each column of times, a table has one with
// `_micros` after its name, which counts from 1970. No index serves that, so it's only used then.
pub fn compare(column: Str, comparison: Comparison, instant: Moment) -> Filter {
  if instant >= start_of_year_one { return filters.compare(column, comparison, :time(instant)) }
  filters.compare("{column}_micros", comparison, :int(instant.micros()))
}
