// The two cursors. The page counts the trips that leave between them, and the chances that open.
import ../rules/calendar { Day, Period }
import ./focus

pub table Cursor | label: Str {
  first          | "First cursor"
  last           | "Last cursor"
}

// Cursors that enclose the whole span go on doing so as it grows.
const everything = Period { first: Int.min_value(), last: Int.max_value() }

var placed = everything

pub live period =
  Period.between(focus.span.nearest(@placed.first), focus.span.nearest(@placed.last))

pub fn day_of(cursor: Cursor) -> Day {
  if cursor == :first { @period.first } else { @period.last }
}

pub fn enclose(days: Period) {
  @placed = if days == focus.span { everything } else { days }
}

// A cursor that reaches the other pushes it along.
pub fn moved(from: Period, cursor: Cursor, day: Day) -> Period {
  match cursor {
    :first => Period { first: day, last: max(day, from.last) }
    :last => Period { first: min(day, from.first), last: day }
  }
}
