// Which days are on the chart. A day is one unit wide, so day 5 runs from 5.0 to 6.0.
import ../rules/calendar { Day, Period }

pub const fewest_days = 10.0

pub data Viewport { start: F64, days: F64 }

pub fn Viewport.of(period: Period) -> Viewport {
  Viewport { start: F64(period.first), days: F64(period.length()) }
}

pub fn Viewport.around(period: Period, wanted_days: F64) -> Viewport {
  days = max(wanted_days, fewest_days)
  Viewport { start: F64(period.first) + (F64(period.length()) - days) / 2.0, days }
}

// The nearest viewport that lies within the span.
pub fn Viewport.within(self, span: Period) -> Viewport {
  days = allowed_days(@days, span)
  Viewport { start: max(min(@start, F64(span.last + 1) - days), F64(span.first)), days }
}

fn allowed_days(days: F64, span: Period) -> F64 { min(max(days, fewest_days), F64(span.length())) }

// Magnifies by `scale` about the place `anchor`, and then slides the picture right by `shift`. Both
// are fractions of the chart's width.
pub fn Viewport.moved(self, span: Period, anchor: F64, shift: F64, scale: F64) -> Viewport {
  days = allowed_days(@days / scale, span)
  Viewport { start: @start + anchor * @days - (anchor + shift) * days, days }.within(span)
}

// Where a day begins, as a fraction of the chart's width.
pub fn Viewport.edge(self, day: Day) -> F64 { (F64(day) - @start) / @days }

pub fn Viewport.middle(self, day: Day) -> F64 { (F64(day) + 0.5 - @start) / @days }

// The days of which more than a sliver can be seen.
pub fn Viewport.visible(self) -> Period {
  Period.between(day_holding(@start + 0.001), day_holding(@start + @days - 0.001))
}

// The visible day that's nearest to a place, which may be off the chart.
pub fn Viewport.day_at(self, place: F64) -> Day {
  @visible().nearest(day_holding(@start + place * @days))
}

fn day_holding(point: F64) -> Day { point.floor().to_int() else panic("a viewport is finite") }

// Whether there's room to mark each quote and each trip.
pub fn Viewport.is_close_up(self) -> Bool { @days <= 125.0 }
