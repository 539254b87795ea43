// What the analyst is looking at. Each choice is fitted to the quotes as it's read, so it survives
// any edit to them.
import ../drawing/viewport { Viewport }
import ../rules/calendar { Day, Period }
import ./study

// This is none while the chart shows everything.
var zoomed: Viewport? = none

// With no quotes there's no chart, so any day will do.
pub live span = study.span else Period.between(0, 0)

pub live viewport = (@zoomed else Viewport.of(@span)).within(@span)
pub live shows_all = @viewport == Viewport.of(@span)
pub live visible = @viewport.visible()
pub live is_close_up = @viewport.is_close_up()

pub fn show_all() { @zoomed = none }

pub fn show(wanted: Viewport) {
  @zoomed = wanted
  if @shows_all { show_all() }
}

// Zooms in on a day if that's in view, and otherwise on the middle of the chart.
pub fn zoom_to(days: F64, toward: Day) {
  show(
    Viewport.around(
      if @visible.has(toward) { Period.between(toward, toward) } else { @visible },
      days,
    )
  )
}

pub fn bring_into_view(day: Day) {
  if not @visible.has(day) {
    show(Viewport.around(Period.between(day, day), @viewport.days))
  }
}

pub fn move(anchor: F64, shift: F64, scale: F64) {
  show(@viewport.moved(@span, anchor, shift, scale))
}
