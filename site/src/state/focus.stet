// What the analyst is looking at. Each choice is fitted to the quotes as it's read, so it survives
// any change to them.
import ../drawing/viewport { Viewport }
import ../rules/calendar { Period }
import ./study

// With no quotes there's no chart, so any day will do.
pub live span = study.span else Period.between(0, 0)

pub live viewport = Viewport.of(@span)
pub live visible = @viewport.visible()
pub live is_close_up = @viewport.is_close_up()
