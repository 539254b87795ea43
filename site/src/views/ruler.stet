// The ruler along the top of the chart, on which the two cursors slide.
import icons { Icon }

import ../rules/calendar { Period }
import ../state/cursors { Cursor }
import ../state/focus
import ../words

// A cursor that's off the chart waits at its edge, from where it can be pulled back.
live left = focus.viewport.edge(cursors.period.first).clamp(0.0, 1.0)
live right = focus.viewport.edge(cursors.period.last + 1).clamp(0.0, 1.0)

fn place_of(cursor: Cursor) -> F64 {
  if cursor == :first { @left } else { @right }
}

// Where the cursor and the pointer were when a drag began, and the period to go back to if it's
// called off.
data Drag { cursor: Cursor, place: F64, client_x: F64, before: Period }

pub view Ruler() {
  var drag: Drag? = none

  fn follow(event: PointerEvent) {
    held = @drag else return
    edge = held.place + (event.client_x - held.client_x) / event.width

    // A cursor lies between two days, and belongs to the one on its inner side.
    inward = (if held.cursor == :first { 0.5 } else { -0.5 }) / focus.viewport.days
    cursors.enclose(cursors.moved(held.before, held.cursor, focus.viewport.day_at(edge + inward)))
  }

  fn call_off() {
    if @drag.take() is some(held) { cursors.enclose(held.before) }
  }

  <div
    class="ruler"
    on.pointermove={follow(event)}
    on.pointerup={@drag = none}
    on.pointercancel={call_off()}
    on.keydown.escape={call_off()}
  >
    <div class="between" style.left="{100.0 * @left}%" style.width="{100.0 * (@right - @left)}%">
      <span>"{words.counted(cursors.period.length(), "day")} between the cursors"</span>
    </div>
    for cursor in Cursor.all {
      <Grip
        cursor={cursor}
        on.pointerdown={
          if event.button != 0 { return }
          @drag = Drag {
            cursor,
            place: place_of(cursor),
            client_x: event.client_x,
            before: cursors.period,
          }
        }
        on.pointermove={}
      />
    }
  </div>
}

view Grip(cursor: Cursor, ...div) {
  day = cursors.day_of(cursor)

  <div
    class="grip {cursor.name}"
    class.off-chart={not focus.visible.has(day)}
    style.left="{100.0 * place_of(cursor)}%"
    role="slider"
    tabindex="0"
    aria-label={cursor.label}
    aria-valuemin={focus.span.first}
    aria-valuemax={focus.span.last}
    aria-valuenow={day}
    aria-valuetext={words.with_year(day)}
    on.keydown={nudge(cursor, event)}
    ...
  >
    if day < focus.visible.first {
      <Icon name={icons.chevrons_left}/>
    } else if day > focus.visible.last {
      <Icon name={icons.chevrons_right}/>
    } else {
      <Icon name={icons.grip_vertical}/>
    }
  </div>
}

fn nudge(cursor: Cursor, event: KeyEvent) {
  now = cursors.day_of(cursor)
  day = match event.key {
    "ArrowLeft" | "ArrowDown" => now - 1
    "ArrowRight" | "ArrowUp" => now + 1
    "PageDown" => now - 30
    "PageUp" => now + 30
    "Home" => focus.span.first
    "End" => focus.span.last
    else => return
  }

  event.prevent_default()
  cursors.enclose(cursors.moved(cursors.period, cursor, focus.span.nearest(day)))
}

// Fades the lanes outside the cursors.
pub view Veils() {
  <div
    class="veil before"
    class.unseen={not focus.visible.has(cursors.period.first)}
    style.width="{100.0 * @left}%"
  ></div>
  <div
    class="veil after"
    class.unseen={not focus.visible.has(cursors.period.last)}
    style.width="{100.0 - 100.0 * @right}%"
  ></div>
}
