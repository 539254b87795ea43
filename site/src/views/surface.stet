// The part of the chart that can be dragged, pinched and scrolled.
import extra/gestures { Motion }

import ../state/focus
import ../state/pick

pub view Surface(children: view()) {
  var pointers = gestures.Pointers.new()

  fn move(event: PointerEvent) {
    if @pointers.move(event) is some(motion) {
      pick.end_preview()
      follow(motion, event.width)
    } else if @pointers.count() == 0 {
      preview(event)
    }
  }

  fn lift(event: PointerEvent) {
    is_tap = @pointers.lift(event)
    if not is_tap { return }
    preview(event)
    pick.keep_preview()
  }

  <div
    class="surface"
    role="group"
    aria-label="Gaps by day"
    tabindex="0"
    on.pointerdown={@pointers.press(event)}
    on.pointermove={move(event)}
    on.pointerup={lift(event)}
    on.pointerleave={pick.end_preview()}
    on.pointercancel={@pointers.cancel(event)}
    on.wheel={turn_wheel(event)}
    on.keydown={press_key(event)}
  >
    children()
  </div>
}

fn preview(event: PointerEvent) {
  pick.preview(focus.viewport.day_at(event.x / max(event.width, 1.0)))
}

fn follow(motion: Motion, width: F64) {
  if width > 0.0 {
    focus.move(motion.x / width, motion.dx / width, motion.scale)
  }
}

// A plain turn of the wheel is left to scroll the page.
fn wheel_motion(event: PointerEvent) -> Motion? {
  motion = gestures.wheel(event)
  if motion.scale == 1.0 and motion.dx.abs() <= motion.dy.abs() { none } else { motion }
}

// A page test's wheel doesn't carry the keys that are held, so Control is tried here.
expect wheel_motion(PointerEvent { dy: -100.0, ctrl: true }) is some(motion) and motion.scale > 1.0

fn turn_wheel(event: PointerEvent) {
  motion = wheel_motion(event) else return
  event.prevent_default()
  follow(motion, event.width)
}

fn press_key(event: KeyEvent) {
  if event.key is "ArrowUp" | "ArrowDown" { return }
  motion = gestures.key(event, 1.0, 1.0) else return
  event.prevent_default()
  follow(motion, 1.0)
}
