// The farmer whose trips are showing. A field's entry is saved as the pointer goes down on
// something else, and if the page moved at that moment, the click would miss. So the old figures
// stay until the pointer is up.
import ../rules/trip { Farmer }
import ./choices

var held: Farmer? = none

pub live farmer = @held else choices.farmer

pub fn edit_farmer(make_edit: pure fn(edit Farmer)) {
  hold_during_press()
  choices.edit_farmer(make_edit)
}

pub action follow_press() {
  restart if running

  await release()
}

action hold_during_press() {
  restart if running

  @held = copy @farmer

  // A field hears of its entry just before the page hears of the press.
  await sleep(0s)
  if follow_press.running { await release() }
  @held = none
}

// A menu that opens can swallow the release, so this doesn't wait for long.
fn release() {
  _ = await race(() => await sleep(1s), () => await Window.wait_for(["pointerup", "pointercancel"]))
}
