// Which of the page's tabs is open.
import ./cursors
import ./focus

pub table Screen | label: Str {
  findings       | "Chart"
  setup          | "Roads and measures"
  quotes         | "Quotes"
}

pub var current = Screen.findings

pub fn open(screen: Screen) { @current = screen }

// After the quotes have been swapped for others, the days that were chosen mean nothing.
pub fn forget_zoom_and_cursors() {
  focus.show_all()
  cursors.enclose(focus.span)
}

pub fn open_whole_chart() {
  forget_zoom_and_cursors()
  open(:findings)
}
