// Which of the page's tabs is open.

pub table Screen | label: Str {
  findings       | "Chart"
  setup          | "Roads and measures"
  quotes         | "Quotes"
}

pub var current = Screen.findings

pub fn open(screen: Screen) { @current = screen }
