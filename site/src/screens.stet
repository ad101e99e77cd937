// Which of the screens is showing.

pub table Screen | label: Str {
  interviews     | "Interviews"
  queue          | "Queue"
  result         | "Result"
}

pub var current = Screen.queue

pub fn show(screen: Screen) { @current = screen }
