// Which of the page's two screens is showing.
import ./session

pub table Screen | label: Str {
  pack           | "Pack"
  calls          | "Loading calls"
}

pub var showing = Screen.pack

// Nothing stays selected, so that no key can move a case that's out of sight.
pub fn show(screen: Screen) {
  @showing = screen
  session.select(none)
}

// The browser's own Print gives the calls too, whichever screen it's chosen from.
task print_the_calls {
  loop {
    await Window.wait_for(["beforeprint"])
    show(:calls)
  }
}
