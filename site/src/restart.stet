// Start over, and its Undo, which cover both the answers and the artist's pictures.
import widgets/toasts
import ./bench
import ./desk

pub action start_over() {
  overlap if running

  closed = if desk.is_example { none } else { bench.close_all() }
  cleared = desk.clear()
  message = match (cleared, closed) {
    (none, none) => return
    _ if desk.is_example => "The example is as it was."
    (_, none) => "Your answers were cleared."
    (none, _) => "Your pictures were closed."
    else => "Your answers were cleared, and your pictures closed."
  }

  if await toasts.show_with_button(message, "Undo", duration: 20s) {
    if cleared is some(answers) { desk.restore(answers) }
    if closed is some(pictures) { bench.reopen(pictures) }
  }
}
