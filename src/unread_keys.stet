// A terminal spells many keys as Escape and then O or [. So if a name that begins that way is typed
// straight after Escape, both are lost, and the rest of the name would be taken for commands.
import extra/term_ui as ui
import extra/tui { Event }
import ./app { App }

// Stops the keys at any input that nothing else has taken, and that isn't a real key. A dialog has
// to call this too, as it hides events from the screen behind it.
pub fn watch(edit app: App) {
  ui.on_event(event => {
    match event {
      :unknown(bytes) if bytes.starts_with("\x1b") => stop(edit app)
      // The terminal is never asked for these, so they were typed.
      :focus_gained | :focus_lost | :answer(..) => stop(edit app)
      :key(:char('O' | '['), :alt) => stop(edit app)
      :key(:up | :down | :left | :right, :ctrl | :shift) => app.unused_arrow_at = ui.elapsed()
      else => return false
    }

    true
  })
}

// The longest wait between two letters of a name.
const typing_pause = 1s

// Escape and the Oa of Oak are also Ctrl-Up, and the same goes for Ob to Od and [a to [d. Such an
// arrow is harmless by itself, so the keys are only stopped if text follows. Returns whether they
// were.
pub fn stop_after_arrow(edit app: App, event: Event) -> Bool {
  arrow_at = app.unused_arrow_at.take() else return false
  is_name = event is :key(:char(_), :plain) and ui.elapsed() - arrow_at < typing_pause
  if is_name { stop(edit app) }
  is_name
}

fn stop(edit app: App) {
  app.stop(
    "What you typed couldn't be read, and the keys since then have been dropped. "
      + "If it began with Escape, pause after that key, or go on in lower case."
  )
}
