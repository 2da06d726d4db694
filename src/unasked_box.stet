// The box that the editor opens by itself, on top of the screen and of any dialog. Keys that were
// typed ahead arrive before anybody has seen it, so it only takes keys that can't have been meant
// for anything else, and those that scroll its text.
import extra/term_ui as ui
import extra/tui { Event }
import ./app { App, SelectionLoss }
import ./widgets { box_width, notice_line, refusal_style }

// True if nothing at all may get this key. With no box open, that's only so of Ctrl-G.
pub fn drops(app: App, event: Event) -> Bool {
  box = app.unasked_box else return event is :key(:char('g'), :ctrl)
  match event {
    :key(:char('g' | 'q' | 'c'), :ctrl) => false
    :key(:char('r'), :ctrl) => box is not :conflict(_)
    else => not is_scrolled_by(app, event)
  }
}

pub fn is_scrolled_by(app: App, event: Event) -> Bool {
  app.unasked_box is not none and event is :key(:up | :down | :page_up | :page_down, :plain)
}

// This has to be drawn after any dialog, to be on top.
pub fn show(edit app: App) {
  // Unless Ctrl-R saves, no key here changes a group or opens another node.
  claim if App.save never called {
    identical(app.document, old app.document) and app.node == old app.node
  }

  box = app.unasked_box else return
  match box {
    :conflict(conflict) => frame(edit app, "Not saved", current => {
      ui.text("Somebody else has saved different groups for {conflict.node}.")
      if ui.is_pressed(:char('r'), mods: :ctrl, help: "replace theirs with yours") {
        current.overrule(conflict)
      }
    })
    :selection_lost(losses) => frame(edit app, loss_title(losses), _ => {
      for loss in losses { ui.text(loss_sentence(loss)) }
    })
    :stopped(reason) => frame(edit app, "Stopped", _ => ui.text(reason, style: refusal_style))
  }
}

// Only the text scrolls, so that the way out stays in view.
fn frame(edit app: App, title: Str, contents: fn(edit App)) {
  ui.dialog("unasked", title, width: :fixed(box_width), () => {
    if ui.is_pressed(:char('g'), mods: :ctrl, help: "close") { app.close_unasked_box() }
    ui.scroll("text", height: :fit, () => {
      contents(edit app)
      notice_line(app)
    })

    ui.key_help()
  })
}

fn loss_title(losses: [SelectionLoss]) -> Text {
  if losses.any(loss => loss is :node_gone(_)) {
    "The node has gone"
  } else {
    "The selection has moved"
  }
}

fn loss_sentence(loss: SelectionLoss) -> Text {
  match loss {
    :node_gone(name) => "{name} has gone from the plant."
    :group_changed(group) => "Somebody else has changed or deleted {group}."
    :stranded(name) => "{name.in_full()} is stranded, and is in the list to mend."
    :row_gone(name) => "{name.in_full()} has left the list to mend."
    :label_gone(name) => "Somebody else has changed or deleted {name.in_full()}."
  }
}
