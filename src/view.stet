// The frame of the screen, the list of nodes, and the keys that work everywhere.
import extra/term_ui as ui
import extra/tui { Event, Style }
import ./app { App }
import ./dialogs
import ./mend_view
import ./node_view
import ./unasked_box
import ./unread_keys
import ./widgets { footer, name_placeholder, node_summary }

// This runs again after every key, so the state only changes inside a handler.
pub fn show(edit app: App) {
  // Unless it saves or loads, a key only changes the groups of the node that's open. The
  // exception is a copy, which opens the node that it changes, as `dialogs.show` claims.
  claim if App.save never called and App.load never called and not old app.is_list_open {
    if App.copy_group never called {
      app.document.plan.differs_only_at(old app.document.plan, old app.node else app.node)
    } else {
      app.document.plan.differs_only_at_either(old app.document.plan, old app.node, app.node)
    }
  }

  ui.intercept_keys(event => {
    // A key that's dropped doesn't even clear the notice, which may say what became of a save.
    if unasked_box.drops(app, event) { return true }

    if not unasked_box.is_scrolled_by(app, event) { app.notice = none }
    unread_keys.stop_after_arrow(edit app, event) or handle_quit_key(edit app, event)
  })

  unread_keys.watch(edit app)
  title_bar(app)
  mend_view.banner(app)
  if app.is_list_open {
    mend_view.show(edit app)
  } else if app.node is none {
    node_list(edit app)
  } else {
    node_view.show(edit app)
  }

  if not app.is_covered() { footer(app) }
  if ui.is_pressed(:char('s'), mods: :ctrl) { _ = app.save() }
  if ui.is_pressed(:char('o'), mods: :ctrl) { app.ask_to_load() }
  dialogs.show(edit app)
  unasked_box.show(edit app)
  if ui.is_pressed(:char('t'), mods: :ctrl) { app.open_list(node_view.focused_control()) }
}

// Returns whether it took the key. This comes before any dialog, where Ctrl-C would otherwise drop
// the edits without asking.
fn handle_quit_key(edit app: App, event: Event) -> Bool {
  :key(:char(letter), :ctrl) = event else return false
  has_edits = app.document.has_unsaved_edits
  match letter {
    'c' if not has_edits or app.dialog is some(:quit) => return false
    'c' | 'q' if has_edits => app.ask_to_quit()
    'q' => ui.quit()
    else => return false
  }

  true
}

fn title_bar(app: App) {
  place = if app.node is some(node) { " › {app.document.plan.plant.node(node).name}" } else { "" }
  title = if app.is_list_open { " To mend" } else { " Nodes{place}" }
  ui.row(gap: 1, () => {
    ui.label(title, style: Style { bold: true }, width: :fill)
    if app.document.has_unsaved_edits { ui.label("[unsaved]", style: Style { color: :magenta }) }
    ui.label("ctrl+s save  ctrl+o load  ctrl+q quit", style: Style { dim: true })
  })
}

fn node_list(edit app: App) {
  plan = app.document.plan
  nodes = plan.plant.node_ids()
  choices = app.choices()
  ui.panel("Pick a node", height: :fill, () => {
    picked = app.node_picker.show("node", name_placeholder, choices, at => {
      node_summary(plan, nodes[at])
    })

    if picked is some(at) { app.open_node(nodes[at]) }
  })
}
