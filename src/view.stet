// The frame of the screen, the list of nodes, and the keys that work everywhere.
import extra/term_ui as ui
import extra/tui { Style }
import ./app { App }
import ./dialogs
import ./node_view
import ./picker { Remark }
import ./search { Choice }

// This runs again after every key, so the state only changes inside a handler.
pub fn show(edit app: App) {
  ui.intercept_keys(_ => {
    app.notice = none
    false
  })

  title_bar(app)
  if app.node is none { node_list(edit app) } else { node_view.show(edit app) }
  if app.dialog is none { dialogs.footer(app) }
  if ui.is_pressed(:char('q'), mods: :ctrl, help: "quit") { ui.quit() }
  dialogs.show(edit app)
}

fn title_bar(app: App) {
  place = if app.node is some(node) { " › {app.plan.plant.node(node).name}" } else { "" }
  ui.label(" Bonding groups{place}", style: Style { bold: true })
}

fn node_list(edit app: App) {
  plan = app.plan
  nodes = plan.plant.node_ids()
  choices = nodes.map(node => Choice { name: plan.plant.node(node).name })
  ui.panel("Pick a node", height: :fill, () => {
    picked = app.node_picker.show("node", "Type part of a name, then Enter", choices, at => {
      channels = plan.plant.lineup(nodes[at]).size.with_noun("channel", "channels")
      groups = plan.groups_of(nodes[at]).size.with_noun("group", "groups")
      Remark { text: "{channels}, {groups}" }
    })

    if picked is some(at) { app.open_node(nodes[at]) }
  })
}
