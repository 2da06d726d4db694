// The screen for one node: its groups, and their keys.
import idmap { Id }
import extra/term_ui as ui
import extra/tui { Style }
import ./app { App }
import ./picker { Picker }
import ./plan { Group, Plan }

const group_columns = [
  ui.TableColumn { title: "Group", width: :at_most(16) },
  ui.TableColumn { title: "Modem", width: :at_most(16) },
  ui.TableColumn { title: "Channels", width: :fit, align: :right },
]

pub fn show(edit app: App) {
  ui.panel("Groups", height: :fill, () => group_list(edit app))
  if ui.is_pressed(:escape, help: "nodes") { app.close_node() }
}

fn group_list(edit app: App) {
  groups = app.groups()
  if groups.is_empty() {
    ui.label("This node has no groups yet. Press n to start one.", style: Style { dim: true })
  } else {
    app.group_row = ui.table_list(
      "groups",
      group_columns,
      groups.size,
      app.group_row,
      (row, column) => { group_cell(app.plan, groups[row], column) },
    )
  }

  if ui.is_pressed(:char('n'), help: "new") { app.begin_group() }

  id = app.selected_group() else return
  if ui.is_pressed(:char('r'), help: "rename") { app.dialog = :rename(id, app.plan.group(id).name) }
  if ui.is_pressed(:char('m'), help: "modem") { app.dialog = :change_modem(id, Picker {}) }
  if ui.is_pressed(:char('d'), help: "delete") { app.dialog = :delete(id) }
}

fn group_cell(plan: Plan, id: Id<Group>, column: Size) {
  group = plan.group(id)
  modem = plan.plant.modem(group.modem)
  match column {
    0 => ui.label(group.name)
    1 => ui.label(modem.name)
    else => ui.label("{group.channels.size} of {modem.max_channels}", align: :right)
  }
}
