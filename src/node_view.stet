// The screen for one node: its groups, the channels of the selected one, and the channels to add.
import idmap { Id }
import extra/term_ui as ui
import extra/tui { Run, Style, display_width }
import ./app { App }
import ./gauge { Reading }
import ./picker { Picker, Remark }
import ./plan { Group, Plan }
import ./plant { Channel }
import ./spectrum { exact_mhz, mhz }
import ./widgets { hint }

// A name that's longer than its column wraps.
const name_width = 24
const modem_width = 16

const group_columns = [
  ui.TableColumn { title: "Group", width: :at_most(name_width) },
  ui.TableColumn { title: "Modem", width: :at_most(modem_width) },
  ui.TableColumn { title: "Channels", width: :fit, align: :right },
  ui.TableColumn { title: "Span of window", width: :fit, align: :right },
  ui.TableColumn { title: "" },
]

const member_columns = [
  ui.TableColumn { title: "Label" },
  ui.TableColumn { title: "Center", width: :fit, align: :right },
]

const max_group_rows = 5

pub fn show(edit app: App) {
  claim app.has_kept_to_node(old app)

  // The panel also has two borders and a heading.
  max_height = max(max_group_rows, selected_height(app)) + 3
  ui.panel("Groups", height: :at_most(max_height), () => group_list(edit app))

  id = app.selected_group() else return ui.spacer()
  gauge.show_spectrum(app.document.plan, id)
  ui.row(height: :fill, () => {
    ui.panel("Add a channel", width: :weighted(2), () => channel_picker(edit app, id))
    ui.with_size((width, _) => {
      title = member_title(app.document.plan.group(id).name, width)
      ui.panel(title, height: :fill, () => member_list(edit app, width))
    })
  })
}

// Returns the name of the control that has the keys.
pub fn focused_control() -> Text {
  if ui.has_focus("channel") {
    "channel"
  } else if ui.has_focus("members") {
    "members"
  } else {
    "groups"
  }
}

// Returns how many rows the selected group's names take.
fn selected_height(app: App) -> Size {
  group = app.document.plan.group(app.selected_group() else return 0)
  modem = app.document.plan.plant.modem(group.modem)
  max(wrapped_height(group.name, name_width), wrapped_height(modem.name, modem_width))
}

fn wrapped_height(text: Str, width: Size) -> Size {
  tui.wrap([Run { text, style: Style {} }], width).size
}

// A title can't wrap, so a long name gets all the room between the corners and their spaces.
fn member_title(name: Str, panel_width: Size) -> Text {
  title = "In {name}"
  if display_width(title) <= panel_width - 4 { title } else { name }
}

fn group_list(edit app: App) {
  claim app.has_kept_to_node(old app)

  groups = app.groups()
  if groups.is_empty() {
    hint("groups", "This node has no groups yet. Press n to start one.")
  } else {
    app.group_row = ui.table_list(
      "groups",
      group_columns,
      groups.size,
      app.group_row,
      (row, column) => { group_cell(app.document.plan, groups[row], column) },
    )
  }

  if ui.is_pressed(:escape, help: "nodes") { app.close_node() }
  if ui.is_pressed(:char('n'), help: "new") { app.begin_group() }

  id = app.selected_group() else return
  if ui.is_pressed(:enter, help: "add channels") { ui.focus("channel") }
  if ui.is_pressed(:char('r'), help: "rename") {
    app.dialog = :rename(app.document.plan.group(id).name)
  }

  if ui.is_pressed(:char('m'), help: "modem") { app.dialog = :change_modem(Picker {}) }
  if ui.is_pressed(:char('c'), help: "copy") { app.ask_to_copy() }
  if ui.is_pressed(:char('d'), help: "delete") { app.dialog = :delete }
}

fn group_cell(plan: Plan, id: Id<Group>, column: Size) {
  group = plan.group(id)
  modem = plan.plant.modem(group.modem)
  match column {
    0 => ui.text(group.name)
    1 => ui.text(modem.name)
    2 => ui.label("{group.channels.size} of {modem.max_channels}", align: :right)
    3 => ui.label(Reading.of_group(plan, id).figures(), align: :right)
    else => Reading.of_group(plan, id).show_bar()
  }
}

fn channel_picker(edit app: App, id: Id<Group>) {
  plan = app.document.plan
  lineup = plan.plant.lineup(plan.node_of(id))
  choices = app.choices()
  picked = app.channel_picker.show(
    "channel",
    "Type part of a label or a frequency",
    choices,
    at => { prospect(plan, id, lineup[at]) },
  )

  if picked is some(at) { app.add_channel(lineup[at]) }
  if ui.is_pressed(:escape, help: "groups") {
    app.channel_picker = Picker {}
    ui.focus("groups")
  }

  if ui.is_pressed(:tab, help: "remove channels") { ui.focus("members") }
}

// Says what would happen if the channel were picked.
fn prospect(plan: Plan, id: Id<Group>, channel: Id<Channel>) -> Remark {
  refusal = plan.refusal(id, channel) else {
    span = plan.plant.span(plan.group(id).channels + [channel]) else panic("there's a channel")
    return Remark { text: "fits, span {mhz(span.width())} MHz", style: Style { color: :green } }
  }

  match refusal {
    :already_in_group => Remark { text: "in this group" }
    :too_many(_) => Remark { text: "group is full" }
    :too_wide(span, window) => Remark {
      text: "{mhz(span - window)} MHz too wide",
      style: Style { color: :red },
    }
    :not_carried | :lacks_labels(_) | :blank_name | :name_taken => Remark { text: refusal.reason() }
  }
}

// The borders, the scroll bar, and a frequency with the space before it.
const room_beside_label = 15

fn member_list(edit app: App, panel_width: Size) {
  if ui.is_pressed(:escape, help: "groups") { ui.focus("groups") }

  plant = app.document.plan.plant
  members = app.members()
  if members.is_empty() { return hint("members", "No channels yet.") }

  // The panel is narrow, so a long label gets its whole width, with the frequency below.
  is_stacked =
    members.any(id => display_width(plant.channel(id).label) > panel_width - room_beside_label)
  app.member_row = ui.table_list(
    "members",
    if is_stacked { member_columns[..1] } else { member_columns[..] },
    members.size,
    app.member_row,
    (row, column) => {
      channel = plant.channel(members[row])
      if column == 0 { ui.text(channel.label) }
      if column == 1 or is_stacked {
        ui.label("{exact_mhz(channel.center_khz)} MHz", align: :right)
      }
    },
  )

  if ui.is_pressed(:char('d'), help: "remove") or ui.is_pressed(:delete) {
    app.remove_channel(members[app.member_row])
  }
}
