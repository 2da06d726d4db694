// The dialogs that the technician opens, each in a box above the screen.
import idmap { Id }
import extra/term_ui as ui
import extra/tui { Style }
import ./app { App }
import ./mend
import ./picker { Picker, Remark }
import ./plan { Group, Plan }
import ./plant { Modem, Node }
import ./search { Choice }
import ./spectrum { mhz }
import ./unread_keys
import ./widgets { box_width, footer, name_placeholder, node_summary }

pub fn show(edit app: App) {
  claim if App.save never called and App.load never called {
    if old app.dialog is some(:copy_group(_)) {
      app.has_copied_or_stayed(old app)
    } else {
      app.node == old app.node and (old app.is_list_open or app.has_kept_to_node(old app))
    }
  }

  dialog = app.dialog else return
  match dialog {
    :new_group(_) => box(edit app, "Modem model for the new group", new_group)
    :change_modem(_) => box(edit app, "Modem model for {selected_name(app)}", change_modem)
    :rename(_) => box(edit app, "Rename {selected_name(app)}", rename)
    :copy_group(_) => box(edit app, "Copy a group", copy_group)
    :delete => box(edit app, "Delete {selected_name(app)}?", current => {
      if ui.is_pressed(:char('y'), help: "delete") { current.delete_group() }
    })
    :delete_stranded => box(edit app, "Delete {app.mended_group().group}?", current => {
      ui.text("{current.mended_group().in_full()} is stranded.")
      if ui.is_pressed(:char('y'), help: "delete") { current.delete_stranded() }
    })
    :remodel(_, is_for_all) => box(edit app, remodel_title(app, is_for_all), remodel)
    :move_groups(_) => box(edit app, "Move a node's groups", move_groups)
    :remove_gone(count) => box(edit app, "Remove every gone channel?", current => {
      ui.text("That's {count.in_words()}. A group that's left empty is kept.")
      if ui.is_pressed(:char('y'), help: "remove") { current.remove_gone_channels(count) }
    })
    :load => box(edit app, "Drop your unsaved edits and load the plan file?", current => {
      if ui.is_pressed(:char('y'), help: "load") { current.load() }
    })
    :quit => box(edit app, "Save your edits before quitting?", current => {
      if ui.is_pressed(:char('s'), help: "save and quit") and current.save() { ui.quit() }
      if ui.is_pressed(:char('x'), help: "quit without saving") { ui.quit() }
    })
  }
}

fn selected_name(app: App) -> Text {
  app.document.plan.group(app.selected_group() else panic("the dialog is about a group")).name
}

fn box(edit app: App, title: Str, contents: fn(edit App)) {
  ui.dialog("dialog", title, width: :fixed(box_width), () => {
    contents(edit app)
    unread_keys.watch(edit app)
    if ui.is_pressed(:escape, help: "cancel") { app.dialog = none }
    if app.unasked_box is none { footer(app) }
  })
}

fn new_group(edit app: App) {
  claim app.has_kept_to_node(old app) and app.node == old app.node

  if edit app.dialog is some(:new_group(picker))
      and pick_modem(app.document.plan, edit picker, none) is some(modem) {
    app.add_group(modem)
  }
}

fn change_modem(edit app: App) {
  claim app.has_kept_to_node(old app) and app.node == old app.node

  group = app.selected_group()
  if edit app.dialog is some(:change_modem(picker))
      and pick_modem(app.document.plan, edit picker, group) is some(modem) {
    app.set_modem(modem)
  }
}

fn remodel_title(app: App, is_for_all: Bool) -> Text {
  if not is_for_all { return "Modem model for {app.mended_group().group}" }

  count = mend.count_of_model(app.document.plan, app.mended_model())
  "Modem model for {count.with_noun("group", "groups")} of {app.mended_model()}"
}

fn remodel(edit app: App) {
  claim app.node == old app.node and (old app.is_list_open or app.has_kept_to_node(old app))

  if edit app.dialog is some(:remodel(picker, is_for_all))
      and pick_modem(app.document.plan, edit picker, none) is some(modem) {
    app.remodel(modem, is_for_all)
  }
}

fn rename(edit app: App) {
  claim app.has_kept_to_node(old app) and app.node == old app.node

  if edit app.dialog is some(:rename(typed)) and ui.text_input("name", edit typed) {
    app.rename_group(typed)
  }
}

fn copy_group(edit app: App) {
  claim app.has_copied_or_stayed(old app)

  ui.text("Pick a node for a copy of {selected_name(app)}.")
  nodes = app.other_nodes()
  if edit app.dialog is some(:copy_group(picker))
      and pick_node(app.document.plan, edit picker, nodes) is some(node) {
    app.copy_group(node)
  }
}

fn move_groups(edit app: App) {
  claim app.node == old app.node and (old app.is_list_open or app.has_kept_to_node(old app))

  ui.text("{app.mended_group().node} has gone. Pick a node for all of its groups.")
  nodes = app.document.plan.plant.node_ids()
  if edit app.dialog is some(:move_groups(picker))
      and pick_node(app.document.plan, edit picker, nodes) is some(node) {
    app.move_groups(node)
  }
}

fn pick_node(plan: Plan, edit picker: Picker, nodes: [Id<Node>]) -> Id<Node>? {
  choices = nodes.map(id => Choice { name: plan.plant.node(id).name })
  nodes[try pick(edit picker, "target", choices, at => node_summary(plan, nodes[at]))]
}

// Models that can't bond `group` are marked.
fn pick_modem(plan: Plan, edit picker: Picker, group: Id<Group>?) -> Id<Modem>? {
  modems = plan.plant.modem_ids()
  choices = modems.map(id => Choice { name: plan.plant.modem(id).name })
  modems[try pick(edit picker, "modem", choices, at => modem_summary(plan, modems[at], group))]
}

fn modem_summary(plan: Plan, id: Id<Modem>, group: Id<Group>?) -> Remark {
  modem = plan.plant.modem(id)
  limits = "{modem.max_channels.with_noun("channel", "channels")} in {mhz(modem.window_khz)} MHz"
  if group is some(bonded) and plan.modem_refusal(bonded, id) is not none {
    Remark { text: "{limits}, too small for this group", style: Style { color: :red } }
  } else {
    Remark { text: limits }
  }
}

const picker_rows = 10

// Like `Picker.show`, but of a fixed height, so that the dialog keeps its size as the list narrows.
fn pick(edit picker: Picker, name: Str, choices: [Choice], remark: fn(Size) -> Remark) -> Size? {
  var picked: Size? = none
  ui.column(height: :fixed(picker_rows), () => {
    picked = picker.show(name, name_placeholder, choices, remark)
  })

  picked
}
