// The list of groups to mend, which takes the place of the other screens while it's open.
import extra/term_ui as ui
import extra/tui { Run, Style }
import ./app { App }
import ./faults { GroupName }
import ./plan { Plan }
import ./widgets { hint }

// A line for the top of every screen.
pub fn banner(app: App) {
  count = app.document.to_mend.size
  if count == 0 { return }

  ui.label(" {count.with_commas()} to mend: ctrl+t lists them", style: Style { color: :red })
}

pub fn show(edit app: App) {
  opened = app.opened_group
  if opened is some(name) {
    ui.panel("Channels", height: :fill, () => label_list(edit app, name))
  } else {
    ui.panel("Groups to mend", height: :fill, () => group_list(edit app))
  }
}

fn group_list(edit app: App) {
  names = app.document.to_mend
  if names.is_empty() {
    hint("to mend", "Nothing to mend.")
  } else {
    app.mend_row =
      ui.list("to mend", names.size, app.mend_row, row => group_row(app.document.plan, names[row]))
  }

  if ui.is_pressed(:escape, help: "back") {
    app.close_list()
    ui.focus(app.earlier_focus)
  }

  if app.listed_group() is none { return }

  if ui.is_pressed(:enter, help: "open") {
    app.open_listed_group()
    if not app.is_list_open { ui.focus("groups") }
  }

  if ui.is_pressed(:char('m'), help: "modem") { app.ask_to_remodel(is_for_all: false) }
  if ui.is_pressed(:char('M'), help: "all") { app.ask_to_remodel(is_for_all: true) }
  if ui.is_pressed(:char('n'), help: "node") { app.ask_to_move() }
  if ui.is_pressed(:char('d'), help: "delete") { app.ask_to_delete_stranded() }
  if ui.is_pressed(:char('a'), help: "remove gone") { app.ask_to_remove_gone() }
}

// A row has the whole width to wrap in, since a group may have a great many reasons.
fn group_row(plan: Plan, name: GroupName) {
  ui.styled_text([
    Run { text: "{name.in_full()}: ", style: Style { bold: true } },
    Run { text: faults.reasons(plan, name), style: Style {} },
  ])
}

fn label_list(edit app: App, name: GroupName) {
  ui.text(heading(app, name), style: Style { bold: true })
  labels = app.labels()
  if labels.is_empty() {
    hint("labels", "No channels.")
  } else {
    app.label_row = ui.list("labels", labels.size, app.label_row, row => {
      label = labels[row]
      if faults.is_gone(app.document.plan.plant, name.node, label) {
        ui.text("{label} (gone)", style: Style { color: :red })
      } else {
        ui.text(label)
      }
    })
  }

  if ui.is_pressed(:escape, help: "back") { app.close_labels() }
  if labels.is_empty() { return }

  if ui.is_pressed(:char('d'), help: "remove") or ui.is_pressed(:delete) {
    app.remove_label(labels[app.label_row])
  }
}

fn heading(app: App, name: GroupName) -> Text {
  if app.is_stranded(name) { return "{name.in_full()} is stranded." }
  if name.find(app.document.plan) is none { return "{name.in_full()} has gone." }
  "{name.in_full()} has rejoined its node."
}
