// Types into the editor with no terminal, for the tests of each screen.
import io
import json
import extra/term_ui as ui
import extra/tui { Event, Frame }
import ./app { App }
import ./document { Document }
import ./fixtures { describe, file_of, maple, plant_json, sample_json }
import ./listing { Listing, change_plant }
import ./plan_file { GroupEntry, PlanFile }
import ./view

pub const up = "\x1b[A"
pub const down = "\x1b[B"
pub const left = "\x1b[D"
pub const end = "\x1b[F"
pub const page_up = "\x1b[5~"
pub const page_down = "\x1b[6~"
pub const escape = "\x1b"
pub const backspace = "\x7f"
pub const ctrl_c = "\x03"
pub const ctrl_g = "\x07"
pub const ctrl_o = "\x0f"
pub const ctrl_q = "\x11"
pub const ctrl_r = "\x12"
pub const ctrl_s = "\x13"
pub const ctrl_t = "\x14"
pub const ctrl_u = "\x15"

// Gives North a group of A and D, which fills its window.
pub const make_group = "north\rnsmall\r\ra\rd\r"

pub data Driver { app: App, session: ui.Session = ui.Session.new((80, 24)) }

pub fn Driver.new(plant_source: Str? = none) -> Driver {
  Driver { app: App(open_document(plant_source)) }
}

// Opens plan.json and plant.json on the test's disk. `plant_source` replaces the plant file, and
// the small plant stands in for one that's missing.
pub fn open_document(plant_source: Str? = none) -> Document {
  if plant_source is not none or not io.exists("plant.json") {
    io.save("plant.json", plant_source else plant_json)
  }

  Document.open("plan.json", "plant.json")
}

// Puts these groups in the plan file, each under the name of its node.
pub fn write_plan(groups: [(Text, GroupEntry)]) {
  io.save("plan.json", json.encode(file_of(groups)))
}

// True if the plan file has just these groups, and no other node.
pub fn has_saved(groups: [(Text, GroupEntry)]) -> Bool {
  plan_file.decode(io.read("plan.json")) == file_of(groups)
}

// Starts an editor on these groups, once `change` has been made to the sample plant.
pub fn editor_on(groups: [(Text, GroupEntry)], change: fn(edit Listing)) -> Driver {
  write_plan(groups)
  io.save("plant.json", sample_json)
  change_plant(change)
  Driver()
}

// N101 of the sample plant is open, and this is the plan's only group.
pub fn editor_on_maple(group: GroupEntry) -> Driver {
  var editor = editor_on([(maple, group)], _ => {})
  _ = editor.press("maple\r")
  editor
}

pub fn Driver.north(self) -> List<Text> { describe(@app.document.plan, "North") }

// Like `north`, for the first node of the sample plant.
pub fn Driver.maple(self) -> List<Text> { describe(@app.document.plan, maple) }

pub fn Driver.frame(edit self) -> Frame {
  @session.render((edit provider) => with ui.View = edit provider { view.show(edit @app) })
}

// Returns the text of the screen after these keys.
pub fn Driver.press(edit self, keys: Str) -> Text {
  @session.send_keys(keys, uses_alt: false)
  @frame().text()
}

// Returns the selected row of the list that has the keys, with single spaces between its words.
pub fn Driver.selection(edit self) -> Text {
  ui.highlighted_text(@frame()).words().list().join(" ")
}

pub fn Driver.stranded(self, node: Text) -> List<GroupEntry> {
  @app.document.plan.stranded.groups_at(node).map(group => group.normalized())
}

pub fn Driver.to_mend(self) -> List<Text> { @app.document.to_mend.map(name => name.in_full()) }

// Returns the letters that are marked as having matched, from the top of the screen down.
pub fn Driver.matched_letters(edit self) -> List<Text> {
  @frame()
    .runs()
    .flat_map(row => row.filter(run => run.style.color is :yellow).map(run => run.text))
}

// True if the screen has this text, even if it has wrapped.
pub fn says(screen: Str, text: Str) -> Bool { screen.words().list().join(" ").contains(text) }

// Returns every key that's typed as text, or that anything but a box that opens unasked listens
// for.
pub fn everyday_keys() -> List<Event> {
  var keys: List<Event> = [:paste("y")]
  for letter in u8(' ')..=u8('~') { keys.push(:key(:char(Char(letter)), :plain)) }
  for letter in "abefhkuwy_".chars { keys.push(:key(:char(letter), :ctrl)) }  // an input's own
  for way in [
    "",
    "\t",
    ctrl_o,
    ctrl_q,
    escape,
    "{escape}d",
    "{escape}m",
    "{escape}c",
    "{escape}{escape}",
  ] {
    var editor = Driver()
    _ = editor.press("{make_group}{way}")
    for key in editor.session.active_events() { keys.push_unique(key) }
  }

  keys
}

// None of these keys does anything in the box that's open. Ctrl-G then closes it, with the groups
// and the plan file as they were.
pub fn Driver.expect_box_to_drop(edit self, keys: [Event]) {
  (screen, groups, file) = (@press(""), PlanFile.of_plan(@app.document.plan), io.read("plan.json"))
  for key in keys {
    @session.send_event(key)
    expect @frame().text() == screen
  }

  expect screen.contains("ctrl+g close") and not screen.contains("escape")
  expect not @press(ctrl_g).contains("ctrl+g") and not @session.has_quit()
  expect PlanFile.of_plan(@app.document.plan) == groups and io.read("plan.json") == file
}

// Ctrl-Q and Ctrl-C each quit, and ask first just if there are unsaved edits.
pub fn Driver.expect_quit_keys_to_work(edit self, has_edits: Bool) {
  expect @press(each(ctrl_q, ctrl_c)).contains("Save your edits before quitting?") == has_edits
  expect @session.has_quit() == not has_edits
  _ = @press("x")
  expect @session.has_quit()
}
