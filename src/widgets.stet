// What several screens and boxes draw in the same way.
import idmap { Id }
import extra/term_ui as ui
import extra/tui { Style }
import ./app { App }
import ./picker { Remark }
import ./plan { Plan }
import ./plant { Node }

pub const name_placeholder = "Type part of a name, then Enter"
pub const box_width = 74
pub const refusal_style = Style { color: :red, bold: true }

// What came of the last key, and the keys that work now. It ends the screen, or else the dialog.
pub fn footer(app: App) {
  notice_line(app)
  ui.key_help()
}

pub fn notice_line(app: App) {
  if app.notice is some(notice) {
    color = if notice.is_refusal { refusal_style } else { Style { color: :green } }
    ui.text(notice.text, style: color)
  } else {
    ui.label("")
  }
}

// Stands in for an empty list under the same name, so that the focus stays where it is.
pub fn hint(name: Str, text: Str) {
  ui.control(name, _ => ui.label(text, style: Style { dim: true }))
}

// What's shown beside a node, in any list of them.
pub fn node_summary(plan: Plan, node: Id<Node>) -> Remark {
  groups = plan.groups_of(node)
  channels = plan.plant.lineup(node).size.with_noun("channel", "channels")
  too_wide = groups.count(id => plan.width_refusal(id) is not none)
  stranded = plan.stranded.groups_at(plan.plant.node(node).name).size
  var text = "{channels}, {groups.size.with_noun("group", "groups")}"
  if too_wide > 0 { text.add(", {too_wide} too wide") }
  if stranded > 0 { text.add(", {stranded} stranded") }
  if too_wide + stranded == 0 {
    Remark { text }
  } else {
    Remark { text, style: Style { color: :red } }
  }
}
