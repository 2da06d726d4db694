import io
import system { FakeDisk }
import ./driver {
  Driver, backspace, ctrl_g, ctrl_o, ctrl_s, ctrl_t, ctrl_u, down, editor_on, end, escape,
  has_saved, says, write_plan,
}
import ./fixtures {
  add_group, describe, entry, harbor, maple, mill, plant_json, sample_json, standard,
}
import ./plan_file { GroupEntry }

with Fs, Disk, FileInfo, FileControl = FakeDisk.new()

// North is open, with a group of each modem model.
fn editor_with_groups() -> Driver {
  var document = Driver().app.document
  document.change(plan => {
    _ = add_group(edit plan, "North", "BG1", "Small", "A B")
    _ = add_group(edit plan, "North", "BG3", "Large", "A Far")
  })

  var editor = Driver { app: App(document) }
  _ = editor.press("north\r")
  editor
}

test "every group shows its span against its own modem's window" {
  var editor = editor_with_groups()
  screen = editor.press(down)
  expect screen.contains("12 of 24 MHz") and screen.contains("54 of 96 MHz")
  expect screen.contains("552 to 606 MHz, with 42 MHz to spare in the 96 MHz window.")
}

test "n asks for a modem model, and gives the group the first free name" {
  var editor = editor_with_groups()
  expect editor.press("n").contains("3 channels in 24 MHz")
  _ = editor.press("lg\r")
  expect editor.north() == ["BG1 Small: A B", "BG2 Large: ", "BG3 Large: A Far"]
  expect editor.app.group_row == 1
}

test "n doesn't ask if there's only one model" {
  small = `{"name": "Small", "window_khz": 24000, "max_channels": 3},`
  var editor = Driver(plant_json.replace(small, ""))
  expect editor.press("north\r").contains("no groups yet")
  _ = editor.press("n")
  expect editor.north() == ["BG1 Large: "]
}

test "r renames, a refused name can be corrected, and the selection follows the group" {
  var editor = editor_with_groups()
  expect editor.press("r{backspace}3\r")
    .contains("Not renamed: the node already has a group of that name.")
  expect not editor.press("{ctrl_g}0\r").contains("Not renamed")
  expect editor.north() == ["BG3 Large: A Far", "BG30 Small: A B"]
  expect editor.selection().starts_with("BG30 Small 2 of 3")
}

test "a name that can't be seen is refused, but one that only has such a character isn't" {
  var editor = editor_with_groups()
  unseen = each("\u{200b}", "\u{2060} \u{feff}")
  expect editor.press("r{ctrl_u}{unseen}\r").contains("Not renamed: a group needs a name.")
  expect editor.north()[0] == "BG1 Small: A B"
  _ = editor.press("{ctrl_g}{ctrl_u}A\u{200b}B\r")
  expect editor.north()[0] == "A\u{200b}B Small: A B"
}

test "a plan file that already has such a name loads, and is saved with it" {
  var editor = editor_on([(maple, standard("\u{200b}", "DS01"))], _ => {})
  expect editor.press("maple\r\rds02\r{ctrl_s}").contains("Checked and saved.")
  expect has_saved([(maple, standard("\u{200b}", "DS01 DS02"))])
}

test "such a name is kept through a copy and a move" {
  (placed, stranded) = (standard("\u{200b}", "DS01"), standard("\u{200b}", "DS02"))
  var editor = editor_on([(maple, placed), ("Gone", stranded)], _ => {})
  _ = editor.press("maple\rcharbor\r{ctrl_t}nmill\r{ctrl_s}")
  expect has_saved([(maple, placed), (harbor, placed), (mill, stranded)])
}

test "m changes the modem model, but not to one that can't bond the group" {
  var editor = editor_with_groups()
  expect editor.press("mlarge\r{down}m").contains("24 MHz, too small for this group")
  expect editor.press("\r").contains("Not changed: a span of 54 MHz is over the 24 MHz window.")
  expect editor.north() == ["BG1 Large: A B", "BG3 Large: A Far"]
}

test "d deletes a group only after y" {
  var editor = editor_with_groups()
  expect editor.press("d").contains("Delete BG1?")
  _ = editor.press("\r{escape}")
  expect editor.north().size == 2
  expect editor.press("{down}dy").contains("Deleted BG3.")
  expect editor.selection().starts_with("BG1")
  expect editor.press("dy").contains("no groups yet")
}

test "a channel goes to the selected group, though a save has taken in another above it" {
  var ours = editor_with_groups()
  _ = ours.press("{down}\r{ctrl_s}")
  var theirs = Driver()
  _ = theirs.press("north\rn\r{ctrl_s}")

  _ = ours.press("{ctrl_s}567\r")
  expect ours.north() == ["BG1 Small: A B", "BG2 Small: ", "BG3 Large: A C Far"]
}

test "a save that takes away the selected group says so, and the next keys don't reach another" {
  var ours = editor_with_groups()
  _ = ours.press(ctrl_s)
  var theirs = Driver()
  _ = theirs.press("north\rdy{ctrl_s}")

  screen = ours.press("{ctrl_s}dy")
  expect screen.contains("changed or deleted BG1.") and screen.contains("ctrl+g close")
  expect not ours.press(ctrl_g).contains("BG1") and ours.north() == ["BG3 Large: A Far"]
}

type Letter = a | b | c
type Row = Int where 0 <= it < 3

// Each group is named by its letter, and its channels are labeled by their capitals.
fn on_north(groups: Map<Letter, Set<Letter>>) -> List<(Text, GroupEntry)> {
  groups.map((name, channels) => {
    labels = channels.map(channel => channel.name.upper_ascii())
    (Text("North"), entry(name.name, "Small", labels.join(" ")))
  })
}

// Returns the selected group's name, and the label of the channel that d would remove from it.
fn selected_names(app: App) -> (Text, Text?)? {
  plant = app.document.plan.plant
  group = app.document.plan.group(try app.selected_group())
  member = plant.by_frequency(group.channels).get(app.member_row)
  (group.name, member.map(id => plant.channel(id).label))
}

test "whatever a save or a load takes in, the same group and channel stay selected" (
  before: Map<Letter, Set<Letter>>,
  after: Map<Letter, Set<Letter>>,
  rows: (Row, Row),
  is_save: Bool,
) {
  write_plan(on_north(before))
  var editor = Driver()
  _ = editor.press("north\r{down.repeat(rows.0)}\r\t{down.repeat(rows.1)}")
  (name, label) = selected_names(editor.app) else return

  write_plan(on_north(after))
  _ = editor.press(if is_save { ctrl_s } else { ctrl_o })
  channels = after.get(Letter.from_name(name) else panic("it's a letter"))
  is_still_there = channels is some(held)
    and (label is none or held.any(channel => channel.name.upper_ascii() == label))
  if channels is not none { expect selected_names(editor.app)?.0 == name }
  if is_still_there and label is not none { expect selected_names(editor.app) == (name, label) }

  // Nobody expects a save to take away what's selected, so a box has to stop the next keys.
  expect editor.app.is_covered() == (is_save and not is_still_there)
}

test "a save or a load takes in a node that the file lists with no groups" {
  write_plan([("North", entry("BG1", "Small", "A"))])
  var editor = Driver()
  io.save("plan.json", `{"nodes": {"North": []}}`)
  key = each(ctrl_s, ctrl_o)
  expect editor.press("north\r{key}").contains("changed or deleted BG1.") == (key == ctrl_s)
  expect editor.north().is_empty()
}

test "a dialog stays with its group, whatever is pressed or clicked behind it" {
  var editor = editor_with_groups()
  _ = editor.press(each("d", "r", "m", "c"))
  click_on_second_group = "\x1b[<0;3;5M\x1b[<0;3;5m"
  move = each(down, end, "\t{down}", click_on_second_group)
  _ = editor.press(move)
  expect editor.app.dialog is not none and editor.app.group_row == 0

  // With the dialog closed, the same move does select the other group.
  _ = editor.press("{escape}{move.trim_prefix("\t")}")
  expect editor.app.group_row == 1
}

test "a channel is picked by its label or its frequency, with the typed letters marked" {
  var editor = editor_with_groups()
  _ = editor.press("{down}\rwd")
  expect editor.matched_letters() == ["W", "d"]
  expect editor.press("\r").contains("Added Wide to BG3.")
  _ = editor.press("567")
  expect editor.matched_letters() == ["567"]
  _ = editor.press("\r")
  expect editor.north() == ["BG1 Small: A B", "BG3 Large: A C Wide Far"]
}

test "a label that the node lacks matches nothing, and Enter adds nothing" {
  (node, typed) = each((harbor, "ds13"), (mill, "ds09"), (maple, "ds25"))
  var editor = Driver(sample_json)
  expect editor.press("{node}\rnstd\r\r{typed}\r").contains("Nothing matches.")
  expect describe(editor.app.document.plan, node) == ["BG1 Standard 8x4: "]
}

test "a channel is first for a part of its label, its frequency, or both as two words" {
  var editor = Driver(sample_json)
  _ = editor.press("maple\rnstd\r\r{each("ds9", "ds09 603", "603", "603.000 MHz", "603000")}\r")
  expect editor.maple() == ["BG1 Standard 8x4: DS09"]
}

test "the end of a long label is shown, with the typed letters marked" {
  var editor = Driver(plant_json.replace("Far", "Integrated-Cable1/0/0:12"))
  _ = editor.press("north\rn\r\r:12")
  expect editor.matched_letters() == [":12"]
}

test "groups and channels whose long names only differ at the end can be told apart" {
  (first, second) = ("Integrated-Cable1/0/0:11", "Integrated-Cable1/0/0:12")
  write_plan([
    (maple, standard("Wideband-Cable1/0/0:1", "{first} {second}")),
    (maple, standard("Wideband-Cable1/0/0:2", "DS03")),
  ])

  var editor = Driver(sample_json.replace("DS01", first).replace("DS02", second))
  lines = editor.press("maple\r").lines()
  expect lines.any(line => line.contains("Wideband-Cable1/0/0:1") and line.contains("12 of 96 MHz"))
  expect lines.any(line => line.contains("Wideband-Cable1/0/0:2") and line.contains(" 6 of 96 MHz"))

  _ = editor.press("\r\t")
  expect editor.selection() == "{first} 555.000 MHz"
  _ = editor.press(down)
  expect editor.selection() == "{second} 561.000 MHz"
}

type Length = Int where 0 <= it <= 120
type Columns = Int where 80 <= it <= 160

test "the lists of groups and of a group's channels show the whole of any name" (
  length: Length,
  columns: Columns,
) {
  (replaced, way) = each(("BG1", ""), ("Small", ""), ("Far", "\r\t{down}"))
  name = "{"#".repeat(length)}$"
  write_plan([("North", entry("BG1", "Small", "A Far"))])
  io.save("plan.json", io.read_text("plan.json").replace(replaced, name))
  var editor = Driver(plant_json.replace(replaced, name))
  editor.session.resize((columns, 24))
  _ = editor.press("north\r{way}")
  row = editor.selection()
  expect row.count("#") == length and row.contains("$")

  // What's shown beside the name mustn't be cut to make room for it.
  expect not row.contains("…")
  expect row.contains(
    if replaced == "Far" { "603.000 MHz" } else { "2 of 3 54 of 24 MHz too wide" }
  )
}

test "the list says what each channel would do to the group" {
  var editor = editor_with_groups()
  _ = editor.press("\r")
  expect editor.selection() == "A 555.000 MHz in this group"
  _ = editor.press("d")
  expect editor.selection() == "D 573.000 MHz fits, span 24 MHz"
  _ = editor.press("{backspace}e")
  expect editor.selection() == "E 573.001 MHz 0.001 MHz too wide"
}

test "a channel that would break a rule is refused, with the reason" {
  var editor = editor_with_groups()
  expect editor.press("\re\r")
    .contains("Can't add E: a span of 24.001 MHz is over the 24 MHz window.")
  expect editor.press("{backspace}a\r").contains("Can't add A: it's already in the group.")
  expect editor.press("{backspace}c\rd\r")
    .contains("Can't add D: the modem bonds at most 3 channels.")
  expect editor.north()[0] == "BG1 Small: A B C"
}

test "two labels on one frequency are two channels, and are saved in the order of their labels" {
  var editor = editor_on([], plant => plant.put_channel(maple, "Twin", 555_000))
  expect says(editor.press("maple\rnstd\r\rtwin\rds01\r{ctrl_s}"), "2 of 8 6 of 96 MHz")
  expect has_saved([(maple, standard("BG1", "DS01 Twin"))])
}

test "Enter alone adds the next channel up" {
  var editor = Driver()
  _ = editor.press("north\rnlarge\r\r561\r\r\r")
  expect editor.north() == ["BG1 Large: B C Wide"]
}

test "d removes the selected channel, and never goes on to the group" {
  var editor = editor_with_groups()
  expect editor.press("\r\t{down}d").contains("Removed B from BG1.")
  expect editor.press("ddy").contains("No channels yet.")
  expect editor.north() == ["BG1 Small: ", "BG3 Large: A Far"]
}

test "Escape goes back a step at a time" {
  var editor = editor_with_groups()
  _ = editor.press("\r{each("far", "\t")}{escape}")
  expect editor.session.focused_name() == "groups" and editor.app.channel_picker.typed.is_empty()
  expect editor.press(escape).contains("Pick a node")
}
