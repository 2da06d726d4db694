import system { FakeDisk }
import ./driver {
  Driver, backspace, ctrl_g, ctrl_o, ctrl_s, ctrl_t, down, editor_on, escape, write_plan,
}
import ./fixtures { entry, harbor, maple, standard }
import ./listing { change_plant }

with Fs, Disk, FileInfo, FileControl = FakeDisk.new()

// DS02 has moved out of the window of N101's BG2 and N102's BG1.
fn editor_with_wide_groups() -> Driver {
  editor_on(
    [
      (harbor, standard("BG1", "DS01 DS02")),
      (maple, standard("BG1", "DS01 DS03")),
      (maple, standard("BG2", "DS01 DS02")),
    ],
    plant => {
      plant.put_channel(maple, "DS02", 651_000)
      plant.put_channel(harbor, "DS02", 591_000)
    },
  )
}

test "every screen says how many groups there are to mend, and the list doesn't open by itself" {
  var editor = editor_with_wide_groups()
  screen = editor.press(each("", ctrl_s, "maple\r", "maple\r\r\t", "maple\rm", "maple\rd"))
  expect screen.contains("2 to mend: ctrl+t lists them") and not screen.contains("Groups to mend")
}

test "the list opens even if it's empty, and then no screen has a count" {
  var editor = Driver()
  expect not editor.press("").contains("to mend")
  screen = editor.press(ctrl_t)
  expect screen.contains("Nothing to mend.") and not screen.contains("lists them")
  expect editor.press("\radmMny") == screen
  expect editor.press(escape).contains("Pick a node")
}

test "Ctrl-T does nothing in a dialog" {
  var editor = editor_with_wide_groups()
  screen = editor.press("maple\r{each("d", "r", "m")}")
  expect editor.press(ctrl_t) == screen
}

test "each row has the node, the group and the span against the window" {
  var editor = editor_with_wide_groups()
  expect editor.press(ctrl_t).contains("2 to mend")
  expect editor.selection() == "{maple}, BG2: a span of 102 MHz is over the 96 MHz window"
  _ = editor.press("{down}{ctrl_t}")
  expect editor.selection() == "{harbor}, BG1: a span of 114 MHz is over the 96 MHz window"
}

test "Escape goes back to where I was" {
  var editor = editor_with_wide_groups()
  way = each("r{down}", "maple\r{down}", "maple\r\rds1{down}", "maple\r\r\t{down}", "old\r")
  _ = editor.press("{way}{ctrl_s}x{backspace}")
  (screen, focus) = (editor.press(down), editor.session.focused_name())
  selection = editor.selection()
  _ = editor.press("{ctrl_t}{down}")
  expect editor.press(escape) == screen and editor.selection() == selection
  expect editor.session.focused_name() == focus
}

test "Enter on a group that's too wide opens its node, with the group selected" {
  var editor = editor_with_wide_groups()
  way = each("", "harbor\r", "harbor\r\rds", "maple\r\r\t")
  expect editor.press("{way}{ctrl_t}\r").contains("› {maple}")
  expect editor.selection().starts_with("BG2 Standard 8x4 2 of 8 102 of 96 MHz")
  expect editor.press("mwide\r").contains("1 to mend")
  expect editor.maple() == ["BG1 Standard 8x4: DS01 DS03", "BG2 Wideband 24x8: DS01 DS02"]
}

test "the selected row stays through a save or a load that lists another above it" {
  var editor = editor_with_wide_groups()
  _ = editor.press("{ctrl_t}{down}")
  change_plant(plant => plant.put_channel(maple, "DS03", 657_000))
  expect editor.press(each(ctrl_s, ctrl_o)).contains("3 to mend")
  expect editor.selection().starts_with("{harbor}, BG1") and not editor.app.is_covered()
}

test "a box says if a save takes away the selected row, and the next keys don't reach another" {
  var editor = editor_with_wide_groups()
  _ = editor.press(ctrl_t)
  change_plant(plant => plant.put_channel(maple, "DS02", 561_000))
  if each(true, false) {
    expect editor.press("{ctrl_s}\rdy{escape}").contains("{maple}, BG2 has left the list to mend.")
    _ = editor.press(ctrl_g)
  } else {
    _ = editor.press(ctrl_o)
  }

  expect editor.selection().starts_with("{harbor}, BG1") and not editor.app.is_covered()
}

test "one box says what a save has taken from the list, and from the node behind it" {
  var editor = editor_with_wide_groups()
  _ = editor.press("harbor\r{ctrl_t}")
  write_plan([(maple, standard("BG1", "DS01 DS03"))])
  has_node_gone = each(true, false)
  if has_node_gone { change_plant(plant => plant.drop_node(harbor)) }

  screen = editor.press(ctrl_s)
  expect screen.contains("{maple}, BG2 has left the list to mend.")
  expect screen.contains(if has_node_gone { "{harbor} has gone" } else { "changed or deleted BG1" })
  expect editor.press("{ctrl_g}{escape}").contains("Pick a node") == has_node_gone
}

test "a box says once that a save has stranded the selected row, which stays selected" {
  var editor = editor_with_wide_groups()
  _ = editor.press("{each("", "harbor\r")}{ctrl_t}{down}")
  change_plant(plant => plant.retire_channel(harbor, "DS02"))
  expect editor.press("{ctrl_s}dy").count("{harbor}, BG1 is stranded") == 1
  _ = editor.press("{ctrl_g}{ctrl_s}")
  expect editor.selection() == "{harbor}, BG1: the node doesn't carry DS02"
}

type Length = Int where 0 <= it <= 120

test "the list and a group's labels show the whole of any name" (length: Length) {
  name = "{"#".repeat(length)}$"
  (node, group, way) = each(
    (name, standard("BG1", ""), ""),
    (maple, standard(name, "DS99"), ""),
    (maple, entry("BG1", name, ""), ""),
    (maple, standard("BG1", name), ""),
    (maple, standard("BG1", name), "\r"),
  )

  var editor = editor_on([(node, group)], _ => {})
  _ = editor.press("{ctrl_t}{way}")
  row = editor.selection()
  expect row.count("#") == length and row.contains("$") and not row.contains("…")
}

test "the list of nodes counts a node's stranded groups, even beside a long name" {
  name = "N101 {"#".repeat(40)}"
  var editor = editor_on(
    [
      (name, standard("BG1", "DS01 DS24")),
      (name, standard("BG2", "DS99")),
      (name, standard("BG3", "DS99")),
    ],
    plant => plant.rename_node(maple, name),
  )

  row = editor.selection()
  expect row.contains("25 channels, 1 group, 1 too wide, 2") and row.ends_with("stranded")
}
