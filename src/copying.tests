// A group is copied by its keys.
import system { FakeDisk }
import ./driver {
  Driver, ctrl_g, ctrl_s, ctrl_u, down, editor_on, editor_on_maple, escape, has_saved, says,
}
import ./fixtures { describe, entry, harbor, maple, mill, old_town, sample_json, standard }
import ./plan_file { GroupEntry }

with Fs, Disk, FileInfo, FileControl = FakeDisk.new()

fn first_three() -> GroupEntry { standard("BG1", "DS01 DS02 DS03") }

test "the dialog names the group and lists the other nodes, and Escape cancels" {
  var editor = editor_on_maple(first_three())
  screen = editor.press("c")
  expect screen.contains("Pick a node for a copy of BG1.")
  listed = [maple, harbor, mill, old_town].map(name => screen.contains("│ {name}"))
  expect listed == [false, true, true, true]

  closed = editor.press(escape)
  expect closed.contains("› {maple}") and not closed.contains("[unsaved]")
  expect not editor.app.is_covered() and editor.selection().starts_with("BG1")
}

test "c does nothing with no group selected" {
  var editor = editor_on_maple(first_three())
  screen = editor.press("{escape}mill\r")
  expect editor.press("c") == screen and not screen.contains("c copy")
}

test "c says so if the plant has no other node" {
  var editor = editor_on([(maple, first_three())], plant => plant.nodes.truncate(1))
  screen = editor.press("maple\rc")
  expect screen.contains("Not copied: the plant has no other node.")
  expect editor.app.unasked_box is some(:stopped(_))
  expect editor.app.dialog is none and not screen.contains("[unsaved]")
}

test "c is only a letter while channels are being added, and does nothing among a group's own" {
  var editor = editor_on_maple(first_three())
  _ = editor.press(each("\rc", "\r\tc"))
  expect not editor.app.is_covered()
}

test "the nodes are ranked and marked by the typed letters, and the arrows choose" {
  var editor = editor_on_maple(first_three())
  _ = editor.press("ctown")
  expect editor.matched_letters() == ["Town"]
  expect editor.press("{ctrl_u}{down}\r").contains("Copied BG1 to {mill} as BG1.")
}

test "Enter does nothing after a mistyped node, which can then be typed again" {
  group = standard("BG1", "DS01 DS09")
  var editor = editor_on_maple(group)
  screen = editor.press("chrabor\r")
  expect screen.contains("Copy a group") and screen.contains("Nothing matches.")
  expect not screen.contains("ctrl+g") and not screen.contains("[unsaved]")
  _ = editor.press("{ctrl_u}harbor\r{ctrl_s}")
  expect has_saved([(maple, group), (harbor, group)])
}

test "the dialog and the notice show the whole of a long name" {
  var editor = editor_on_maple(standard("{"#".repeat(90)}$", ""))
  expect says(editor.press("c"), "#$.")
  expect editor.press("harbor\r").contains("#$.")
}

test "the picked node opens with the copy selected, and a save has both groups" {
  var editor = editor_on_maple(first_three())
  expect editor.press("").contains("c copy  d delete")
  screen = editor.press("charbor\r")
  expect screen.contains("› {harbor}") and screen.contains("[unsaved]")
  expect screen.contains("Copied BG1 to {harbor} as BG1.")
  expect editor.selection().starts_with("BG1 Standard 8x4 3 of 8 18 of 96 MHz")
  _ = editor.press(ctrl_s)
  expect has_saved([(maple, first_three()), (harbor, first_three())])
}

test "an edit to the copy doesn't reach the original, nor the other way around" {
  var editor = editor_on_maple(first_three())
  _ = editor.press("charbor\r\r\t{down}{down}d{escape}r{ctrl_u}West\r")
  _ = editor.press("{escape}maple\r\rds04\r{ctrl_s}")
  expect has_saved([
    (maple, standard("BG1", "DS01 DS02 DS03 DS04")),
    (harbor, standard("West", "DS01 DS02")),
  ])
}

test "a copy whose name is taken gets a new group's, and can be copied on at once" {
  east = entry("East", "Legacy 4x4", "DS01 DS02")
  groups: List<(Text, GroupEntry)> = [
    (maple, east),
    (harbor, standard("BG1", "DS05")),
    (harbor, standard("east", "DS06")),
  ]
  var editor = editor_on(groups, _ => {})
  expect editor.press("maple\rcharbor\r").contains("Copied East to {harbor} as BG2.")
  _ = editor.press("cmill\r{ctrl_s}")
  copied = GroupEntry { ..east, name: "BG2" }
  expect has_saved([groups[0], groups[1], (harbor, copied), groups[2], (mill, copied)])
}

test "an empty group can be copied, before there's a plan file" {
  var editor = Driver(sample_json)
  _ = editor.press("maple\rnwide\rcold\r{ctrl_s}")
  empty = entry("BG1", "Wideband 24x8", "")
  expect has_saved([(maple, empty), (old_town, empty)])
}

test "a refused copy says why and changes nothing, and another node can be picked" {
  (labels, reason) = each(
    ("DS01 DS09 DS10", "the node doesn't carry DS09, DS10"),
    ("DS04 DS05", "a span of 162 MHz is over the 96 MHz window"),
  )
  var editor = editor_on_maple(standard("BG1", labels))
  screen = editor.press("cmill\r")
  expect screen.contains("› {maple}") and not screen.contains("[unsaved]")
  expect editor.app.unasked_box == :stopped("Not copied to {mill}: {reason}.")
  expect screen.contains("Not copied to {mill}: {reason[..20]}")

  _ = editor.press("{ctrl_g}{ctrl_u}harbor\r{ctrl_s}")
  expect has_saved([(maple, standard("BG1", labels)), (harbor, standard("BG1", labels))])
}

test "keys that were typed ahead for a copy that's refused don't reach the original" {
  group = standard("BG1", "DS09")
  var editor = editor_on_maple(group)
  _ = editor.press("cmill\r{each("dy", "rx\r", "\rds08\r", "\r\td", "mwide\r")}{escape}{ctrl_s}")
  expect editor.press("{ctrl_g}{escape}{ctrl_s}").contains("Checked and saved.")
  expect has_saved([(maple, group)])
}

test "a group that has become too wide can be copied only to a node where it fits" {
  var editor = editor_on([(maple, standard("BG1", "DS01 DS05"))], plant => {
    plant.put_channel(maple, "DS05", 900_000)
  })

  expect editor.press("maple\rcmill\r").contains("Not copied to {mill}: a span of 180 MHz")
  expect editor.press("{ctrl_g}{ctrl_u}harbor\r").contains("Copied BG1 to {harbor} as BG1.")
  expect editor.to_mend() == ["{maple}, BG1"]
}

test "a copy takes no stranded group's name, and leaves it stranded" {
  stranded = [standard("BG1", "Gone"), standard("east", "Gone")]
  var editor = editor_on(
    [(maple, standard("East", "DS01")), (harbor, stranded[0]), (harbor, stranded[1])],
    _ => {},
  )

  expect editor.press("maple\rcharbor\r").contains("Copied East to {harbor} as BG2.")
  expect describe(editor.app.document.plan, harbor) == ["BG2 Standard 8x4: DS01"]
  expect editor.stranded(harbor) == stranded
}

test "the selected group is the one that's copied, and its copy is in view below many others" {
  var groups: List<(Text, GroupEntry)> = [(maple, first_three()), (maple, standard("West", "DS04"))]
  for number in 1..=9 { groups.push((harbor, standard("BG{number}", ""))) }
  var editor = editor_on(groups, _ => {})
  _ = editor.press("maple\r{down}charbor\r")
  expect editor.selection().starts_with("West Standard 8x4 1 of 8")
}

test "a copy is no edit to the node that it came from" {
  var first = editor_on_maple(first_three()), second = Driver()
  _ = first.press("charbor\r")
  _ = second.press("maple\r\rds04\r{ctrl_s}")
  expect first.press(ctrl_s).contains("Checked and saved.") and not first.app.is_covered()
  expect has_saved([(maple, standard("BG1", "DS01 DS02 DS03 DS04")), (harbor, first_three())])
}

test "a save asks if a colleague has changed the node that got the copy" {
  var first = editor_on_maple(first_three()), second = Driver()
  _ = first.press("charbor\r")
  _ = second.press("harbor\rnstd\r\rds09\r{ctrl_s}")
  expect first.press(ctrl_s).contains("saved different groups for {harbor}.")
  expect has_saved([(maple, first_three()), (harbor, standard("BG1", "DS09"))])
}
