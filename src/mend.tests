// Each mend is made by its keys.
import io
import system { FakeDisk }
import ./driver {
  Driver, ctrl_g, ctrl_o, ctrl_s, ctrl_t, down, editor_on, end, escape, has_saved, says, up,
  write_plan,
}
import ./fixtures { entry, harbor, maple, mill, old_town, standard }
import ./plan_file { GroupEntry }

with Fs, Disk, FileInfo, FileControl = FakeDisk.new()

// N101's BG1 is stranded, since DS02 has been retired.
fn editor_without_ds02() -> Driver {
  editor_on(
    [(maple, standard("BG1", "DS01 DS02 DS03")), (maple, standard("BG2", "DS09"))],
    plant => plant.retire_channel(maple, "DS02"),
  )
}

const remove_ds02 = "{ctrl_t}\r{down}d{escape}"

test "a group with a retired channel stops every save until that's removed" {
  var editor = editor_without_ds02()
  opening = editor.press("")
  expect opening.contains("1 to mend") and not opening.contains("[unsaved]")
  expect editor.maple() == ["BG2 Standard 8x4: DS09"]
  _ = editor.press("maple\rnstd\r")
  expect editor.maple() == ["BG2 Standard 8x4: DS09", "BG3 Standard 8x4: "]

  before = io.read("plan.json")
  expect says(editor.press(ctrl_s), "Mend {maple}, BG1 first: the node doesn't carry DS02.")
  expect io.read("plan.json") == before

  rows = ["{ctrl_t}\r", down, down].map(keys => {
    _ = editor.press(keys)
    editor.selection()
  })

  expect rows == ["DS01", "DS02 (gone)", "DS03"]
  expect editor.press("{up}d").contains("{maple}, BG1 has rejoined its node.")
  expect editor.press(escape).contains("Nothing to mend.")
  expect editor.press(ctrl_s).contains("Checked and saved.")
  expect has_saved([
    (maple, standard("BG1", "DS01 DS03")),
    (maple, standard("BG2", "DS09")),
    (maple, standard("BG3", "")),
  ])
}

test "once a group has rejoined its node, more of the same keys change nothing" {
  var editor = editor_without_ds02()
  expect says(editor.press("{ctrl_t}\r{down}dd"), "Not removed: BG1 has rejoined {maple}")
  expect editor.press("dy").contains("[unsaved]")
  expect editor.maple() == ["BG1 Standard 8x4: DS01 DS03", "BG2 Standard 8x4: DS09"]
}

test "the node behind the list keeps its selection when a group rejoins above it" {
  var editor = editor_without_ds02()
  _ = editor.press("maple\r{remove_ds02}{escape}")
  expect editor.selection().starts_with("BG2")
}

test "d only deletes a stranded group after y, and a load brings it back" {
  var editor = editor_without_ds02()
  expect editor.press("{ctrl_t}d").contains("Delete BG1?")
  expect not editor.press("\r{escape}").contains("[unsaved]")
  screen = editor.press("dy")
  expect screen.contains("Deleted {maple}, BG1.") and screen.contains("[unsaved]")
  expect editor.to_mend().is_empty() and editor.maple() == ["BG2 Standard 8x4: DS09"]
  expect editor.press("{ctrl_o}y").contains("1 to mend")
}

test "a group that's only too wide isn't mended from the list" {
  var editor = editor_on(
    [(harbor, standard("BG1", "DS01 DS02"))],
    plant => plant.put_channel(harbor, "DS02", 591_000),
  )

  expect editor.press("{ctrl_t}{each("d", "m", "M")}").contains("BG1 is only too wide.")
  expect not editor.press("y\r").contains("[unsaved]")
}

test "the selected label stays through a save or a load, and a box says if a save takes it" {
  var editor = editor_without_ds02()
  _ = editor.press("{ctrl_t}\r{down}{down}")
  write_plan([(maple, standard("BG1", "DS02 DS03 DS04"))])
  _ = editor.press(ctrl_o)
  expect editor.selection() == "DS03" and not editor.app.is_covered()

  write_plan(if each(true, false) { [(Text(maple), standard("BG1", "DS01 DS04"))][..] } else { [] })
  expect editor.press("{ctrl_s}d").contains("changed or deleted {maple}, BG1.")
  screen = editor.press(ctrl_g)
  expect screen.contains("Channels") and not screen.contains("[unsaved]")
}

const legacy = "Legacy 4x4"
const wideband = "Wideband 24x8"

fn editor_without_standard() -> Driver {
  editor_on(
    [
      (maple, standard("BG1", "DS01 DS16")),
      (harbor, standard("BG1", "DS01 DS02 DS03 DS04 DS05")),
      (mill, standard("BG1", "DS01")),
      (old_town, entry("BG1", wideband, "DS01")),
    ],
    plant => plant.modems.retain(modem => modem.name != "Standard 8x4"),
  )
}

test "M gives another model to every stranded group of one that has gone" {
  var editor = editor_without_standard()
  expect editor.press("{ctrl_t}M").contains("Modem model for 3 groups of Standard 8x4")
  expect editor.press("legacy\r").contains("2 to mend")
  expect editor.selection() == "{maple}, BG1: a span of 96 MHz is over the 60 MHz window"
  _ = editor.press(down)
  expect editor.selection() == "{harbor}, BG1: 5 channels are over the limit of 4"

  expect editor.press("\r{end}d").contains("Removed DS05 from BG1.")
  expect editor.press("{escape}\r").contains("› {maple}")
  expect editor.selection().starts_with("BG1 {legacy}")
  expect editor.press("mwide\r{ctrl_s}").contains("Checked and saved.")
  expect has_saved([
    (maple, entry("BG1", wideband, "DS01 DS16")),
    (harbor, entry("BG1", legacy, "DS01 DS02 DS03 DS04")),
    (mill, entry("BG1", legacy, "DS01")),
    (old_town, entry("BG1", wideband, "DS01")),
  ])
}

test "m changes the model of the selected group alone" {
  var editor = editor_without_standard()
  expect editor.press("{ctrl_t}mwd").contains("Modem model for BG1")
  expect editor.matched_letters() == ["W", "d"]
  _ = editor.press("\r")
  expect editor.maple() == ["BG1 {wideband}: DS01 DS16"]
  expect editor.to_mend() == ["{harbor}, BG1", "{mill}, BG1"]
}

test "M leaves alone the groups of that model that aren't stranded" {
  var editor = editor_without_ds02()
  expect editor.press("{ctrl_t}M").contains("1 group of Standard 8x4")
  _ = editor.press("wide\r\r{down}d")
  expect editor.maple() == ["BG1 {wideband}: DS01 DS03", "BG2 Standard 8x4: DS09"]
}

const east = "N305 Old Town East"

// N305 has been renamed, and N102 has this group.
fn editor_with_renamed_node(on_harbor: GroupEntry) -> Driver {
  editor_on(
    [(old_town, standard("BG1", "DS01")), (old_town, standard("BG2", "DS02")), (harbor, on_harbor)],
    plant => plant.rename_node(old_town, east),
  )
}

test "n moves all the groups of a renamed node, or none if a name is taken" {
  var editor = editor_with_renamed_node(standard("bg2", "DS03"))
  refused = editor.press("{ctrl_t}nharbor\r")
  expect refused.contains("Not moved: {harbor} already has BG2.")
  expect refused.contains("2 to mend") and not refused.contains("[unsaved]")

  expect editor.press("{ctrl_g}neast\r").contains("Nothing to mend.")
  expect editor.press(ctrl_s).contains("Checked and saved.")
  expect has_saved([
    (east, standard("BG1", "DS01")),
    (east, standard("BG2", "DS02")),
    (harbor, standard("bg2", "DS03")),
  ])
}

test "n is refused for a node that's still there, and a stranded group's name stops a move" {
  var editor = editor_with_renamed_node(standard("bg2", "DS99"))
  expect editor.press("{ctrl_t}n").contains("Not moved: {harbor} is still in the plant.")
  expect editor.press("{ctrl_g}{down}nharbor\r").contains("{harbor} already has BG2.")
  expect not editor.app.document.has_unsaved_edits
}

test "a group that's moved keeps a label that its new node lacks, and stays selected" {
  var editor = editor_on(
    [(maple, standard("BG1", "DS01 DS20")), (harbor, standard("BG1", "DS99"))],
    plant => plant.drop_node(maple),
  )

  expect not editor.press("{ctrl_t}\r").contains("(gone)")
  _ = editor.press("{escape}nmill\r")
  expect editor.selection() == "{mill}, BG1: the node doesn't carry DS20"
}

test "a removes the gone channels, but not from the groups of a node that has gone" {
  var editor = editor_on(
    [
      (old_town, standard("BG1", "DS02")),
      (mill, standard("BG1", "DS02")),
      (harbor, standard("BG1", "DS02")),
      (harbor, standard("BG2", "DS03")),
      (maple, standard("BG1", "DS01 DS02")),
    ],
    plant => {
      plant.retire_channel(maple, "DS02")
      plant.retire_channel(harbor, "DS02")
      plant.drop_node(old_town)
    },
  )

  expect editor.to_mend() == ["{maple}, BG1", "{harbor}, BG1", "{old_town}, BG1"]
  expect editor.press("{ctrl_t}{down.repeat(each(0..3))}a").contains("2 channels in 2 groups")
  expect not editor.press("\r{escape}").contains("[unsaved]")
  expect editor.press("ay").contains("1 to mend") and editor.to_mend() == ["{old_town}, BG1"]
  _ = editor.press("\r")
  expect editor.selection() == "DS02"

  expect editor.press("{escape}a").contains("There are no gone channels to remove.")
  expect editor.press("dy{ctrl_s}").contains("Checked and saved.")
  expect has_saved([
    (maple, standard("BG1", "DS01")),
    (harbor, standard("BG1", "")),
    (harbor, standard("BG2", "DS03")),
    (mill, standard("BG1", "DS02")),
  ])
}

test "a works on a row that's only too wide, and a group with another reason stays stranded" {
  var editor = editor_on(
    [
      (maple, standard("BG1", "DS01 DS24")),
      (maple, entry("BG2", "Gone", "DS01 DS98 DS99")),
      (maple, standard("BG3", "DS01 DS24 DS99")),
    ],
    _ => {},
  )

  screen = editor.press("{ctrl_t}a")
  expect screen.contains("3 channels in 2 groups")
  expect editor.press("y").contains("{maple}, BG2: the plant has no modem model Gone ")
  expect editor.maple() == ["BG1 Standard 8x4: DS01 DS24", "BG3 Standard 8x4: DS01 DS24"]
  expect editor.to_mend().size == 3
}

test "a colleague's mend is taken in, unless I've mended that node another way" {
  var first = editor_without_ds02(), second = Driver()
  expect first.press("{remove_ds02}{ctrl_s}").contains("Checked and saved.")
  if each(true, false) {
    expect second.press(ctrl_s).contains("Checked and saved.") and second.to_mend().is_empty()
  } else {
    expect second.press("{ctrl_t}dy{ctrl_s}").contains("saved different groups for {maple}.")
  }

  expect has_saved([(maple, standard("BG1", "DS01 DS03")), (maple, standard("BG2", "DS09"))])
}

test "a move is an edit to both nodes, and meets a colleague's save of either" {
  var ours = editor_with_renamed_node(standard("bg2", "DS03")), theirs = Driver()
  _ = ours.press("{ctrl_t}neast\r")
  _ = theirs.press("{ctrl_t}dydy{escape}east\rn\r{ctrl_s}")
  expect ours.press(ctrl_s).contains("saved different groups for {east}.")

  kept = [(Text(old_town), standard("BG1", "DS03"))]
  write_plan(kept)
  expect ours.press("{ctrl_g}{ctrl_s}").contains("saved different groups for {old_town}.")
  expect has_saved(kept)
}
