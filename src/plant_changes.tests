// The plant file changes while an editor is open.
import io
import system { FakeDisk }
import ./driver {
  Driver, ctrl_g, ctrl_o, ctrl_r, ctrl_s, ctrl_t, ctrl_u, down, editor_on, escape, has_saved, says,
  write_plan,
}
import ./fixtures { describe, entry, harbor, maple, sample_json, standard }
import ./listing { change_plant }

with Fs, Disk, FileInfo, FileControl = FakeDisk.new()

// On the sample plant, N101 has an unsaved BG1 with these channels, and the keys add more.
fn editor_with_new_group(labels: Str) -> Driver {
  var editor = Driver(sample_json)
  _ = editor.press("maple\rnstd\r\r")
  for label in labels.words() { _ = editor.press("{label}\r") }
  editor
}

test "a group that the plant has made too wide is marked, and stops the save" {
  var editor = editor_with_new_group("DS01 DS02")
  change_plant(plant => plant.put_channel(maple, "DS02", 651_000))
  screen = editor.press(ctrl_s)
  expect not io.exists("plan.json")
  expect says(screen, "Mend {maple}, BG1 first: a span of 102 MHz is over the 96 MHz window.")
  expect screen.contains("too wide by 6 MHz")

  _ = editor.press("\t{down}")
  expect editor.selection() == "DS02 651.000 MHz"
  expect editor.press("d{ctrl_s}").contains("Checked and saved.")
  expect Driver().maple() == ["BG1 Standard 8x4: DS01"]
}

test "a plant that's listed in another order leaves the groups and the selection as they were" {
  var editor = editor_with_new_group("DS01 DS02")
  _ = editor.press(escape)
  change_plant(plant => {
    plant.put_channel(maple, "DS02", 645_000)
    plant.reverse()
  })

  screen = editor.press(ctrl_s)
  expect screen.contains("Checked and saved.") and screen.contains("› {maple}")
  expect editor.selection().starts_with("BG1 Standard 8x4 2 of 8 96 of 96 MHz")
  expect Driver().maple() == ["BG1 Standard 8x4: DS01 DS02"]
}

test "each list stays on the same node or channel, wherever the plant now puts it" {
  var editor = editor_with_new_group("DS01 DS02")
  (way, selected) = each(
    ("", "DS03 "),
    ("ds0{down}{down}{down}", "DS04 "),
    ("\t{down}", "DS02 543.000 MHz"),
    ("{escape}{escape}{down}", harbor),
  )

  _ = editor.press("{ctrl_s}{way}")
  change_plant(plant => {
    plant.put_channel(maple, "DS02", 543_000)
    plant.put_channel(maple, "DS00", 549_000)
    plant.reverse()
  })

  _ = editor.press(each(ctrl_s, ctrl_o))
  expect editor.selection().starts_with(selected) and not editor.app.is_covered()
}

test "Enter adds the next channel up, though the plant has retired the one that was offered" {
  var editor = editor_with_new_group("DS01")
  change_plant(plant => plant.retire_channel(maple, "DS02"))
  expect editor.press("{ctrl_s}\r").contains("Added DS03 to BG1.")
}

test "a save or a load takes in a colleague's group with a channel that's new to the plant" {
  var ours = editor_with_new_group("DS01")
  change_plant(plant => plant.put_channel(harbor, "DS13", 555_000))
  var theirs = Driver()
  _ = theirs.press("harbor\rnstd\r\rds13\r{ctrl_s}")

  is_save = each(true, false)
  _ = ours.press(if is_save { ctrl_s } else { "{ctrl_o}y" })
  for editor in [ours, Driver()] {
    expect describe(editor.app.document.plan, harbor) == ["BG1 Standard 8x4: DS13"]
    expect editor.maple() == if is_save { ["BG1 Standard 8x4: DS01"] } else { [] }
  }

  expect says(ours.press(escape.repeat(2)), "{harbor} 13 channels, 1 group")
}

test "a group with a retired channel isn't saved, and can be mended though the file holds it" {
  var editor = editor_with_new_group("DS01 DS02")
  _ = editor.press("{ctrl_s}ds03\r")
  before = io.read("plan.json")
  change_plant(plant => plant.retire_channel(maple, "DS02"))
  screen = editor.press(ctrl_s)
  expect io.read("plan.json") == before
  expect screen.contains("Mend {maple}, BG1 first: the node doesn't carry")
  expect (editor.app.notice?.text else "").contains("carry DS02.")
  expect editor.stranded(maple) == [standard("BG1", "DS01 DS02 DS03")]

  expect editor.press("{ctrl_g}{ctrl_t}\r{down}d{escape}{escape}{ctrl_s}")
    .contains("Checked and saved.")
  expect says(editor.press(escape.repeat(2)), "{maple} 24 channels")
  expect Driver().maple() == ["BG1 Standard 8x4: DS01 DS03"]
}

test "a save that strands my group says so, and it's saved once the plant is put back" {
  var editor = editor_on([(maple, standard("BG1", "DS01 DS02"))], _ => {})
  _ = editor.press("maple\r\rds03\r")
  before = io.read("plan.json")
  change_plant(plant => plant.retire_channel(maple, "DS02"))
  screen = editor.press(ctrl_s)
  expect screen.contains("BG1 is stranded") and io.read("plan.json") == before
  expect editor.press(escape) == screen

  closed = editor.press(ctrl_g)
  expect closed.contains("This node has no groups yet.") and closed.contains("1 to mend")
  io.save("plant.json", sample_json)
  expect editor.press(ctrl_s).contains("Checked and saved.")
  expect has_saved([(maple, standard("BG1", "DS01 DS02 DS03"))])
}

test "being stranded by a save is no edit, and the group is kept even if the plan file has gone" {
  var editor = editor_on([(maple, standard("BG1", "DS01 DS02"))], _ => {})
  change_plant(plant => plant.drop_node(maple))
  if each(true, false) { io.remove("plan.json") }
  screen = editor.press(ctrl_s)
  expect screen.contains("1 to mend") and not screen.contains("[unsaved]")

  io.save("plant.json", sample_json)
  change_plant(plant => plant.put_channel(maple, "DS02", 651_000))
  expect editor.press("{ctrl_s}maple\r").contains("too wide by 6 MHz")
  expect editor.maple() == ["BG1 Standard 8x4: DS01 DS02"]
}

type Breach = node_gone | model_gone | over_limit

test "a group that breaks any other rule is named with the reason, and can be mended" {
  var editor = editor_with_new_group("DS01 DS02")
  _ = editor.press("{escape}{each("", ctrl_s)}")
  before = io.read("plan.json") catch _ { [] }
  breach = each(Breach.all)
  change_plant(plant => match breach {
    :node_gone => plant.drop_node(maple)
    :model_gone => _ = plant.modems.remove(1)
    :over_limit => plant.modems[1].max_channels = 1
  })

  (reason, mend) = match breach {
    :node_gone => ("the plant has no such node", "dy")
    :model_gone => ("the plant has no modem model Standard 8x4", "mlegacy\r")
    :over_limit => ("2 channels are over the limit of 1", "\rd")
  }

  screen = editor.press(ctrl_s)
  expect screen.contains("{maple}, BG1 is stranded") and not screen.contains("Somebody")
  expect screen.contains("{maple} has gone") == (breach is :node_gone)
  expect editor.app.notice?.text
    == "Not saved. Mend {maple}, BG1 first: {reason}. 1 group to mend in all."
  expect (io.read("plan.json") catch _ { [] }) == before
  expect editor.stranded(maple) == [standard("BG1", "DS01 DS02")]
  expect editor.press("{ctrl_g}{ctrl_t}{mend}{ctrl_s}").contains("Checked and saved.")
  expect not Driver().app.document.has_unsaved_edits
}

// N101's BG1 has been saved with DS01 and DS02, and then mended here, since DS02 has been retired.
fn mended_editor() -> Driver {
  var editor = editor_with_new_group("DS01 DS02")
  _ = editor.press(ctrl_s)
  change_plant(plant => plant.retire_channel(maple, "DS02"))
  _ = editor.press("\t{down}d")
  editor
}

test "a plan that the plant no longer allows is loaded, or started with, and nothing is unsaved" {
  var loader = mended_editor()
  _ = loader.press("{ctrl_o}y")
  var editor = if each(true, false) { loader } else { Driver() }
  screen = editor.press("")
  expect says(screen, "{maple}, BG1: the node doesn't carry DS02.")
  expect screen.contains("1 to mend") and not screen.contains("[unsaved]")
  expect editor.maple().is_empty()
  expect says(editor.press(escape.repeat(2)), "{maple} 24 channels, 0 groups, 1 stranded")
}

test "a stranded group's name stays taken, and it rejoins its node when the plant is put back" {
  _ = mended_editor()
  var editor = Driver()
  expect editor.press("maple\rnstd\rr{ctrl_u} bg1\r").contains("already has a group of that name")
  io.save("plant.json", sample_json)
  expect editor.press("{ctrl_g}{escape}{ctrl_s}").contains("Checked and saved.")
  expect Driver().maple() == ["BG1 Standard 8x4: DS01 DS02", "BG2 Standard 8x4: "]
}

test "a mended group can be saved after a save that took in the plant and then failed" {
  var editor = mended_editor()
  room = replace(edit Fs.free_bytes, 0)
  expect editor.press(ctrl_s).contains("Not saved") and editor.app.choices().size == 24
  Fs.free_bytes = room
  expect editor.press(ctrl_s).contains("Checked and saved.")
  expect Driver().maple() == ["BG1 Standard 8x4: DS01"]
}

test "a plan file that has anything else wrong with it isn't overwritten, even by Ctrl-R" {
  var editor = mended_editor()
  group = `{"name": "BG1", "modem": "Standard 8x4", "channels": ["DS01", "DS02"]}`
  rest = each(
    ", {group}]",
    ", {group.replace("BG1", " bg1")}]",
    ", {group.replace("BG1", " ")}]",
    ", {group.replace("BG1", "BG2").replace("DS02", "DS01")}]",
    ", {group.replace("BG1", "BG2").replace("DS01", "DS02")}]",
    "], \"Nowhere\": [{group}, {group}]",
  )

  damaged = "\{\"nodes\": \{\"{maple}\": [{group}{rest}}}"
  io.save("plan.json", damaged)
  expect editor.press(ctrl_s).contains("Not saved: ")
  _ = editor.press(ctrl_r)
  expect io.read("plan.json") == damaged and editor.maple() == ["BG1 Standard 8x4: DS01"]
}

test "a save ignores a gone node with no groups, and takes in a group that no plant has allowed" {
  var editor = editor_with_new_group("DS01")
  io.save("plan.json", `{"nodes": {"Nowhere": []}}`)
  expect editor.press(ctrl_s).contains("Checked and saved.")
  mine = (Text(maple), standard("BG1", "DS01"))
  expect has_saved([mine])

  theirs = each(standard("BG1", "DS99"), entry("BG1", "Standard 9x9", "DS01"))
  write_plan([mine, (harbor, theirs)])
  expect editor.press(ctrl_s).contains("Mend {harbor}, BG1 first")
  expect editor.stranded(harbor) == [theirs] and has_saved([mine, (harbor, theirs)])
}

test "a group can be mended though the file also has a channel that only the new plant has" {
  var ours = editor_with_new_group("DS01 DS02")
  _ = ours.press(ctrl_s)
  change_plant(plant => plant.put_channel(harbor, "DS13", 555_000))
  var theirs = Driver()
  _ = theirs.press("harbor\rnstd\r\rds13\r{ctrl_s}")
  change_plant(plant => plant.retire_channel(maple, "DS02"))

  expect ours.press(ctrl_s).contains("Mend {maple}, BG1 first")
  expect ours.press("{ctrl_g}{ctrl_t}ay{ctrl_s}").contains("Checked and saved.")
  expect describe(Driver().app.document.plan, harbor) == ["BG1 Standard 8x4: DS13"]
}

test "a colleague's group that the plant no longer allows is taken in, and can be mended here" {
  var ours = editor_with_new_group("DS01"), theirs = Driver()
  _ = theirs.press("harbor\rnstd\r\rds01\rds02\r{ctrl_s}")
  change_plant(plant => plant.retire_channel(harbor, "DS01"))

  screen = ours.press(ctrl_s)
  expect screen.contains("Mend {harbor}, BG1 first") and screen.contains("› {maple}")
  expect ours.press("{ctrl_t}\rd{ctrl_s}").contains("Checked and saved.")
  expect describe(Driver().app.document.plan, harbor) == ["BG1 Standard 8x4: DS02"]
  expect Driver().maple() == ["BG1 Standard 8x4: DS01"]
}

test "a colleague's group that fits neither my plant nor the new one is mended here" {
  var ours = editor_with_new_group("DS01")
  change_plant(plant => plant.put_channel(harbor, "DS13", 555_000))
  var theirs = Driver()
  _ = theirs.press("harbor\rnstd\r\rds12\rds13\r{ctrl_s}")
  change_plant(plant => plant.retire_channel(harbor, "DS13"))

  _ = ours.press(ctrl_s)
  expect has_saved([(harbor, standard("BG1", "DS12 DS13"))]) and ours.to_mend() == ["{harbor}, BG1"]
  expect ours.press("{ctrl_t}ay{ctrl_s}").contains("Checked and saved.")
  expect has_saved([(maple, standard("BG1", "DS01")), (harbor, standard("BG1", "DS12"))])
}

test "channels that change places aren't taken for anybody's edit" {
  var ours = editor_with_new_group("DS01 DS02")
  _ = ours.press("{ctrl_s}ds03\r")
  change_plant(plant => plant.put_channel(maple, "DS02", 549_000))
  var theirs = Driver()
  _ = theirs.press(each("", ctrl_s))
  expect ours.press(ctrl_s).contains("Checked and saved.")
  expect Driver().maple() == ["BG1 Standard 8x4: DS02 DS01 DS03"]
}

test "a plant file that's cut off or missing stops a save until it's put back" {
  var editor = editor_with_new_group("DS01")
  if each(true, false) {
    io.save("plant.json", sample_json[..sample_json.size / 2])
  } else {
    io.remove("plant.json")
  }

  screen = editor.press(ctrl_s)
  expect not io.exists("plan.json")
  expect screen.contains("Not saved: the plant file is at fault") and screen.contains("[unsaved]")

  io.save("plant.json", sample_json)
  expect editor.press(ctrl_s).contains("Checked and saved.")
  expect Driver().maple() == ["BG1 Standard 8x4: DS01"]
}

test "if the open node has gone, a box says so above the list of nodes" {
  var editor = editor_with_new_group("DS01")
  _ = editor.press("{escape}{escape}old\r")
  change_plant(plant => plant.drop_node("N305 Old Town"))
  expect editor.press("{ctrl_s}{escape}").contains("N305 Old Town has gone")
  expect Driver().maple() == ["BG1 Standard 8x4: DS01"]

  screen = editor.press(ctrl_g)
  expect screen.count(" channels, ") == 3 and not screen.contains("N305")
}
