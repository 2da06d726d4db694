// Saving, loading and quitting by their keys, alone and with a colleague.
import io
import system { FakeDisk }
import ./driver {
  Driver, ctrl_c, ctrl_g, ctrl_o, ctrl_q, ctrl_r, ctrl_s, editor_on, editor_on_maple, escape,
  everyday_keys, has_saved, make_group, says,
}
import ./fixtures { harbor, maple, plant_with_d_moved, sample_json, standard }

with Fs, Disk, FileInfo, FileControl = FakeDisk.new()

test "Ctrl-Q quits" {
  var editor = Driver()
  _ = editor.press(ctrl_q)
  expect editor.session.has_quit()
}

test "Ctrl-S saves, and Ctrl-O asks before it drops edits" {
  var editor = Driver()
  expect editor.press(make_group).contains("[unsaved]")
  saved = editor.press(ctrl_s)
  expect saved.contains("Checked and saved.") and not saved.contains("[unsaved]")

  expect editor.press("b\r{ctrl_o}").contains("Drop your unsaved edits")
  _ = editor.press(escape)
  expect editor.north() == ["BG1 Small: A B D"]
  expect editor.press("{ctrl_o}y").contains("Loaded.")
  expect editor.north() == ["BG1 Small: A D"]
}

test "a load with no plan file says so, and keeps the edits" {
  var editor = Driver(sample_json)
  screen = editor.press("maple\rnstd\r\rds01\r{ctrl_o}y")
  expect screen.contains("Not loaded: there's no plan file yet.") and not screen.contains("ctrl+g")
  expect editor.maple() == ["BG1 Standard 8x4: DS01"] and screen.contains("[unsaved]")
  expect not io.exists("plan.json")
}

test "a refused channel leaves nothing to save" {
  var editor = Driver()
  expect not editor.press("{make_group}{ctrl_s}far\r").contains("[unsaved]")
}

test "quitting with unsaved edits asks first, even from a dialog" {
  var editor = Driver()
  _ = editor.press("{make_group}{each("", "{escape}r")}")
  expect editor.press(each(ctrl_q, ctrl_c)).contains("Save your edits before quitting?")
  expect not editor.session.has_quit()

  answer = each("s", "x", ctrl_c)
  _ = editor.press(answer)
  expect editor.session.has_quit() and Driver().north().size == Int(answer == "s")
}

test "it doesn't quit if the save fails" {
  var editor = Driver()
  Fs.free_bytes = 0
  expect editor.press("{make_group}{ctrl_q}s").contains("Not saved: plan.json")
  expect not editor.session.has_quit()
}

test "a group that has become too wide is pointed out, and a save names it" {
  var earlier = Driver()
  _ = earlier.press("{make_group}{ctrl_s}")

  var editor = Driver(plant_with_d_moved)
  opening = editor.press("")
  expect opening.contains("North, BG1: a span of 30 MHz is over the 24 MHz window.")
  expect opening.contains("1 group, 1 too wide")

  refused = editor.press("south\r{ctrl_s}")
  expect refused.contains("Not saved. Mend North, BG1 first") and refused.contains("› South")
  expect says(refused, "1 group to mend in all.")
  expect editor.press("{escape}north\rmlarge\r{ctrl_s}").contains("Checked and saved.")
}

test "keys typed straight after a refused save don't delete another node's group" {
  var earlier = Driver()
  _ = earlier.press("{make_group}{ctrl_s}")

  var editor = Driver(plant_with_d_moved)
  _ = editor.press("south\rn\r{ctrl_s}dy{ctrl_s}")
  expect Driver().north() == ["BG1 Small: A D"]
}

test "replacing somebody else's groups for a node takes Ctrl-R, and leaves their other nodes" {
  var ours = Driver(), theirs = Driver()
  _ = theirs.press("north\rnlarge\r{escape}south\rn\r{ctrl_s}")
  expect ours.press("{make_group}{ctrl_s}")
    .contains("Somebody else has saved different groups for North.")
  expect ours.press(ctrl_g).contains("[unsaved]") and Driver().north() == ["BG1 Large: "]

  expect ours.press("{ctrl_s}{ctrl_r}").contains("Checked and saved.")
  var later = Driver()
  expect later.north() == ["BG1 Small: A D"] and later.press("").contains("2 channels, 1 group")
}

test "a save asks about each node in turn, and an answer stands if the next is canceled" {
  (first, mine, other) =
    (standard("BG1", "DS01"), standard("BG1", "DS01 DS02"), standard("BG1", "DS01 DS03"))
  var ours = editor_on([(maple, first), (harbor, first)], _ => {}), theirs = Driver()
  _ = ours.press("maple\r\rds02\r{escape}{escape}harbor\r\rds02\r")
  _ = theirs.press("maple\r\rds03\r{escape}{escape}harbor\r\rds03\r{ctrl_s}")
  expect ours.press(ctrl_s).contains("saved different groups for {maple}.")
  expect ours.press(ctrl_r).contains("saved different groups for {harbor}.")
  _ = ours.press(ctrl_g)
  expect has_saved([(maple, other), (harbor, other)])

  expect ours.press(ctrl_s).contains("saved different groups for {harbor}.")
  expect ours.press(ctrl_r).contains("Checked and saved.")
  expect has_saved([(maple, mine), (harbor, mine)])
}

test "Ctrl-R only saves, even if the question came from saving to quit" {
  var ours = editor_on_maple(standard("BG1", "DS01")), theirs = Driver()
  _ = ours.press("\rds02\r")
  _ = theirs.press("maple\r\rds03\r{ctrl_s}")
  screen = ours.press("{ctrl_q}s{ctrl_r}")
  expect screen.contains("Checked and saved.") and not screen.contains("ctrl+g")
  expect has_saved([(maple, standard("BG1", "DS01 DS02"))]) and not ours.session.has_quit()
}

test "a node's name that's typed straight after Ctrl-S doesn't replace somebody else's groups" {
  var ours = Driver(), theirs = Driver()
  _ = theirs.press("north\rnlarge\r{ctrl_s}")
  _ = ours.press("{make_group}{escape}{escape}{ctrl_s}valley\r")
  expect Driver().north() == ["BG1 Large: "]
}

test "an Escape that's typed straight after Ctrl-S doesn't close the question, or rename a group" {
  var earlier = Driver(sample_json)
  _ = earlier.press("maple\rnstd\r\rds01\r{ctrl_s}")
  var ours = Driver(sample_json), theirs = Driver(sample_json)
  _ = ours.press("maple\r\rds02\r{escape}")
  _ = theirs.press("maple\r\rds03\r{ctrl_s}")

  asked = ours.press("{ctrl_s}{escape}harbor\r{escape}dy")
  expect ours.maple() == ["BG1 Standard 8x4: DS01 DS02"]
  expect asked.contains("Somebody else has saved different groups for N101 Maple Street.")
  expect Driver(sample_json).maple() == ["BG1 Standard 8x4: DS01 DS03"]

  closed = ours.press(ctrl_g)
  expect closed.contains("› N101 Maple Street") and closed.contains("[unsaved]")
  expect not ours.app.is_covered() and ours.maple() == ["BG1 Standard 8x4: DS01 DS02"]
}

test "no key that could be meant for something else replaces somebody else's groups" {
  keys = everyday_keys()
  var ours = Driver(), theirs = Driver()
  _ = ours.press(make_group)
  _ = theirs.press("north\rnlarge\r{ctrl_s}")
  for key in keys {
    _ = ours.press(ctrl_s)
    expect ours.app.unasked_box is some(:conflict(_))
    ours.session.send_event(key)
    _ = ours.frame()
    expect Driver().north() == ["BG1 Large: "]
  }
}
