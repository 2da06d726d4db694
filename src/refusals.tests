// A refused copy, rename, change of model or move stops the keys that were typed ahead.
import io
import system { FakeDisk }
import ./driver {
  Driver, ctrl_g, ctrl_s, ctrl_t, ctrl_u, down, editor_on, escape, everyday_keys, has_saved, left,
}
import ./fixtures { harbor, maple, mill, old_town, standard }

with Fs, Disk, FileInfo, FileControl = FakeDisk.new()

// After these keys a box gives this reason, with nothing unsaved and the plan file as it was.
fn Driver.expect_refusal(edit self, keys: Str, reason: Str) {
  file = io.read("plan.json")
  screen = @press(keys)
  expect screen.contains(reason) and screen.contains("ctrl+g close")
  expect not screen.contains("[unsaved]") and io.read("plan.json") == file
}

test "keys that were typed ahead for a refused copy don't rename or delete the original" {
  group = standard("BG1", "DS01 DS09")
  var editor = editor_on([(maple, group)], _ => {})
  ahead = each("{escape}harbor\r", "\r\t{down}{down}d{escape}r{ctrl_u}West\r", "\rds04\r{escape}dy")
  editor.expect_refusal("maple\rcmill\r{ahead}{ctrl_s}", "doesn't carry DS09")

  _ = editor.press("{ctrl_g}{ctrl_u}harbor\r{ctrl_s}")
  expect has_saved([(maple, group), (harbor, group)])
}

test "nor do those after a refused rename or change of model, or a copy with nowhere to go" {
  var editor = editor_on(
    [(maple, standard("BG1", "DS01 DS16")), (maple, standard("West", "DS02"))],
    plant => plant.nodes.truncate(1),
  )
  (keys, reason) = each(
    ("r{ctrl_u}west\r{escape}", "Not renamed: the node already has a group of that name."),
    ("mlegacy\r{escape}", "Not changed: a span of 96 MHz is over the 60 MHz window."),
    ("c", "Not copied: the plant has no other node."),
  )
  editor.expect_refusal("maple\r{keys}harbor\r{ctrl_s}", reason)
  expect editor.maple() == ["BG1 Standard 8x4: DS01 DS16", "West Standard 8x4: DS02"]
}

test "a node's name that's typed after a refused n doesn't remove the gone channels" {
  var editor = editor_on([(maple, standard("BG1", "DS01 DS99"))], _ => {})
  editor.expect_refusal("{ctrl_t}nHarbor Bay\r{ctrl_s}", "{maple} is still in the plant.")

  expect not editor.press(ctrl_g).contains("[unsaved]")
  expect editor.selection() == "{maple}, BG1: the node doesn't carry DS99"
  _ = editor.press("ay{ctrl_s}")
  expect has_saved([(maple, standard("BG1", "DS01"))])
}

// Two groups can be edited on N101, and each row of the list to mend has another reason.
fn editor_with_every_kind() -> Driver {
  editor_on(
    [
      (maple, standard("BG1", "DS01 DS16")),
      (maple, standard("West", "DS04 DS05")),
      (harbor, standard("BG2", "DS99")),
      (mill, standard("BG1", "DS01 DS08")),
      (old_town, standard("BG1", "DS01")),
    ],
    plant => plant.drop_node(old_town),
  )
}

// Returns the keys for one try at a copy, a rename, a change of model or a move, up to its Enter.
fn any_attempt() -> Text {
  if each(true, false) {
    return "{ctrl_t}{down.repeat(each(0..3))}{each("m", "M", "n")}{down.repeat(each(0..3))}\r"
  }

  key = each("c", "m", "r")
  answer = if key == "r" {
    "{ctrl_u}{each("", "bg1", "west", "East")}"
  } else {
    down.repeat(each(0..3))
  }

  "maple\r{down.repeat(each(0..2))}{key}{answer}\r"
}

test "every such edit is either made, or stops in a box where no everyday key does anything" {
  keys = everyday_keys()
  var editor = editor_with_every_kind()
  screen = editor.press(any_attempt())
  if editor.app.document.has_unsaved_edits {
    expect not screen.contains("ctrl+g")
    return
  }

  editor.expect_box_to_drop(keys)
  expect not editor.app.document.has_unsaved_edits
}

test "Ctrl-G goes back to the dialog, with its text and its cursor as they were" {
  var editor = editor_with_every_kind()
  _ = editor.press("maple\rr{ctrl_u}west{left}{left}\rdropped{ctrl_g}-\r")
  expect editor.maple()[0] == "we-st Standard 8x4: DS01 DS16"

  before = editor.press(each("mlegacy", "c{down}"))
  expect editor.press("\r{down}x").contains("ctrl+g close") and editor.press(ctrl_g) == before
}

test "Ctrl-G goes back to the list to mend, even from a move that got as far as its dialog" {
  var editor = editor_with_every_kind()
  (row, keys) = each((0, "n"), (1, "m"), (1, "M"), (2, "nmaple\r"))
  before = editor.press("{ctrl_t}{down.repeat(row)}x")
  expect editor.press("{keys}{down}").contains("ctrl+g close") and editor.press(ctrl_g) == before
}

test "Ctrl-Q and Ctrl-C work in a refusal's box" {
  var editor = editor_with_every_kind()
  has_edits = each(true, false)
  _ = editor.press("maple\r{if has_edits { "rx\r" } else { "" }}cmill\r")
  editor.expect_quit_keys_to_work(has_edits)
}

test "other refusals don't stop the keys" {
  var editor = editor_with_every_kind()
  (keys, reason) = each(
    ("maple\r\rofdm\r", "Can't add OFDM-A"),
    ("{ctrl_t}{down}d", "BG1 is only too wide."),
    ("{ctrl_t}aya", "There are no gone channels"),
    (Text(ctrl_s), "Not saved."),
  )
  screen = editor.press(keys)
  expect screen.contains(reason) and not screen.contains("ctrl+g")
}
