// Escape before O or [ is how a terminal begins many keys, so it can't always be read as typed.
import system { FakeDisk }
import ./driver { Driver, ctrl_g, ctrl_s, editor_on, escape, has_saved }
import ./fixtures { entry, maple, old_town, standard }

with Fs, Disk, FileInfo, FileControl = FakeDisk.new()

// N101 is open, with one group.
fn editor_on_maple() -> Driver {
  var editor = editor_on([(maple, standard("BG1", "DS01 DS02"))], _ => {})
  _ = editor.press("maple\r")
  editor
}

test "a capital O straight after Escape stops in a box, and doesn't cost me a group" {
  var editor = editor_on_maple()
  screen = editor.press("{escape}Old Town\rnlegacy\r{ctrl_s}")
  expect editor.maple() == ["BG1 Standard 8x4: DS01 DS02"]
  expect has_saved([(maple, standard("BG1", "DS01 DS02"))])
  expect screen.contains("couldn't be read") and not screen.contains("[unsaved]")
  expect editor.press(ctrl_g).contains("› {maple}")
}

test "a small o, or a capital after a pause, goes to the node" {
  var editor = editor_on_maple()
  (first, rest) = each(("{escape}old", " town"), (Text(escape), "Old Town"))
  _ = editor.press(first)
  _ = editor.press("{rest}\rnlegacy\r{ctrl_s}")
  expect has_saved([
    (maple, standard("BG1", "DS01 DS02")),
    (old_town, entry("BG1", "Legacy 4x4", "")),
  ])
}

test "the arrows, Home and End work in either spelling" {
  var editor = editor_on_maple()
  _ = editor.press("n\rn\r")
  lead = each("{escape}[", "{escape}O")
  rows = ["H", "B", "F", "A"].map(letter => {
    _ = editor.press("{lead}{letter}")
    Text(editor.selection()[..3])
  })

  expect rows == ["BG1", "BG2", "BG3", "BG2"]
}
