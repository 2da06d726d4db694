// Escape before O or [ is how a terminal begins many keys, so it can't always be read as typed.
import io
import system { FakeDisk }
import ./driver { ctrl_g, ctrl_s, ctrl_t, down, editor_on_maple, escape, has_saved }
import ./fixtures { entry, maple, old_town, standard }
import ./plan_file { GroupEntry }

with Fs, Disk, FileInfo, FileControl = FakeDisk.new()

fn first_two() -> GroupEntry { standard("BG1", "DS01 DS02") }

test "a capital O straight after Escape stops in a box, and doesn't cost me a group" {
  var editor = editor_on_maple(first_two())
  screen = editor.press("{escape}Old Town\rnlegacy\r{ctrl_s}")
  expect editor.maple() == ["BG1 Standard 8x4: DS01 DS02"]
  expect has_saved([(maple, first_two())])
  expect screen.contains("couldn't be read") and not screen.contains("[unsaved]")
  expect editor.press(ctrl_g).contains("› {maple}")
}

test "a small o, or a capital after a pause, goes to the node" {
  var editor = editor_on_maple(first_two())
  (first, rest) = each(("{escape}old", " town"), (Text(escape), "Old Town"))
  _ = editor.press(first)
  _ = editor.press("{rest}\rnlegacy\r{ctrl_s}")
  expect has_saved([(maple, first_two()), (old_town, entry("BG1", "Legacy 4x4", ""))])
}

test "the arrows, Home and End work in either spelling" {
  var editor = editor_on_maple(first_two())
  _ = editor.press("n\rn\r")
  lead = each("{escape}[", "{escape}O")
  rows = ["H", "B", "F", "A"].map(letter => {
    _ = editor.press("{lead}{letter}")
    Text(editor.selection()[..3])
  })

  expect rows == ["BG1", "BG2", "BG3", "BG2"]
}

// After Escape, these begin a real key or a click.
const real_after_o = "ABCDFHMPQRS~"
const real_after_bracket = "ABCDFHMPQRSZ~"

// Returns the first two letters of every name that begins with O or [, and isn't spelled as a key.
fn beginnings() -> List<Text> {
  var seconds: List<Text> = ["\r", "é"]
  for letter in u8(' ')..=u8('~') { seconds.push("{Char(letter)}") }
  seconds.filter(second => not real_after_o.contains(second)).map(second => "O{second}")
    + seconds.filter(second => not real_after_bracket.contains(second)).map(second => "[{second}")
}

test "wherever Escape runs into a name, a box stops the keys, and Ctrl-G goes back" {
  set_time_limit(120s)
  var editor = editor_on_maple(first_two())
  (way, is_input) = each(
    ("", false),
    ("\r\t", false),
    ("d", false),
    (ctrl_t, false),
    ("\r", true),
    ("r", true),
    ("c", true),
    (escape, true),
  )

  (screen, file) = (editor.press(way), io.read("plan.json"))

  // P and a digit begin a terminal's reply.
  for beginning in beginnings() + ["P1"] {
    // These are Ctrl with Right and Left, which move by a word in an input.
    if is_input and beginning is "Oc" | "Od" { continue }

    stopped = editor.press("{escape}{beginning}ddy\rdy\r{ctrl_s}")
    expect stopped.contains("couldn't be read")
    expect editor.press(ctrl_g) == screen and io.read("plan.json") == file
  }
}

test "a real key that has no use here does nothing, and the next key works" {
  var editor = editor_on_maple(first_two())
  screen = editor.press("")
  expect editor.press("{escape}{each("OP", "[15~", "[2~", "[1;5A", "[1;2B", "Oa")}") == screen
  if each(true, false) { editor.session.advance(1s) } else { _ = editor.press(down) }
  expect editor.press("d").contains("Delete BG1?")
}

test "Ctrl-Left still moves by a word in an input" {
  var editor = editor_on_maple(first_two())
  _ = editor.press("r West{escape}{each("Od", "[1;5D")}Far \r")
  expect editor.maple() == ["BG1 Far West Standard 8x4: DS01 DS02"]
}

test "keys that can't be read leave a box that's already open as it is" {
  var editor = editor_on_maple(standard("BG1", "DS09"))
  screen = editor.press("cmill\r")
  expect editor.press("{escape}{each("Old", "Oak", "[x]", "O")}\r") == screen
}
