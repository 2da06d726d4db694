// A refused copy, rename, change of model or move stops the keys that were typed ahead.
import io
import system { FakeDisk }
import ./driver {
  Driver, ctrl_c, ctrl_g, ctrl_q, ctrl_s, ctrl_t, ctrl_u, down, editor_on, editor_on_maple, escape,
  everyday_keys, has_saved, left, page_down, page_up, up, write_plan,
}
import ./fixtures { entry, harbor, maple, mill, old_town, standard }
import ./listing { change_plant }
import ./plan_file { GroupEntry }

with Fs, Disk, FileInfo, FileControl = FakeDisk.new()

// After these keys a box gives this reason, with nothing unsaved and the plan file as it was.
fn Driver.expect_refusal(edit self, keys: Str, reason: Str) {
  file = io.read("plan.json")
  screen = @press(keys)
  expect screen.contains(reason) and screen.contains("ctrl+g close")
  expect not screen.contains("[unsaved]") and io.read("plan.json") == file
}

test "keys that were typed ahead for a refused copy don't rename or delete the original" {
  group = standard("BG1", "DS01 DS09")
  var editor = editor_on([(maple, group)], _ => {})
  ahead = each("{escape}harbor\r", "\r\t{down}{down}d{escape}r{ctrl_u}West\r", "\rds04\r{escape}dy")
  editor.expect_refusal("maple\rcmill\r{ahead}{ctrl_s}", "doesn't carry DS09")

  _ = editor.press("{ctrl_g}{ctrl_u}harbor\r{ctrl_s}")
  expect has_saved([(maple, group), (harbor, group)])
}

test "nor do those after a refused rename or change of model, or a copy with nowhere to go" {
  var editor = editor_on(
    [(maple, standard("BG1", "DS01 DS16")), (maple, standard("West", "DS02"))],
    plant => plant.nodes.truncate(1),
  )
  (keys, reason) = each(
    ("r{ctrl_u}west\r{escape}", "Not renamed: the node already has a group of that name."),
    ("mlegacy\r{escape}", "Not changed: a span of 96 MHz is over the 60 MHz window."),
    ("c", "Not copied: the plant has no other node."),
  )
  editor.expect_refusal("maple\r{keys}harbor\r{ctrl_s}", reason)
  expect editor.maple() == ["BG1 Standard 8x4: DS01 DS16", "West Standard 8x4: DS02"]
}

test "a node's name that's typed after a refused n doesn't remove the gone channels" {
  var editor = editor_on([(maple, standard("BG1", "DS01 DS99"))], _ => {})
  editor.expect_refusal("{ctrl_t}nHarbor Bay\r{ctrl_s}", "{maple} is still in the plant.")

  expect not editor.press(ctrl_g).contains("[unsaved]")
  expect editor.selection() == "{maple}, BG1: the node doesn't carry DS99"
  _ = editor.press("ay{ctrl_s}")
  expect has_saved([(maple, standard("BG1", "DS01"))])
}

// Two groups can be edited on N101, and each row of the list to mend has another reason.
fn editor_with_every_kind() -> Driver {
  editor_on(
    [
      (maple, standard("BG1", "DS01 DS16")),
      (maple, standard("West", "DS04 DS05")),
      (harbor, standard("BG2", "DS99")),
      (mill, standard("BG1", "DS01 DS08")),
      (old_town, standard("BG1", "DS01")),
    ],
    plant => plant.drop_node(old_town),
  )
}

// Returns the keys for one try at a copy, a rename, a change of model or a move, up to its Enter.
fn any_attempt() -> Text {
  if each(true, false) {
    return "{ctrl_t}{down.repeat(each(0..3))}{each("m", "M", "n")}{down.repeat(each(0..3))}\r"
  }

  key = each("c", "m", "r")
  answer = if key == "r" {
    "{ctrl_u}{each("", "bg1", "west", "East")}"
  } else {
    down.repeat(each(0..3))
  }

  "maple\r{down.repeat(each(0..2))}{key}{answer}\r"
}

test "every such edit is either made, or stops in a box where no everyday key does anything" {
  keys = everyday_keys()
  var editor = editor_with_every_kind()
  screen = editor.press(any_attempt())
  if editor.app.document.has_unsaved_edits {
    expect not screen.contains("ctrl+g")
    return
  }

  file = io.read("plan.json")
  for key in keys {
    editor.session.send_event(key)
    expect editor.frame().text() == screen
  }

  expect screen.contains("ctrl+g close") and not screen.contains("escape")
  expect not editor.press(ctrl_g).contains("ctrl+g")
  expect not editor.app.document.has_unsaved_edits and io.read("plan.json") == file
}

test "Ctrl-G goes back to the dialog, with its text and its cursor as they were" {
  var editor = editor_with_every_kind()
  _ = editor.press("maple\rr{ctrl_u}west{left}{left}\rdropped{ctrl_g}-\r")
  expect editor.maple()[0] == "we-st Standard 8x4: DS01 DS16"

  before = editor.press(each("mlegacy", "c{down}"))
  expect editor.press("\r{down}x").contains("ctrl+g close") and editor.press(ctrl_g) == before
}

test "Ctrl-G goes back to the list to mend, even from a move that got as far as its dialog" {
  var editor = editor_with_every_kind()
  (row, keys) = each((0, "n"), (1, "m"), (1, "M"), (2, "nmaple\r"))
  before = editor.press("{ctrl_t}{down.repeat(row)}x")
  expect editor.press("{keys}{down}").contains("ctrl+g close") and editor.press(ctrl_g) == before
}

test "Ctrl-Q and Ctrl-C work in a refusal's box" {
  var editor = editor_with_every_kind()
  has_edits = each(true, false)
  screen = editor.press("maple\r{if has_edits { "rx\r" } else { "" }}cmill\r{each(ctrl_q, ctrl_c)}")
  expect screen.contains("Save your edits before quitting?") == has_edits
  expect editor.session.has_quit() == not has_edits
  _ = editor.press("x")
  expect editor.session.has_quit()
}

test "a quit that's canceled has closed both a refusal's box and the dialog behind it" {
  group = standard("BG1", "DS01 DS09")
  var editor = editor_on_maple(group)
  expect editor.press("rx\rcmill\r").contains("ctrl+g close")
  expect editor.press(ctrl_q).contains("Save your edits before quitting?")
  screen = editor.press(escape)
  expect not screen.contains("ctrl+g") and not screen.contains("Copy a group")
  expect screen.contains("› {maple}") and editor.selection().starts_with("BG1x")
  expect screen.contains("[unsaved]") and has_saved([(maple, group)])
}

test "other refusals don't stop the keys" {
  var editor = editor_with_every_kind()
  (keys, reason) = each(
    ("maple\r\rofdm\r", "Can't add OFDM-A"),
    ("{ctrl_t}{down}d", "BG1 is only too wide."),
    ("{ctrl_t}aya", "There are no gone channels"),
    (Text(ctrl_s), "Not saved."),
  )
  screen = editor.press(keys)
  expect screen.contains(reason) and not screen.contains("ctrl+g")
}

test "every label that a copy lacks can be read, with Ctrl-G named throughout" {
  labels = List.filled_by(24, n => "Integrated-Cable1/0/0:{n + 1}")
  var editor = editor_on([(maple, entry("BG1", "Wideband 24x8", labels.join(" ")))], plant => {
    for at, label in labels { plant.put_channel(maple, label, 105_000 + 6_000 * at) }
  })

  editor.session.resize(each((80, 24), (50, 14)))
  var screens: List<Text> = [editor.press("maple\rcharbor\r")]
  for _ in 0..24 { screens.push(editor.press(down)) }
  expect screens.all(screen => screen.contains("ctrl+g close"))

  // A label may wrap at its hyphen or a slash, so go by its end.
  for n in 1..=24 {
    expect screens.any(screen => screen.contains("0:{n},") or screen.contains("0:{n}."))
  }
}

type Box = refused_copy | refused_save | question

// Returns an editor with a box that has opened unasked, and that has to show this long name.
fn editor_with_box(box: Box, name: Text, size: (Int, Int)) -> Driver {
  node = if box is :question { name } else { Text(maple) }
  group = GroupEntry { ..standard("BG1", ""), channels: [name] }
  var editor = editor_on([(node, group)], plant => {
    plant.put_channel(maple, name, 555_000)
    plant.rename_node(maple, node)
  })

  editor.session.resize(size)
  _ = editor.press("\r")
  match box {
    :refused_copy => {}
    :refused_save => change_plant(plant => plant.retire_channel(node, name))
    :question => write_plan([])
  }

  _ = editor.press(if box is :refused_copy { "c\r" } else { "rx\r{ctrl_s}" })
  editor
}

type WordCount = Int where 1 <= it <= 300
type Columns = Int where 30 <= it <= 100
type Rows = Int where 6 <= it <= 30

test "a box that opens unasked scrolls through all of its text, and always names Ctrl-G" (
  box: Box,
  count: WordCount,
  size: (Columns, Rows),
  is_by_page: Bool,
) {
  set_time_limit(120s)
  words = List.filled_by(count, n => "w{n.zero_pad(3)}")
  var editor = editor_with_box(box, words.join(" "), (size.0, size.1))
  (forward, back) = if is_by_page { (page_down, page_up) } else { (down, up) }

  var screens: List<Text> = [editor.press("")]
  loop {
    screen = editor.press(forward)
    if screen == screens.last() { break }
    screens.push(screen)
  }

  expect screens.all(screen => screen.contains("ctrl+g"))
  expect words.all(word => screens.any(screen => screen.contains(word)))
  expect editor.press(back.repeat(screens.size)) == screens[0]
}
