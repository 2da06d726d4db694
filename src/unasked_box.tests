// Which refusals open a box is tested in refusals.tests, and which keys in unread_keys.tests.
import system { FakeDisk }
import ./driver {
  Driver, ctrl_g, ctrl_o, ctrl_q, ctrl_s, down, editor_on, editor_on_maple, escape, everyday_keys,
  has_saved, make_group, page_down, page_up, up, write_plan,
}
import ./fixtures { entry, maple, standard }
import ./listing { change_plant }
import ./plan_file { GroupEntry }

with Fs, Disk, FileInfo, FileControl = FakeDisk.new()

// What can make a save or a load open a box.
type Surprise =
  | their_groups
  | group_gone
  | channel_gone
  | node_gone_at_save
  | node_gone_at_load
  | stranded

// Returns an editor that had North open, with a box that has just opened.
fn surprised_editor(surprise: Surprise) -> Driver {
  var ours = Driver()
  _ = ours.press("{make_group}{escape}n\r{up}{ctrl_s}{each("", "\r", "\r\t")}")
  var theirs = Driver()
  _ = theirs.press(match surprise {
    :their_groups | :group_gone => "north\rdy{ctrl_s}"
    :channel_gone => "north\r\r\td{ctrl_s}"
    :node_gone_at_save | :node_gone_at_load => "north\rdydy{ctrl_s}"
    :stranded => ""
  })

  if surprise is :node_gone_at_save | :node_gone_at_load {
    change_plant(plant => plant.drop_node("North"))
  }

  if surprise is :stranded { change_plant(plant => plant.retire_channel("North", "D")) }
  if surprise is :their_groups { ours.app.rename_group("BG0") }
  _ = ours.press(if surprise is :node_gone_at_load { ctrl_o } else { ctrl_s })
  expect ours.app.unasked_box is some(:conflict(_) | :selection_lost(_))
  ours
}

test "no everyday key closes a box that opened unasked, or does anything while it's open" {
  keys = everyday_keys()
  var editor = surprised_editor(each(Surprise.all))
  editor.expect_box_to_drop(keys)
  expect not editor.app.is_covered()
}

test "Ctrl-Q and Ctrl-C work in a box that opened unasked" {
  var editor = surprised_editor(each(Surprise.all))
  editor.expect_quit_keys_to_work(editor.app.document.has_unsaved_edits)
}

test "a quit that's canceled has closed both a refusal's box and the dialog behind it" {
  group = standard("BG1", "DS01 DS09")
  var editor = editor_on_maple(group)
  expect editor.press("rx\rcmill\r").contains("ctrl+g close")
  expect editor.press(ctrl_q).contains("Save your edits before quitting?")
  screen = editor.press(escape)
  expect not screen.contains("ctrl+g") and not screen.contains("Copy a group")
  expect screen.contains("› {maple}") and editor.selection().starts_with("BG1x")
  expect screen.contains("[unsaved]") and has_saved([(maple, group)])
}

test "Ctrl-G does nothing anywhere else" {
  var editor = Driver()
  way = each("", "\t", ctrl_o, ctrl_q, escape, "{escape}r", "{escape}m", "{escape}{escape}nor")
  screen = editor.press("{make_group}{way}")
  expect editor.press(ctrl_g) == screen
}

test "every label that a copy lacks can be read, with Ctrl-G named throughout" {
  labels = List.filled_by(24, n => "Integrated-Cable1/0/0:{n + 1}")
  var editor = editor_on([(maple, entry("BG1", "Wideband 24x8", labels.join(" ")))], plant => {
    for at, label in labels { plant.put_channel(maple, label, 105_000 + 6_000 * at) }
  })

  editor.session.resize(each((80, 24), (50, 14)))
  var screens: List<Text> = [editor.press("maple\rcharbor\r")]
  for _ in 0..24 { screens.push(editor.press(down)) }
  expect screens.all(screen => screen.contains("ctrl+g close"))

  // A label may wrap at its hyphen or a slash, so go by its end.
  for n in 1..=24 {
    expect screens.any(screen => screen.contains("0:{n},") or screen.contains("0:{n}."))
  }
}

type Box = refused_copy | refused_save | question

// Returns an editor with a box that has opened unasked, and that has to show this long name.
fn editor_with_box(box: Box, name: Text, size: (Int, Int)) -> Driver {
  node = if box is :question { name } else { Text(maple) }
  group = GroupEntry { ..standard("BG1", ""), channels: [name] }
  var editor = editor_on([(node, group)], plant => {
    plant.put_channel(maple, name, 555_000)
    plant.rename_node(maple, node)
  })

  editor.session.resize(size)
  _ = editor.press("\r")
  match box {
    :refused_copy => {}
    :refused_save => change_plant(plant => plant.retire_channel(node, name))
    :question => write_plan([])
  }

  _ = editor.press(if box is :refused_copy { "c\r" } else { "rx\r{ctrl_s}" })
  editor
}

type WordCount = Int where 1 <= it <= 300
type Columns = Int where 30 <= it <= 100
type Rows = Int where 6 <= it <= 30

test "a box that opens unasked scrolls through all of its text, and always names Ctrl-G" (
  box: Box,
  count: WordCount,
  size: (Columns, Rows),
  is_by_page: Bool,
) {
  set_time_limit(120s)
  words = List.filled_by(count, n => "w{n.zero_pad(3)}")
  var editor = editor_with_box(box, words.join(" "), (size.0, size.1))
  (forward, back) = if is_by_page { (page_down, page_up) } else { (down, up) }

  var screens: List<Text> = [editor.press("")]
  loop {
    screen = editor.press(forward)
    if screen == screens.last() { break }
    screens.push(screen)
  }

  expect screens.all(screen => screen.contains("ctrl+g"))
  expect words.all(word => screens.any(screen => screen.contains(word)))
  expect editor.press(back.repeat(screens.size)) == screens[0]
}
