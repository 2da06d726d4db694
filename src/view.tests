import system { FakeDisk }
import ./driver { Driver, ctrl_s, down, editor_on, escape, make_group }
import ./fixtures { describe, node, plant_json }
import ./listing { ListedNode }

with Fs, Disk, FileInfo, FileControl = FakeDisk.new()

test "it starts with every node, and the first selected" {
  var editor = Driver()
  expect editor.press("").contains("South")
  expect editor.selection() == "North 7 channels, 0 groups"
}

test "typing narrows the nodes and marks the letters, and Enter opens the best" {
  var editor = Driver()
  expect not editor.press("sth").contains("North")
  expect editor.matched_letters() == ["S", "th"]
  expect editor.press("\r").contains("Nodes › South")
}

// The plant has nodes of these names, with no channels.
fn editor_with_nodes(names: [Str]) -> Driver {
  editor_on([], plant => plant.nodes = names.map(name => ListedNode { name, channels: [] }))
}

test "a node is picked by its whole number, unless another has just that name" {
  names = ["N120 Elm", "N12 Harbor View", "N10 Oak", "N1 Maple Street"]
  var editor = editor_with_nodes(names)
  for (typed, opened) in [("n12", names[1]), ("N1", names[3]), ("n120", names[0])] {
    expect editor.press("{escape}{typed}\r").contains("› {opened}")
  }

  expect editor.press("{escape}oak\rnstd\rcn12\r").contains("Copied BG1 to N12 Harbor View as")

  editor = editor_with_nodes(["N120 Elm", "N12 Harbor View", "N12"])
  expect editor.press("n12\r").contains("› N12  ")
}

type Padding = Int where 0 <= it <= 60

test "every ranked list shows the whole name and the typed letters, wherever they are" (
  before: Padding,
  after: Padding,
) {
  (replaced, way) = each(("South", ""), ("Large", "north\rn"), ("Far", "north\rn\r\r"))
  var editor = Driver(plant_json.replace(replaced, "{"#".repeat(before)}jq{"#".repeat(after)}"))
  screen = editor.press("{way}jq")
  expect editor.matched_letters().join("") == "jq" and screen.count("#") == before + after
}

test "typing goes back to the top of the list" {
  var editor = Driver()
  expect editor.press("{down}th\r").contains("› North")
}

test "Enter does nothing when nothing matches" {
  var editor = Driver()
  expect editor.press("west\r").contains("Nothing matches.") and editor.app.node is none
}

test "Escape goes back to all the nodes, with the last one still selected" {
  var editor = Driver()
  expect editor.press("south\r{escape}").contains("North")
  expect editor.selection() == "South 2 channels, 0 groups"
}

test "whatever keys are pressed, other nodes are left alone and a save can be loaded" (
  choices: List<u8>,
  size: (u8, u8),
) {
  var editor = Driver()
  _ = editor.press("south\rn\r\r\r{escape}{escape}{make_group}{ctrl_s}")

  // Random keys seldom get as far as a copy.
  _ = editor.press(each("", "{escape}{escape}south\rc"))
  editor.session.resize((size.0 % 100, size.1 % 30))
  for choice in choices.first_items(60) {
    _ = editor.frame()
    was_loading = editor.app.dialog is some(:load)
    was_copying = editor.app.dialog is some(:copy_group(_))
    closed =
      ["North", "South"].filter(name => editor.app.node != node(editor.app.document.plan, name))
    before = closed.map(name => describe(editor.app.document.plan, name))

    events = editor.session.active_events()
    editor.session.send_event(events[choice % events.size])
    _ = editor.frame()
    if was_loading { continue }

    for at, name in closed {
      after = describe(editor.app.document.plan, name)
      if was_copying and editor.app.node == node(editor.app.document.plan, name) {
        expect after.size == before[at].size + 1 and before[at].all(group => after.has(group))
      } else {
        expect after == before[at]
      }
    }
  }

  expect editor.app.save() and Driver().north() == editor.north()
}
