import ./driver { Driver, ctrl_q, down, escape }

test "it starts with every node, and the first selected" {
  var editor = Driver()
  expect editor.press("").contains("South")
  expect editor.selection() == "North 7 channels, 0 groups"
}

test "typing narrows the nodes and marks the letters, and Enter opens the best" {
  var editor = Driver()
  expect not editor.press("sth").contains("North")
  expect editor.matched_letters() == ["S", "th"]
  expect editor.press("\r").contains("Bonding groups › South")
}

test "typing goes back to the top of the list" {
  var editor = Driver()
  expect editor.press("{down}th\r").contains("› North")
}

test "Enter does nothing when nothing matches" {
  var editor = Driver()
  expect editor.press("west\r").contains("Nothing matches.") and editor.app.node is none
}

test "Escape goes back to all the nodes, with the last one still selected" {
  var editor = Driver()
  expect editor.press("south\r{escape}").contains("North")
  expect editor.selection() == "South 2 channels, 0 groups"
}

test "Ctrl-Q quits" {
  var editor = Driver()
  _ = editor.press(ctrl_q)
  expect editor.session.has_quit()
}
