import ./driver { Driver, down, escape }
import ./fixtures { add_group, describe, plant_json, small_plant }

// North is open, with a group of each modem model.
fn editor_with_groups() -> Driver {
  var plan = Plan.new(small_plant())
  _ = add_group(edit plan, "North", "BG1", "Small", "A B")
  _ = add_group(edit plan, "North", "BG3", "Large", "A Far")
  var editor = Driver { app: App(plan) }
  _ = editor.press("north\r")
  editor
}

fn Driver.north(self) -> List<Text> { describe(@app.plan, "North") }

test "n asks for a modem model, and gives the group the first free name" {
  var editor = editor_with_groups()
  expect editor.press("n").contains("3 channels in 24 MHz")
  _ = editor.press("lg\r")
  expect editor.north() == ["BG1 Small: A B", "BG2 Large: ", "BG3 Large: A Far"]
  expect editor.app.group_row == 1
}

test "n doesn't ask if there's only one model" {
  small = `{"name": "Small", "window_khz": 24000, "max_channels": 3},`
  var editor = Driver { app: App(Plan.new(small_plant(plant_json.replace(small, "")))) }
  expect editor.press("north\r").contains("no groups yet")
  _ = editor.press("n")
  expect editor.north() == ["BG1 Large: "]
}

test "r renames, a refused name can be corrected, and the selection follows the group" {
  var editor = editor_with_groups()
  expect editor.press("r\x7f3\r")
    .contains("Not renamed: the node already has a group of that name.")
  expect not editor.press("0\r").contains("Not renamed")
  expect editor.north() == ["BG3 Large: A Far", "BG30 Small: A B"]
  expect editor.selection().starts_with("BG30 Small 2 of 3")
}

test "m changes the modem model, but not to one that can't bond the group" {
  var editor = editor_with_groups()
  expect editor.press("mlarge\r{down}m").contains("24 MHz, too small for this group")
  expect editor.press("\r").contains("Not changed: a span of 54 MHz is over the 24 MHz window.")
  expect editor.north() == ["BG1 Large: A B", "BG3 Large: A Far"]
}

test "d deletes a group only after y" {
  var editor = editor_with_groups()
  expect editor.press("d").contains("Delete BG1?")
  _ = editor.press("\r{escape}")
  expect editor.north().size == 2
  expect editor.press("{down}dy").contains("Deleted BG3.")
  expect editor.selection().starts_with("BG1")
  expect editor.press("dy").contains("no groups yet")
}
