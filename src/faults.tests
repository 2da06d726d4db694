import ./fixtures { plant_json, small_plant }
import ./plan_file

// Each group has A and B, and is too wide, unless it's called Fine.
fn too_wide_plan(plant_source: Str, groups: [(Text, Text)]) -> Plan {
  var file = plan_file.PlanFile { nodes: Map() }
  for (node, name) in groups {
    channels: List<Text> = if name == "Fine" { ["A"] } else { ["A", "B"] }
    file.nodes.get_or_insert(node, []).push(plan_file.GroupEntry { name, modem: "Small", channels })
  }

  file.to_plan(small_plant(plant_source.replace("24000", "11000")))
}

test "the groups to mend are in the order of node names and then group names, ignoring case" {
  plan = too_wide_plan(plant_json.replace("South", "east"), [
    ("North", "b"),
    ("North", "Fine"),
    ("North", "C"),
    ("east", "Z"),
    ("North", "A"),
  ])

  expect groups_to_mend(plan).map(name => name.in_full())
    == ["east, Z", "North, A", "North, b", "North, C"]
}

test "the groups of two nodes whose names only differ in case aren't mixed" {
  plan = too_wide_plan(plant_json.replace("South", "north"), [
    ("north", "B"),
    ("North", "A"),
    ("North", "C"),
  ])

  expect groups_to_mend(plan).map(name => name.in_full()) == ["North, A", "North, C", "north, B"]
}
