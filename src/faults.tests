import ./fixtures { entry, file_of, plant_json, small_plant }

// Each group has A and B, and is too wide, unless it's called Fine.
fn too_wide_plan(plant_source: Str, groups: [(Text, Text)]) -> Plan {
  entries = groups.map(((node, name)) => {
    (node, entry(name, "Small", if name == "Fine" { "A" } else { "A B" }))
  })

  file_of(entries).to_plan(small_plant(plant_source.replace("24000", "11000")))
}

test "the groups to mend are in the order of node names and then group names, ignoring case" {
  plan = too_wide_plan(plant_json.replace("South", "east"), [
    ("North", "b"),
    ("North", "Fine"),
    ("North", "C"),
    ("east", "Z"),
    ("North", "A"),
  ])

  expect groups_to_mend(plan).map(name => name.in_full())
    == ["east, Z", "North, A", "North, b", "North, C"]
}

test "the groups of two nodes whose names only differ in case aren't mixed" {
  plan = too_wide_plan(plant_json.replace("South", "north"), [
    ("north", "B"),
    ("North", "A"),
    ("North", "C"),
  ])

  expect groups_to_mend(plan).map(name => name.in_full()) == ["North, A", "North, C", "north, B"]
}

test "a stranded group is listed with every reason" {
  (node, modem, labels, expected) = each(
    ("West", "Small", "A Z", "the plant has no such node"),
    ("West", "Tiny", "A", "the plant has no such node; the plant has no modem model Tiny"),
    ("North", "Tiny", "Z A Y", "the plant has no modem model Tiny; the node doesn't carry Y, Z"),
    ("North", "Small", "A B C D", "4 channels are over the limit of 3"),
    (
      "North",
      "Small",
      "A B Far Z",
      "4 channels are over the limit of 3; a span of 54 MHz is over the 24 MHz window; the node doesn't carry Z",
    ),
  )

  plan = file_of([(node, entry(" BG1", modem, labels))]).to_plan(small_plant())
  name = GroupName { node, group: "BG1" }
  expect groups_to_mend(plan) == [name] and reasons(plan, name) == expected
}
