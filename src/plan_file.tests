import ./fixtures { add_group, channel, describe, plant_json, small_plant }

const saved = `{"nodes":{"North":[{"name":"BG1","modem":"Small","channels":["A","D"]}]}}`

fn load(source: Str) -> Plan { decode(source).to_plan(small_plant()) }

fn problem_in(source: Str) -> Text {
  _ = load(source) catch e { return e.reason }
  "no problem"
}

test "the file lists a group's channels by frequency, and leaves out nodes with no groups" {
  var plan = Plan.new(small_plant())
  _ = add_group(edit plan, "North", "BG1", "Small", "D A")
  expect encode(plan) == json.pretty(saved) + "\n"
}

test "what's saved is what's loaded" (groups: List<(Bool, Text, Bool, List<u8>)>) {
  var plan = Plan.new(small_plant())
  for (is_north, name, is_small, picks) in groups {
    node = if is_north { "North" } else { "South" }
    modem = if is_small { "Small" } else { "Large" }
    id = add_group(edit plan, node, name, modem, "") catch _ { continue }
    lineup = plan.plant.lineup(plan.node_of(id))
    for pick in picks {
      plan.add_channel(id, lineup[pick % lineup.size]) catch _ {}
    }
  }

  loaded = load(encode(plan))
  expect loaded.too_wide_groups().is_empty()
  for node in ["North", "South"] { expect describe(loaded, node) == describe(plan, node) }
}

test "a group whose channel has moved out of the window is loaded, and fails the check" {
  var plan = decode(saved).to_plan(small_plant(plant_json.replace("573000", "579000")))
  [id] = plan.too_wide_groups() else panic("it's too wide")
  expect plan.fault(id) == :too_wide(30_000, 24_000)
    and describe(plan, "North") == ["BG1 Small: A D"]

  plan.remove_channel(id, channel(plan, "North", "D"))
  expect plan.too_wide_groups().is_empty()
}

test "a plan that breaks any other rule isn't loaded" {
  expect problem_in(saved.replace("North", "West")) == "the plant has no node West"
  expect problem_in(saved.replace("North", "South"))
    == "node South, group BG1: the node doesn't carry D"
  expect problem_in(saved.replace("Small", "Tiny"))
    == "node North, group BG1: the plant has no modem model Tiny"
  expect problem_in(saved.replace(`"D"`, `"A"`))
    == "node North, group BG1: can't add A: it's already in the group"
  expect problem_in(saved.replace(`"D"`, `"B","C","D"`))
    == "node North, group BG1: can't add D: the modem bonds at most 3 channels"
  expect problem_in(saved.replace("[\{", `[{"name":"bg1","modem":"Small","channels":[]},{`))
    == "node North, group BG1: the node already has a group of that name"
}

test "a file that a save would lose part of isn't loaded" {
  expect decode(each("", "\{}", plant_json)) fails BadPlan { .. }
  expect decode(saved.replace(`"name"`, `"note":"keep me","name"`)) fails BadPlan { .. }
  expect decode(saved.replace("]}}", `],"North":[]}}`)) fails BadPlan { .. }
}
