import ./fixtures { add_group, channel, describe, plant_json, plant_with_d_moved, small_plant }

const saved = `{"nodes":{"North":[{"name":"BG1","modem":"Small","channels":["A","D"]}]}}`

fn load(source: Str) -> Plan { decode(source).to_plan(small_plant()) }

fn problem_in(source: Str) -> Text {
  _ = load(source) catch e { return e.reason }
  "no problem"
}

test "the file lists a group's channels by frequency, and leaves out nodes with no groups" {
  var plan = Plan.new(small_plant())
  _ = add_group(edit plan, "North", "BG1", "Small", "D A")
  expect encode(plan) == json.pretty(saved) + "\n"
}

test "what's saved is what's loaded" (groups: List<(Bool, Text, Bool, List<u8>)>) {
  var plan = Plan.new(small_plant())
  for (is_north, name, is_small, picks) in groups {
    node = if is_north { "North" } else { "South" }
    modem = if is_small { "Small" } else { "Large" }
    id = add_group(edit plan, node, name, modem, "") catch _ { continue }
    lineup = plan.plant.lineup(plan.node_of(id))
    for pick in picks {
      plan.add_channel(id, lineup[pick % lineup.size]) catch _ {}
    }
  }

  loaded = load(encode(plan))
  expect loaded.too_wide_groups().is_empty()
  for node in ["North", "South"] { expect describe(loaded, node) == describe(plan, node) }
}

test "a group whose channel has moved out of the window is loaded, and fails the check" {
  var plan = decode(saved).to_plan(small_plant(plant_with_d_moved))
  [id] = plan.too_wide_groups() else panic("it's too wide")
  expect plan.width_refusal(id) == :too_wide(30_000, 24_000)
    and describe(plan, "North") == ["BG1 Small: A D"]

  plan.remove_channel(id, channel(plan, "North", "D"))
  expect plan.too_wide_groups().is_empty()
}

test "a group that the plant doesn't allow is set aside, with its name, model and labels" {
  (part, changed) =
    each(("North", "West"), ("North", "South"), ("Small", "Tiny"), (`"D"`, `"B","C","D"`))
  file = decode(saved.replace(part, changed))
  plan = file.to_plan(small_plant())
  expect describe(plan, "North").is_empty() and describe(plan, "South").is_empty()
  expect plan.stranded.value == file and PlanFile.of_plan(plan) == file
}

test "a node that has gone is ignored if it has no groups" {
  expect encode(load(saved.replace("]}}", `],"West":[]}}`))) == json.pretty(saved) + "\n"
}

test "a plan with any other fault isn't loaded, even if that's in a stranded group" {
  (node, modem) = (each("North", "West"), each("Small", "Tiny"))
  source = saved.replace("North", node).replace("Small", modem)
  expect problem_in(source.replace(`"D"`, `"A"`))
    == "node {node}, group BG1: can't add A: it's already in the group"
  expect problem_in(source.replace("[\{", `[{"name":"bg1 ","modem":"Small","channels":[]},{`))
    == "node {node}, group BG1: the node already has a group of that name"
  expect problem_in(source.replace("BG1", " ")) == "node {node}, group  : a group needs a name"
}

test "a file that a save would lose part of isn't loaded" {
  expect decode(each("", "\{}", plant_json)) fails BadPlan { .. }
  expect decode(saved.replace(`"name"`, `"note":"keep me","name"`)) fails BadPlan { .. }
  expect decode(saved.replace("]}}", `],"North":[]}}`)) fails BadPlan { .. }
}
