import ./fixtures { add_group, channel, describe, small_plant }

// Returns a plan with one group, BG1 on North.
fn plan_with(modem: Text, labels: Str) -> (Plan, Id<Group>) {
  var plan = Plan.new(small_plant())
  id = add_group(edit plan, "North", "BG1", modem, labels)
  (plan, id)
}

test "a span may fill the window, but not pass it by a kilohertz" {
  expect describe(plan_with("Small", "D A").0, "North") == ["BG1 Small: A D"]
  expect plan_with("Small", each("A E", "E A")) fails Refusal.too_wide(24_001, 24_000)
}

test "one channel can be too wide by itself" {
  expect plan_with("Small", "Wide") fails Refusal.too_wide(26_000, 24_000)
}

test "a channel is refused a second time, and past the modem's limit" {
  expect plan_with("Small", "A B A") fails Refusal.already_in_group
  expect plan_with("Small", "A B C D") fails Refusal.too_many(3)
}

test "another node's channel is refused, though it has the same label and frequency" {
  var (plan, id) = plan_with("Small", "")
  expect plan.add_channel(id, channel(plan, "South", "A")) fails Refusal.not_carried
}

test "removing a channel makes room for another" {
  var (plan, id) = plan_with("Small", "A B C")
  plan.remove_channel(id, channel(plan, "North", "A"))
  plan.add_channel(id, channel(plan, "North", "E"))
  expect describe(plan, "North") == ["BG1 Small: B C E"]
}

test "groups may share a channel, but not a name on one node" {
  var (plan, _) = plan_with("Small", "A")
  _ = add_group(edit plan, "North", " alpha ", "Large", "A")
  _ = add_group(edit plan, "South", "BG1", "Small", "B")
  expect add_group(edit plan, "North", "bg1 ", "Small", "") fails Refusal.name_taken
  expect add_group(edit plan, "North", " ", "Small", "") fails Refusal.blank_name
  expect describe(plan, "North") == ["alpha Large: A", "BG1 Small: A"]
  expect describe(plan, "South") == ["BG1 Small: B"]
}
