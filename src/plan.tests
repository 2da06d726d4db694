import ./fixtures { add_group, channel, describe, modem, node, plant_json, small_plant }

// Returns a plan with one group, BG1 on North.
fn plan_with(modem_name: Text, labels: Str) -> (Plan, Id<Group>) {
  var plan = Plan.new(small_plant())
  id = add_group(edit plan, "North", "BG1", modem_name, labels)
  (plan, id)
}

test "a span may fill the window, but not pass it by a kilohertz" {
  expect describe(plan_with("Small", "D A").0, "North") == ["BG1 Small: A D"]
  expect plan_with("Small", each("A E", "E A")) fails Refusal.too_wide(24_001, 24_000)
}

test "half a kilohertz over the window is too wide" {
  var plan = Plan.new(
    small_plant(plant_json.replace(`573000, "width_khz": 6000`, `573000, "width_khz": 6001`))
  )
  expect add_group(edit plan, "North", "BG1", "Small", "A D") fails Refusal.too_wide(24_001, 24_000)
}

test "one channel can be too wide by itself" {
  expect plan_with("Small", "Wide") fails Refusal.too_wide(26_000, 24_000)
}

test "a channel is refused a second time, and past the modem's limit" {
  expect plan_with("Small", "A B A") fails Refusal.already_in_group
  expect plan_with("Small", "A B C D") fails Refusal.too_many(3)
}

test "another node's channel is refused, though it has the same label and frequency" {
  var (plan, id) = plan_with("Small", "")
  expect plan.add_channel(id, channel(plan, "South", "A")) fails Refusal.not_carried
}

test "removing a channel makes room for another" {
  var (plan, id) = plan_with("Small", "A B C")
  plan.remove_channel(id, channel(plan, "North", "A"))
  plan.add_channel(id, channel(plan, "North", "E"))
  expect describe(plan, "North") == ["BG1 Small: B C E"]
}

test "groups may share a channel, but not a name on one node" {
  var (plan, _) = plan_with("Small", "A")
  _ = add_group(edit plan, "North", " alpha ", "Large", "A")
  _ = add_group(edit plan, "South", "BG1", "Small", "B")
  expect add_group(edit plan, "North", "bg1 ", "Small", "") fails Refusal.name_taken
  expect add_group(edit plan, "North", " ", "Small", "") fails Refusal.blank_name
  expect describe(plan, "North") == ["alpha Large: A", "BG1 Small: A"]
  expect describe(plan, "South") == ["BG1 Small: B"]
}

test "a group can take another spelling of its own name, but not a neighbor's name" {
  var (plan, id) = plan_with("Small", "A")
  _ = add_group(edit plan, "North", "BG2", "Small", "B")
  expect plan.rename_group(id, "bg2") fails Refusal.name_taken
  plan.rename_group(id, "bg1")
  expect describe(plan, "North") == ["bg1 Small: A", "BG2 Small: B"]
}

table Mark              | text: Str  | is_seen: Bool {
  space                 | " "        | false
  no_break_space        | "\u{a0}"   | false
  wide_space            | "\u{3000}" | false
  zero_width_space      | "\u{200b}" | false
  zero_width_non_joiner | "\u{200c}" | false
  zero_width_joiner     | "\u{200d}" | false
  word_joiner           | "\u{2060}" | false
  byte_order_mark       | "\u{feff}" | false
  letter                | "a"        | true
  hyphen                | "\u{2010}" | true
}

test "a group takes a new name just if some of it can be seen" (marks: List<Mark>) {
  var (plan, id) = plan_with("Small", "A")
  name = marks.map(mark => mark.text).join("")
  if marks.any(mark => mark.is_seen) {
    plan.rename_group(id, name)
    expect plan.group(id).name == unicode.trim(name)
  } else {
    expect plan.rename_group(id, name) fails Refusal.blank_name
    expect plan.group(id).name == "BG1"
  }
}

test "a group only moves to a modem that can bond it" {
  var (plan, id) = plan_with("Large", "A B C Far")
  expect plan.set_modem(id, modem(plan, "Small")) fails Refusal.too_many(3)
  plan.remove_channel(id, channel(plan, "North", "B"))
  expect plan.set_modem(id, modem(plan, "Small")) fails Refusal.too_wide(54_000, 24_000)
  plan.remove_channel(id, channel(plan, "North", "Far"))
  plan.set_modem(id, modem(plan, "Small"))
  expect describe(plan, "North") == ["BG1 Small: A C"]
}

test "a copy has the other node's own channels, and takes a new group's name if its own is taken" {
  var plan = Plan.new(small_plant())
  id = add_group(edit plan, "North", "East", "Small", "B A")
  _ = add_group(edit plan, "South", "bg1", "Large", "B")
  first = plan.copy_group(id, node(plan, "South"))
  _ = plan.copy_group(id, node(plan, "South"))
  expect plan.group(first).channels == [channel(plan, "South", "B"), channel(plan, "South", "A")]
  expect describe(plan, "South") == ["bg1 Large: B", "BG2 Small: A B", "East Small: A B"]
  expect describe(plan, "North") == ["East Small: A B"]
}

test "a copy is refused with every label that the node lacks" {
  var (plan, id) = plan_with("Large", "Far A C")
  expect plan.copy_group(id, node(plan, "South")) fails Refusal.lacks_labels(["C", "Far"])
  expect describe(plan, "South").is_empty()
}

test "a copy may fill the window on its own node's frequencies, but not pass it by a kilohertz" {
  center = each(573_000, 573_001)  // of North's B, while South's stays beside A
  var plan = Plan.new(
    small_plant(
      plant_json.replace(`561000, "width_khz": 6000},`, "{center}, \"width_khz\": 6000},")
    )
  )
  id = add_group(edit plan, "South", "BG1", "Small", "A B")
  if center == 573_000 {
    _ = plan.copy_group(id, node(plan, "North"))
    expect describe(plan, "North") == ["BG1 Small: A B"]
  } else {
    expect plan.copy_group(id, node(plan, "North")) fails Refusal.too_wide(24_001, 24_000)
    expect describe(plan, "North").is_empty()
  }
}

// The fixture's plant again, worked out by hand, for a model that shares no code with the plan.
table Site | title: Str {
  north    | "North"
  south    | "South"
}

table Slot | title: Str {
  one      | "1"
  two      | "2"
}

table Tuner | title: Str | window: Int | limit: Int {
  small     | "Small"    | 24_000      | 3
  large     | "Large"    | 96_000      | 5
}

table Carrier | site: Site | label: Str | low: Int | high: Int {
  a           | :north     | "A"        | 552_000  | 558_000
  b           | :north     | "B"        | 558_000  | 564_000
  c           | :north     | "C"        | 564_000  | 570_000
  wide        | :north     | "Wide"     | 559_000  | 585_000
  d           | :north     | "D"        | 570_000  | 576_000
  e           | :north     | "E"        | 570_001  | 576_001
  far         | :north     | "Far"      | 600_000  | 606_000
  south_a     | :south     | "A"        | 552_000  | 558_000
  south_b     | :south     | "B"        | 558_000  | 564_000
}

type Edit = add(List<Carrier>) | remove(Carrier) | retune(Tuner) | delete
type ModelGroup { tuner: Tuner = :small, carriers: List<Carrier> = [] }

fn ModelGroup.is_allowed_on(self, site: Site) -> Bool {
  @carriers.size <= @tuner.limit
    and @carriers.all(x => x.site == site and @carriers.count(y => y == x) == 1)
    and @carriers.all(x => @carriers.all(y => y.high - x.low <= @tuner.window))
}

fn describe_model(model: Map<(Site, Slot), ModelGroup>, site: Site) -> List<Text> {
  Slot.all.filter_map(slot => {
    group = try model.get((site, slot))
    labels = Carrier.all.filter(x => group.carriers.has(x)).map(x => x.label)
    "{slot.title} {group.tuner.title}: {labels.join(" ")}"
  })
}

test "edits agree with a plain model, on every node" (steps: List<(Site, Slot, Edit)>) {
  var plan = Plan.new(small_plant()), model = Map<(Site, Slot), ModelGroup>()
  for (site, slot, step) in steps {
    id = plan.groups_of(node(plan, site.title)).first_where(x => plan.group(x).name == slot.title)
      else add_group(edit plan, site.title, slot.title, "Small", "")
    edit group = model.get_or_insert((site, slot), ModelGroup {})

    match step {
      :add(carriers) => for carrier in carriers {
        wanted = ModelGroup { ..group, carriers: group.carriers + [carrier] }
        if wanted.is_allowed_on(site) { group = wanted }
        plan.add_channel(id, channel(plan, carrier.site.title, carrier.label)) catch _ {}
      }
      :remove(carrier) => {
        group.carriers.retain(x => x != carrier)
        plan.remove_channel(id, channel(plan, carrier.site.title, carrier.label))
      }
      :retune(tuner) => {
        if (ModelGroup { ..group, tuner }).is_allowed_on(site) { group.tuner = tuner }
        plan.set_modem(id, modem(plan, tuner.title)) catch _ {}
      }
      :delete => {
        _ = model.swap_remove((site, slot))
        plan.remove_group(id)
      }
    }

    for any_site in Site.all {
      expect describe(plan, any_site.title) == describe_model(model, any_site)
    }
  }
}
