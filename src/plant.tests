fn add(
  edit plant: Plant,
  node: Id<Node>,
  label: Name,
  center_khz: Khz,
  width_khz: Width,
) -> Id<Channel>? {
  plant.add_channel(node, Channel { label, center_khz, width_khz })
}

test "each node has channels of its own, even under the same label" {
  var plant = Plant.new()
  north = plant.add_node(Node { name: "North" }) else panic("it's new")
  south = plant.add_node(Node { name: "South" }) else panic("it's new")
  first = add(edit plant, north, "DS1", 555_000, 6_000) else panic("it's new")
  second = add(edit plant, south, "DS1", 603_000, 6_000) else panic("it's new to this node")

  expect plant.carries(north, first) and not plant.carries(north, second)
  expect plant.find_channel(south, "DS1") == second and plant.find_channel(south, "DS2") is none
  expect add(edit plant, north, "DS1", 561_000, 6_000) is none
  expect plant.add_node(Node { name: "North" }) is none
}

test "a span goes by the edges, whichever channels have the lowest and highest centers" {
  var plant = Plant.new()
  node = plant.add_node(Node { name: "North" }) else panic("it's new")
  _ = add(edit plant, node, "above", 720_000, 6_000)
  _ = add(edit plant, node, "below", 680_000, 6_000)
  _ = add(edit plant, node, "wide", 700_000, 96_000)

  expect plant.lineup(node).map(id => plant.channel(id).label) == ["below", "wide", "above"]
  expect plant.span(plant.lineup(node)) == Band { lower: 652_000, upper: 748_000 }
  expect plant.span([]) is none
}
