import ./spectrum { Band }

const modem = `{"name": "M", "window_khz": 60000, "max_channels": 8}`
const channel = `{"label": "DS1", "center_khz": 555000, "width_khz": 6000}`

fn node_with(channels: Str) -> Text { `{"name": "North", "channels": [` + channels + "]}" }

fn file_with(modems: Str, nodes: Str) -> Text {
  `{"modems": [` + modems + `], "nodes": [` + nodes + "]}"
}

fn problem_in(source: Str) -> Text {
  _ = decode(source) catch e { return e.reason }
  "no problem"
}

test "a plant has what its file lists" {
  plant = decode(file_with(modem, node_with(channel)))
  node = plant.find_node("North") else panic("it's listed")
  expect plant.modem_ids().map(id => plant.modem(id))
    == [Modem { name: "M", window_khz: 60_000, max_channels: 8 }]
  expect plant.lineup(node).map(id => plant.channel(id))
    == [Channel { label: "DS1", center_khz: 555_000, width_khz: 6_000 }]
  expect plant.span(plant.lineup(node)) == Band { lower: 552_000, upper: 558_000 }
}

test "the sample plant can be read" { expect decode(sample).node_ids().size == 4 }

const sample: [u8] = embed "../examples/plant.json"

test "a name that would stand for two things is refused" {
  expect problem_in(file_with("{modem}, {modem}", "")) == "two modem models are called M"
  expect problem_in(file_with(modem, "{node_with("")}, {node_with("")}"))
    == "two nodes are called North"
  expect problem_in(file_with(modem, node_with("{channel}, {channel}")))
    == "node North: two channels are labeled DS1"
}

test "a plant needs a modem model" {
  expect problem_in(file_with("", node_with(channel))) == "it has no modem models"
}

test "a bad value is refused, with its place in the file" {
  good = file_with(modem, node_with(channel))
  expect problem_in(good.replace("60000", "0")) == `"modems[0].window_khz": has to be above 0`
  expect problem_in(good.replace("DS1", " ")) == `"nodes[0].channels[0].label": can't be blank`
  expect problem_in(good.replace("555000", "555.25")).contains("channels[0].center_khz")
  expect problem_in(good.replace("width_khz", "width_mhz")).contains("width_")
  expect problem_in(good.replace("555000", each("555", "9223372036854775807")))
    == "node North: an edge of DS1 is out of range"
}
