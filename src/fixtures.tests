// A small plant for tests, and ways to name its parts.
import idmap { Id }
import ./plan { Group, Plan }
import ./plan_file { GroupEntry, PlanFile }
import ./plant { Channel, Modem, Node, Plant }
import ./plant_file

// On North, A to D fill Small's window exactly. E is 1 kHz too far from A, and Wide covers C and D.
pub const plant_json = `
  {
    "modems": [
      {"name": "Small", "window_khz": 24000, "max_channels": 3},
      {"name": "Large", "window_khz": 96000, "max_channels": 5}
    ],
    "nodes": [
      {"name": "North", "channels": [
        {"label": "Far", "center_khz": 603000, "width_khz": 6000},
        {"label": "A", "center_khz": 555000, "width_khz": 6000},
        {"label": "B", "center_khz": 561000, "width_khz": 6000},
        {"label": "C", "center_khz": 567000, "width_khz": 6000},
        {"label": "D", "center_khz": 573000, "width_khz": 6000},
        {"label": "E", "center_khz": 573001, "width_khz": 6000},
        {"label": "Wide", "center_khz": 572000, "width_khz": 26000}
      ]},
      {"name": "South", "channels": [
        {"label": "A", "center_khz": 555000, "width_khz": 6000},
        {"label": "B", "center_khz": 561000, "width_khz": 6000}
      ]}
    ]
  }
  `

// North's D has moved 6 MHz up, so that A and D span 30 MHz, and no longer fit Small's window.
pub const plant_with_d_moved: Text = plant_json.replace("573000", "579000")

pub const sample_json: Str = embed "../examples/plant.json"
pub const maple = "N101 Maple Street"
pub const harbor = "N102 Harbor View"
pub const mill = "N214 Mill Road"
pub const old_town = "N305 Old Town"

// A group for the sample plant. `labels` are separated by spaces.
pub fn standard(name: Str, labels: Str) -> GroupEntry { entry(name, "Standard 8x4", labels) }

pub fn entry(name: Str, modem_name: Str, labels: Str) -> GroupEntry {
  GroupEntry { name, modem: modem_name, channels: labels.words().map(label => Text(label)) }
}

// Each group comes with the name of its node.
pub fn file_of(groups: [(Text, GroupEntry)]) -> PlanFile {
  var file = PlanFile.new()
  for (node, group) in groups { file.add(node, group) }
  file
}

pub fn small_plant(source: Str = plant_json) -> Frozen<Plant> {
  Frozen.of(plant_file.decode(source) catch e { panic("{e.reason}") })
}

pub fn node(plan: Plan, name: Text) -> Id<Node> {
  plan.plant.find_node(name) else panic("there's no node {name}")
}

pub fn modem(plan: Plan, name: Text) -> Id<Modem> {
  plan.plant.find_modem(name) else panic("there's no modem {name}")
}

pub fn channel(plan: Plan, node_name: Text, label: Str) -> Id<Channel> {
  plan.plant.find_channel(node(plan, node_name), label) else panic("there's no channel {label}")
}

// `labels` are separated by spaces.
pub fn add_group(
  edit plan: Plan,
  node_name: Text,
  name: Str,
  modem_name: Text,
  labels: Str,
) -> Id<Group> {
  id = plan.add_group(node(plan, node_name), name, modem(plan, modem_name))
  for label in labels.words() { plan.add_channel(id, channel(plan, node_name, label)) }
  id
}

// Describes each of a node's groups, as in "BG1 Small: A B".
pub fn describe(plan: Plan, node_name: Text) -> List<Text> {
  plan.groups_of(node(plan, node_name)).map(id => {
    group = plan.group(id)
    labels = plan.plant.by_frequency(group.channels).map(each => plan.plant.channel(each).label)
    "{group.name} {plan.plant.modem(group.modem).name}: {labels.join(" ")}"
  })
}
