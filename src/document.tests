import io
import sim
import system { FakeDisk }
import tasks
import ./driver { open_document }
import ./fixtures { add_group, channel, describe, plant_with_d_moved }

with Fs, Disk, FileInfo, FileControl = FakeDisk.new()

fn open(plant_source: Str? = none) -> Document { open_document(plant_source) }

fn move_d_away() { io.save("plant.json", plant_with_d_moved) }

fn Document.add(edit self, node: Text, name: Str, labels: Str) {
  @change(plan => _ = add_group(edit plan, node, name, "Small", labels))
}

// Replaces North's only group.
fn Document.set_channels(edit self, labels: Str) {
  @change(plan => plan.remove_group(plan.groups_of(fixtures.node(plan, "North"))[0]))
  @add("North", "BG1", labels)
}

fn Document.groups(self) -> List<Text> {
  ["North", "South"].flat_map(node => describe(@plan, node).map(group => "{node} {group}"))
}

fn saved_with(labels: Str) -> Document {
  var document = open()
  document.add("North", "BG1", labels)
  document.save()
  document
}

test "a missing file is an empty plan, and what's saved is opened again" {
  expect open().groups().is_empty() and not io.exists("plan.json")
  expect not saved_with("A B").has_unsaved_edits
  expect open().groups() == ["North BG1 Small: A B"]
}

test "reloading drops the edits" {
  var document = saved_with("A")
  document.add("South", "BG1", "B")
  expect document.has_unsaved_edits
  document.reload()
  expect document.groups() == ["North BG1 Small: A"] and not document.has_unsaved_edits
}

test "the edits are kept if there's no plan to reload" {
  var document = saved_with("A")
  document.add("South", "BG1", "B")
  if each(true, false) { io.remove("plan.json") } else { io.save("plan.json", "damaged") }
  expect document.reload() fails FileProblem { .. }
  expect document.groups().size == 2 and document.has_unsaved_edits
}

test "a group that has become too wide stops every save until it's mended" {
  _ = saved_with("A D")
  before = io.read("plan.json")
  var document = open(plant_with_d_moved)
  document.add("South", "BG1", "A")
  expect document.save() fails Fault { group: GroupName { node: "North", group: "BG1" } }
  expect io.read("plan.json") == before

  [id] = document.plan.too_wide_groups() else panic("it's still too wide")
  expect document.plan.width_refusal(id) == :too_wide(30_000, 24_000)
  document.change(plan => plan.remove_channel(id, channel(plan, "North", "D")))
  document.save()
  expect open().groups() == ["North BG1 Small: A", "South BG1 Small: A"]
}

test "a full disk leaves the file as it was, and the edits unsaved" {
  var document = saved_with("A")
  document.add("South", "BG1", "B")
  Fs.free_bytes = 0
  expect document.save() fails FileProblem { .. }
  expect document.has_unsaved_edits and open().groups() == ["North BG1 Small: A"]
}

test "after a save that may have failed, the next one writes what's on the screen" {
  var document = saved_with("A")
  document.set_channels("A B")
  simulate(() => document.save() catch _ {})

  // Going back to the earlier groups is an edit like any other, and isn't taken for no edit at all.
  labels = each("A", "A B", "A C")
  document.set_channels(labels)
  document.save()
  Disk.restart(Sim.below(9))
  expect open().groups() == ["North BG1 Small: {labels}"]
}

test "a failed save doesn't hide what somebody else saves for that node afterward" {
  var ours = saved_with("A"), theirs = open()
  ours.set_channels("A B")
  room = replace(edit Fs.free_bytes, 0)
  expect ours.save() fails FileProblem { .. }
  Fs.free_bytes = room

  theirs.set_channels("A C")
  theirs.save()
  expect ours.save() fails Conflict { node: "North", .. }
}

test "a save keeps what somebody else has saved for another node" {
  var ours = saved_with("A"), theirs = open()
  theirs.add("South", "Theirs", "B")
  theirs.save()
  ours.add("North", "Ours", "C")
  ours.save()
  expect open().groups() == ["North BG1 Small: A", "North Ours Small: C", "South Theirs Small: B"]
  expect ours.groups() == open().groups()
}

test "groups that a failed save took in don't count as edits made here" {
  var theirs = saved_with("A"), ours = open()
  theirs.set_channels("A B")
  theirs.save()
  ours.add("South", "BG1", "B")
  room = replace(edit Fs.free_bytes, 0)
  expect ours.save() fails FileProblem { .. }
  Fs.free_bytes = room

  labels = each("A", "A C")
  theirs.set_channels(labels)
  theirs.save()
  ours.save()
  expect open().groups() == ["North BG1 Small: {labels}", "South BG1 Small: B"]
}

test "somebody else's group that stopped a save can be mended by them" {
  var ours = open(), theirs = saved_with("A D")
  move_d_away()
  expect ours.save() fails Fault { .. }
  theirs.set_channels("A B")
  theirs.save()
  ours.save()
  expect open().groups() == ["North BG1 Small: A B"]
}

test "a save doesn't replace a file that has stopped being a plan" {
  var document = saved_with("A")
  io.save("plan.json", "half edited")
  expect document.save() fails FileProblem { .. }
  expect io.read("plan.json") == "half edited"
}

test "a save writes every node if the file has gone" {
  var document = saved_with("A")
  io.remove("plan.json")
  document.save()
  expect open().groups() == ["North BG1 Small: A"]
}

test "somebody else's group is checked against this plant before it's saved again" {
  var ours = open()
  _ = saved_with("A D")
  move_d_away()
  expect ours.save() fails Fault { .. }
  expect ours.groups() == ["North BG1 Small: A D"]
}

// Returns whether the save was reported as done.
fn add_and_save(node: Text, max_wait: Duration = max_wait_for_turn) -> Bool {
  var document = open() catch _ { return false }
  document.add(node, "BG2", "B")
  document.save(max_wait) catch _ { return false }
  true
}

test "no group that was reported as saved is lost, when two save at once and the disk fails" {
  _ = saved_with("A")
  nodes: List<Text> = ["North", "South"]

  // A save polls for its turn, and the full wait would use up the steps before every fault is
  // tried.
  were_saved = simulate(() => tasks.map(nodes, node => add_and_save(node, max_wait: 50ms)))
  if not Sim.has_faults() { expect were_saved.has(true) }
  Disk.restart(Sim.below(9))

  // Whatever is missing wasn't reported as saved, and can be saved now.
  groups = open().groups()
  for at, node in nodes {
    if not groups.has("{node} BG2 Small: B") { expect not were_saved[at] and add_and_save(node) }
  }

  expect open().groups() == ["North BG1 Small: A", "North BG2 Small: B", "South BG2 Small: B"]
}

test "a save doesn't wait long for an editor that has stalled anywhere in its own" {
  _ = saved_with("A")
  last_operation = 32
  operation = each(1..=last_operation)
  (theirs, ours) = sim.pause_at_file_operation(
    operation,
    1h,
    () => sim.process(() => u8(Int(add_and_save("North")))),
    _ => {
      start = Clock.monotonic()
      (add_and_save("South"), Clock.monotonic() - start)
    },
  )

  if operation == last_operation { expect ours is none }  // So no operation was left out.
  (was_saved, waited) = ours else return
  expect waited < 6s and (was_saved or theirs == 1)
  expect open().groups().has("South BG2 Small: B") == was_saved
  expect open().groups().has("North BG2 Small: B") == (theirs == 1)
}
