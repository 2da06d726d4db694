// Types into the built program, PROGRAM, on a terminal of its own, and checks what it draws and
// saves. Whole screens are tested in src/, with no terminal.
import exec
import io
import json
import net
import settings
import tasks
import extra/tui

const sample_plant: [u8] = embed "../examples/plant.json"

const end = "\x1b[F"
const escape = "\x1b"
const backspace = "\x7f"
const ctrl_g = "\x07"
const ctrl_q = "\x11"
const ctrl_s = "\x13"
const ctrl_t = "\x14"

// Plays the program's output on `screen`, which is a terminal emulator, until that shows `text`.
fn wait_for(terminal: net.Conn, edit screen: tui.Pane, text: Str) {
  while not screen.frame(0).text().contains(text) {
    output = tasks.limit_waits(60s, () => terminal.next()) catch _ { none }
    _ = screen.push(output else panic("it didn't show {text}, but {screen.frame(0).text()}"))
  }
}

// Starts the editor on plant.json and plan.json.
fn start_editor() -> exec.Child {
  program = settings.program("PROGRAM") else panic("PROGRAM isn't set")
  options = exec.Start {
    input: :terminal,
    output: :terminal,
    error: :terminal,
    rows: 24,
    columns: 80,
    input_permit: exec.any_input(),
  }

  :started(child) =
    exec.start("{program} plant.json plan.json", options) else panic("it didn't start")
  child
}

// Runs the editor. Each step has some keys, and what they should show.
// `later_plant` replaces the plant file once the editor has started.
fn edit_plan(steps: [(Str, Str)], later_plant: Str? = none) {
  child = start_editor()
  terminal = Exec.stream(child, :input) else panic("it has no terminal")
  var screen = tui.Pane.new(80, 24, 0)
  wait_for(terminal, edit screen, "Pick a node")
  if later_plant is some(source) { io.save("plant.json", source) }
  for (keys, expected) in steps {
    terminal.add(keys.bytes)
    wait_for(terminal, edit screen, expected)
  }

  terminal.add(ctrl_q.bytes)

  // Read to the end, since it can't end while the terminal's buffer is full.
  while tasks.limit_waits(60s, () => terminal.next()) is not none {}
  if not exec.wait_for_end(child) is :exited(0) { panic("it didn't end cleanly") }
}

// Each scenario begins with this, so that none depends on another.
fn set_files(plant: [u8], plan: Str?) {
  io.save("plant.json", plant)
  if plan is some(source) { io.save("plan.json", source) } else { io.remove("plan.json") }
}

// Lays out a plan as a save does.
fn as_saved(plan: Str) -> Text { json.pretty(plan) + "\n" }

fn check_saved(expected: Str) {
  if io.read_text("plan.json") != as_saved(expected) { panic("it saved something else") }
}

// What the example in README.md saves.
const sample_plan = `{"nodes":{"N101 Maple Street":[{"name":"BG1","modem":"Standard 8x4","channels":["DS02","DS03","DS04"]}]}}`

fn readme_example() {
  set_files(sample_plant, none)
  edit_plan([
    ("maple\r", "› N101 Maple Street"),
    ("nstd\r", "0 of 96 MHz"),
    ("\r561\r\r\r", "18 of 96 MHz"),
    ("ofdm\r", "Can't add OFDM-A"),
    (ctrl_s, "Checked and saved."),
  ])
  check_saved(sample_plan)
  edit_plan([("maple\r", "18 of 96 MHz")])
}

fn unreadable_keys() {
  set_files(sample_plant, sample_plan)
  edit_plan([
    ("maple\r", "18 of 96 MHz"),
    ("{escape}Old Town\rnlegacy\r{ctrl_s}", "couldn't be read"),
    ("{ctrl_g}\rds01\r{ctrl_s}", "24 of 96 MHz"),
  ])
}

const node_count = 2_000

// The plant has one modem model, and every node carries the same channels.
fn plant_of(modem: Str, lineup: Str) -> Text {
  nodes = List.filled_by(node_count, n => "\{\"name\":\"Node {n + 1}\",\"channels\":[{lineup}]}")
  "\{\"modems\":[{modem}],\"nodes\":[{nodes.join(",")}]}"
}

// Every node has four groups of 32 channels, except that the last node's last group has this many.
fn large_plan(last_size: Size) -> Text {
  nodes = List.filled_by(node_count, node => {
    groups = List.filled_by(4, group => {
      size = if node == node_count - 1 and group == 3 { last_size } else { 32 }
      labels = List.filled_by(size, n => "DS{group * 32 + n + 1}")
      "\{\"name\":\"BG{group + 1}\",\"modem\":\"M32\",\"channels\":{json.encode(labels)}}"
    })

    "\"Node {node + 1}\":[{groups.join(",")}]"
  })

  "\{\"nodes\":\{{nodes.join(",")}}}"
}

// Every node carries all 158 channels from 54 to 1002 MHz.
fn large_plant() -> Text {
  lineup = List
    .filled_by(158, n => {
      "\{\"label\":\"DS{n + 1}\",\"center_khz\":{57_000 + 6_000 * n},\"width_khz\":6000}"
    })
    .join(",")
  plant_of(`{"name":"M32","window_khz":192000,"max_channels":32}`, lineup)
}

fn large_edit() {
  set_files(large_plant(), large_plan(31))
  edit_plan([
    ("{node_count}\r", "› Node {node_count}"),
    ("{end}\rds129\r", "a span of 198 MHz is over the 192 MHz window"),
    ("{backspace}8\r", "Added DS128 to BG4."),
    (ctrl_s, "Checked and saved."),
  ])
  check_saved(large_plan(32))
}

// Every node's DS128 moves out of its group's window while the editor is open.
fn too_wide_everywhere() {
  plant = large_plant()
  set_files(plant, as_saved(large_plan(32)))
  edit_plan(
    [(ctrl_s, "Mend Node 1, BG4 first: a span of 193 MHz")],
    later_plant: plant.replace("819000", "820000"),
  )
  check_saved(large_plan(32))
}

// The modem model goes, which strands every group.
fn stranded_everywhere() {
  set_files(large_plant().replace("M32", "N32"), large_plan(32))
  edit_plan([
    (ctrl_t, "8,000 to mend"),
    ("M", "8,000 groups of M32"),
    ("\r", "Nothing to mend."),
    (ctrl_s, "Checked and saved."),
  ])
  check_saved(large_plan(32).replace("M32", "N32"))
}

// The first node's BG1 is copied to the last, which has BG1 to BG4 already.
fn large_copy() {
  plan = large_plan(32)
  set_files(large_plant(), plan)
  edit_plan([
    ("\rc", "Pick a node for a copy of BG1."),
    ("{node_count}\r", "Copied BG1 to Node {node_count} as BG5."),
    (ctrl_s, "Checked and saved."),
  ])
  labels = json.encode(List.filled_by(32, n => "DS{n + 1}"))
  copied = "\{\"name\":\"BG5\",\"modem\":\"M32\",\"channels\":{labels}}"
  check_saved("{plan.trim_suffix("]}}")},{copied}]}}")
}

// Every node has one group, with these labels.
fn plan_of(labels: Str) -> Text {
  group = "\{\"name\":\"BG1\",\"modem\":\"M8\",\"channels\":[{labels}]}"
  nodes = List.filled_by(node_count, node => "\"Node {node + 1}\":[{group}]")
  "\{\"nodes\":\{{nodes.join(",")}}}"
}

// DS02 has been retired on every node.
fn plant_without_ds02() -> Text {
  lineup = `{"label":"DS01","center_khz":555000,"width_khz":6000}`
  plant_of(`{"name":"M8","window_khz":96000,"max_channels":8}`, lineup)
}

fn retired_everywhere() {
  set_files(plant_without_ds02(), plan_of(`"DS01","DS02"`))
  edit_plan([
    ("", "2,000 to mend"),
    ("{ctrl_t}a", "2,000 channels in 2,000 groups"),
    ("y{ctrl_s}", "Checked and saved."),
  ])
  check_saved(plan_of(`"DS01"`))
}

// One group has DS02 twice, so the editor doesn't start.
fn repeated_label() {
  plan = plan_of(`"DS01","DS02"`)
  set_files(plant_without_ds02(), plan.replace(`]}],"Node 1501"`, `,"DS02"]}],"Node 1501"`))
  child = start_editor()
  terminal = Exec.stream(child, :input) else panic("it has no terminal")
  var screen = tui.Pane.new(80, 24, 0)
  wait_for(terminal, edit screen, "can't load the plan: node Node 1500, group BG1: can't add DS02")
  if not exec.wait_for_end(child) is :exited(1) { panic("it didn't exit with 1") }
}

fn main() {
  readme_example()
  unreadable_keys()
  large_edit()
  too_wide_everywhere()
  stranded_everywhere()
  large_copy()
  retired_everywhere()
  repeated_label()
}
