// A plan and the file that it's kept in. This is the only module that writes anything.
import idmap { Id }
import io
import ./plan { Group, Plan, Refusal }
import ./plan_file
import ./plant { Plant }

// The whole of the editor's state is copied at each key, so a large plan is shared until it's
// edited.
pub type Document {
  path: Path,
  pub readonly plan: Frozen<Plan>,
  pub readonly has_unsaved_edits: Bool = false,
}

// The file can't be read or written, or doesn't hold a plan for this plant.
pub data FileProblem { reason: Text }

// A group that failed the check before a save.
pub data Fault { group: Id<Group>, refusal: Refusal }

// A missing file is an empty plan, and isn't created until that's saved.
pub fn Document.open(path: Path, plant: Frozen<Plant>) -> Document {
  plan = read_plan(path, plant) else Plan.new(plant)
  Document { path, plan: Frozen.of(plan) }
}

// Drops the edits, unless the file can't be loaded.
pub fn Document.reload(edit self) {
  claim if fails { identical(self, old self) }

  plan = read_plan(@path, @plan.plant) else fail FileProblem { reason: "there's no plan file yet" }
  self = Document { path: @path, plan: Frozen.of(plan) }
}

fn read_plan(path: Path, plant: Frozen<Plant>) -> Plan? {
  source = io.read(path) catch e {
    if e.reason is :missing { return none }
    fail FileProblem { reason: e.unquoted() }
  }

  plan_file.decode(source).to_plan(plant) catch e { fail FileProblem { reason: e.reason } }
}

// An edit that's refused doesn't count as one.
pub fn Document.change<E>(edit self, apply: fn(edit Plan) fails E) {
  @plan.edit_value(apply)
  @has_unsaved_edits = true
}

// Checks every node's groups, and saves all of them or none.
pub fn Document.save(edit self) {
  if @plan.first_fault() is some((group, refusal)) { fail Fault { group, refusal } }

  io.save(@path, plan_file.encode(@plan)) catch e { fail FileProblem { reason: e.unquoted() } }
  @has_unsaved_edits = false
}
