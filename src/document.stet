// A plan and the file that it's kept in. Every save and every load reads the plant again, and goes
// by it. This is the only module that writes anything.
import file_changes { Snapshot }
import io
import ./faults { GroupName, groups_to_mend }
import ./file_rules { has_listed_groups, is_file_for, is_safe_text, is_text_for, is_well_formed }
import ./mend { Mend }
import ./merge { Conflict, agree }
import ./plan { Group, Plan, Refusal }
import ./plan_file { GroupEntry, PlanFile }
import ./plant { Plant }
import ./plant_file { BadPlant }

// The whole of the editor's state is copied at each key, so a large plan is shared until it's
// edited.
pub type Document {
  path: Path,
  plant_path: Path,
  pub readonly plan: Frozen<Plan>,
  // Every screen shows how many there are, and finding them takes a look at every group.
  pub readonly to_mend: Frozen<List<GroupName>>,
  // What the file held when it was last read or written. Like `attempt`, it's normalized.
  base: Frozen<PlanFile>,
  // What a save tried to write, if that failed and the file hasn't been read since.
  attempt: Frozen<PlanFile>? = none,
  pub readonly has_unsaved_edits: Bool = false,
}
  claim @to_mend.value == groups_to_mend(@plan)
  claim every method { @path == old @path and @plant_path == old @plant_path }
  claim every method except [change, reload, save, take_in, set_plan] {
    identical(@plan.plant, old @plan.plant)
  }

// The file can't be read or written, or doesn't hold a plan.
pub data FileProblem { reason: Text }

// The first of the groups that failed the check before a save.
pub data Fault { group: GroupName }

fn listed(plan: Plan) -> PlanFile { PlanFile.of_plan(plan).normalized() }

fn Document.new(path: Path, plant_path: Path, take plan: Plan) -> Document {
  Document {
    path,
    plant_path,
    to_mend: Frozen.of(groups_to_mend(plan)),
    base: Frozen.of(listed(plan)),
    plan: Frozen.of(plan),
  }
}

fn Document.set_plan(edit self, take plan: Plan) {
  @to_mend = Frozen.of(groups_to_mend(plan))
  @plan = Frozen.of(plan)
}

spec fn Document.has_plant_that_was_read(self) -> Bool {
  last plant_file.read(path) returned plant
    and path == @plant_path
    and identical(@plan.plant.value, plant)
}

// The plan has just the groups that the file lists, or none if there's no file.
spec fn Document.is_what_was_read(self) -> Bool {
  @has_plant_that_was_read()
    and last file_changes.snapshot(path, _) returned seen
    and path == @path
    and if seen.bytes is some(source) {
      is_text_for(@plan, source)
    } else {
      is_file_for(@plan, PlanFile.new())
    }
}

// A missing file is an empty plan, and isn't created until that's saved.
pub fn Document.open(path: Path, plant_path: Path) -> Document {
  claim if succeeds {
    result.path == path and result.plant_path == plant_path and result.is_what_was_read()
  }

  plant = Frozen.of(plant_file.read(plant_path))
  source = read_file(path).bytes else return Document(path, plant_path, Plan.new(plant))
  Document(path, plant_path, parse(source, plant))
}

// Drops the edits, unless the files can't be loaded.
pub fn Document.reload(edit self) {
  claim if succeeds { @is_what_was_read() } else { identical(self, old self) }

  plant = Frozen.of(plant_file.read(@plant_path))
  source = read_file(@path).bytes else fail FileProblem { reason: "there's no plan file yet" }
  self = Document(@path, @plant_path, parse(source, plant))
}

fn read_file(path: Path) -> Snapshot {
  file_changes.snapshot(path) catch e { fail FileProblem { reason: e.unquoted() } }
}

// Saves take turns. The screen is frozen during the wait, and can't even take Ctrl-C, so it mustn't
// last as long as an editor that has stalled in the middle of its save.
const max_wait_for_turn = 5s

// Fails, and leaves the file alone, unless that still holds what was `seen`.
fn write_file(path: Path, seen: Snapshot, contents: [u8], max_wait: Duration) {
  claim never uses files except [io.update]
  claim before io.update(target, _, _, _) { target == path }
  claim if succeeds { io.update returned _ }

  io.update(path, wait: max_wait, current => {
    claim if succeeds { current == seen.bytes and result == contents }

    if current != seen.bytes { fail io.error(path, :changed) }
    copy contents
  }) catch e {
    fail FileProblem { reason: e.unquoted() }
  }
}

fn parse(source: [u8], plant: Frozen<Plant>) -> Plan {
  claim if succeeds {
    identical(result.plant, plant) and is_text_for(result, source)
  }

  claim if plan_file.decode(source) returns file { succeeds == is_well_formed(file) }

  plan_file.decode(source).to_plan(plant) catch e { fail FileProblem { reason: e.reason } }
}

// An edit that's refused doesn't count as one.
pub fn Document.change<E>(edit self, apply: fn(edit Plan) fails E) {
  claim @has_unsaved_edits == (succeeds or old @has_unsaved_edits)

  var plan = copy @plan.value
  apply(edit plan)
  @set_plan(plan)
  @has_unsaved_edits = true
}

// A mend is an edit like any other, to each node whose groups it changes.
pub fn Document.mend(edit self, mend: Mend) {
  claim if succeeds { @has_unsaved_edits } else { identical(self, old self) }
  claim if succeeds and mend.apply(old @plan) returns mended { identical(@plan.value, mended) }

  @set_plan(mend.apply(@plan))
  @has_unsaved_edits = true
}

// Checks every node's groups, and saves all of them or none. The plant, and nodes that somebody
// else has saved in the meantime, are taken in first, so no id from before this call still counts.
pub fn Document.save(edit self, max_wait: Duration = max_wait_for_turn) {
  // All that's written is a plan from `encode`, whose callers have to prove that every group in it
  // fits its window.
  claim before write_file(_, _, contents, _) {
    last plan_file.encode returned text and contents == text.bytes
  }

  // Read by its own names and labels, what's written keeps every rule of the plant that this save
  // has read.
  claim before write_file(path, _, contents, _) {
    path == old @path
      and last plant_file.read(from) returned plant
      and from == old @plant_path
      and is_safe_text(plant, contents)
  }

  // It only replaces a file that can be loaded.
  claim before write_file(_, replaced, _, _) {
    if replaced.bytes is some(bytes) {
      plan_file.decode(bytes) returns file and is_well_formed(file)
    }
  }

  claim never uses files except [files.read, write_file]

  // A save that's reported as done has written just the groups that are now on the screen.
  claim if succeeds {
    last write_file(_, _, contents, _) returned _
      and is_text_for(@plan, contents)
      and @has_plant_that_was_read()
  }

  // It keeps each node that was edited here as it is, and gives the others what the file had.
  claim if succeeds and listed(old @plan) returns ours {
    last write_file(_, replaced, _, _) returned _
      and if replaced.bytes is some(bytes) {
        if plan_file.decode(bytes).normalized() returns theirs {
          is_merged(@plan, old self, ours, theirs)
        }
      } else {
        is_file_for(@plan, ours)
      }
  }

  // A save that's refused keeps the edits, whatever it has taken in.
  claim if fails { @has_unsaved_edits == old @has_unsaved_edits }
  claim if fails and listed(old @plan) returns ours {
    identical(@plan, old @plan)
      or (last read_file(_) returned seen
        and if seen.bytes is some(bytes) {
          if plan_file.decode(bytes).normalized() returns theirs {
            has_kept_edits(@plan, old self, ours, theirs)
          }
        } else {
          is_file_for(@plan, ours)
        })
  }

  claim if fails Fault(_) { @has_plant_that_was_read() and not @plan.can_be_saved() }
  claim if fails Conflict(_) { identical(@plan, old @plan) }
  claim if fails BadPlant(_) { identical(self, old self) }

  plant = Frozen.of(plant_file.read(@plant_path))
  seen = read_file(@path)
  if seen.bytes is some(source) {
    file = plan_file.decode(source) catch e { fail FileProblem { reason: e.reason } }
    file.check() catch e { fail FileProblem { reason: e.reason } }
    @take_in(file.normalized(), plant)
  } else {
    @set_plan(fit(listed(@plan), plant))
  }

  if @to_mend.first() is some(group) { fail Fault { group } }

  write_file(@path, seen, plan_file.encode(@plan), max_wait) catch problem {
    @attempt = Frozen.of(listed(@plan))
    fail problem
  }

  @base = Frozen.of(listed(@plan))
  @attempt = none
  @has_unsaved_edits = false
}

// Returns a plan with these groups, each of which comes from a plan or from a file that was
// checked.
fn fit(groups: PlanFile, plant: Frozen<Plant>) -> Plan {
  claim identical(result.plant, plant) and is_file_for(result, groups)

  groups.to_plan(plant) catch _ { panic("the groups have been checked") }
}

// A node that was edited here has our groups, and any other has theirs. If the file has what a
// failed save of ours wrote for a node, those aren't theirs.
spec fn is_merged(plan: Plan, before: Document, ours: PlanFile, theirs: PlanFile) -> Bool {
  every node: Text {
    is_our_own = before.attempt is some(attempt) and agree(attempt, theirs, node)
    if agree(ours, before.base, node) and not is_our_own {
      has_listed_groups(plan, theirs, node)
    } else {
      has_listed_groups(plan, ours, node)
    }
  }
}

// The plan is untouched, or else each node has either our groups or, if it wasn't edited here,
// theirs.
spec fn has_kept_edits(plan: Plan, before: Document, ours: PlanFile, theirs: PlanFile) -> Bool {
  identical(plan, before.plan.value) or every node: Text {
    has_listed_groups(plan, ours, node)
      or (agree(ours, before.base, node) and has_listed_groups(plan, theirs, node))
  }
}

fn Document.take_in(edit self, take theirs: PlanFile, plant: Frozen<Plant>) {
  claim if succeeds and listed(old @plan) returns ours {
    is_merged(@plan, old self, ours, theirs) and identical(@plan.plant, plant)
  }

  claim if fails { identical(@plan, old @plan) }

  if @attempt.take() is some(attempt) {
    @base.edit_value(base => merge.settle(edit base, attempt, theirs))
  }

  @set_plan(fit(merge.merge(@base, listed(@plan), theirs), plant))
  @base = Frozen.of(theirs)
}

// Lets the next save replace their version of this one node, unless they change it again.
pub fn Document.overrule(edit self, conflict: Conflict) {
  @base.edit_value(base => base.set_groups(conflict.node, conflict.theirs))
}
