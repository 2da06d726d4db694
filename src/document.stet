// A plan and the file that it's kept in. This is the only module that writes anything.
import file_changes { Snapshot }
import idmap { Id }
import io
import ./file_rules { has_listed_groups, is_file_for, is_safe_text, is_text_for, is_valid_file }
import ./merge { Conflict, agree }
import ./plan { Group, Plan, Refusal }
import ./plan_file { PlanFile }
import ./plant { Plant }
import ./plant_file

// The whole of the editor's state is copied at each key, so a large plan is shared until it's
// edited.
pub type Document {
  path: Path,
  pub readonly plan: Frozen<Plan>,
  // What the file held when it was last read or written.
  base: Frozen<PlanFile>,
  // What a save tried to write, if that failed and the file hasn't been read since.
  attempt: Frozen<PlanFile>? = none,
  pub readonly has_unsaved_edits: Bool = false,
}
  claim every method except [change] {
    @path == old @path and identical(@plan.plant, old @plan.plant)
  }

// The file can't be read or written, or doesn't hold a plan for this plant.
pub data FileProblem { reason: Text }

// A group that failed the check before a save.
pub data Fault { group: Id<Group>, refusal: Refusal }

fn Document.new(path: Path, take plan: Plan) -> Document {
  Document { path, base: Frozen.of(PlanFile.of_plan(plan)), plan: Frozen.of(plan) }
}

// The plan has just the groups that the file lists, or none if there's no file.
spec fn Document.is_what_was_read(self) -> Bool {
  last file_changes.snapshot(path, _) returned seen
    and path == @path
    and if seen.bytes is some(source) {
      is_text_for(@plan, source)
    } else {
      every id: Id<Group> { not @plan.has(id) }
    }
}

// A missing file is an empty plan, and isn't created until that's saved.
pub fn Document.open(path: Path, plant: Frozen<Plant>) -> Document {
  claim if succeeds {
    identical(result.plan.plant, plant) and result.path == path and result.is_what_was_read()
  }

  source = read_file(path).bytes else return Document(path, Plan.new(plant))
  Document(path, parse(source, plant))
}

// Drops the edits, unless the file can't be loaded.
pub fn Document.reload(edit self) {
  claim if succeeds { @is_what_was_read() } else { identical(self, old self) }

  source = read_file(@path).bytes else fail FileProblem { reason: "there's no plan file yet" }
  self = Document(@path, parse(source, @plan.plant))
}

fn read_file(path: Path) -> Snapshot {
  file_changes.snapshot(path) catch e { fail FileProblem { reason: e.unquoted() } }
}

// Saves take turns. The screen is frozen during the wait, and can't even take Ctrl-C, so it mustn't
// last as long as an editor that has stalled in the middle of its save.
const max_wait_for_turn = 5s

// Fails, and leaves the file alone, unless that still holds what was `seen`.
fn write_file(path: Path, seen: Snapshot, contents: [u8], max_wait: Duration) {
  claim never uses files except [io.update]
  claim before io.update(target, _, _, _) { target == path }
  claim if succeeds { io.update returned _ }

  io.update(path, wait: max_wait, current => {
    claim if succeeds { current == seen.bytes and result == contents }

    if current != seen.bytes { fail io.error(path, :changed) }
    copy contents
  }) catch e {
    fail FileProblem { reason: e.unquoted() }
  }
}

fn parse(source: [u8], plant: Frozen<Plant>) -> Plan {
  claim if succeeds {
    identical(result.plant, plant) and is_text_for(result, source)
  }

  claim if plan_file.decode(source) returns file { succeeds == is_valid_file(plant, file) }

  plan_file.decode(source).to_plan(plant) catch e { fail FileProblem { reason: e.reason } }
}

// An edit that's refused doesn't count as one.
pub fn Document.change<E>(edit self, apply: fn(edit Plan) fails E) {
  claim @has_unsaved_edits == (succeeds or old @has_unsaved_edits)

  @plan.edit_value(apply)
  @has_unsaved_edits = true
}

// Checks every node's groups, and saves all of them or none. Nodes that somebody else has saved in
// the meantime are taken in first, so ids of groups from before this call no longer count.
pub fn Document.save(edit self, max_wait: Duration = max_wait_for_turn) {
  // All that's written is a plan from `encode`, whose callers have to prove that every group in it
  // fits its window.
  claim before write_file(_, _, contents, _) {
    last plan_file.encode returned text and contents == text.bytes
  }

  // Read by its own names and labels, what's written keeps every rule.
  claim before write_file(path, _, contents, _) {
    path == old @path and is_safe_text(old @plan.plant, contents)
  }

  // Those are the rules of a plant that this save has read.
  claim before write_file(_, _, contents, _) {
    last plant_file.decode returned plant and is_safe_text(plant, contents)
  }

  claim never uses files except [files.read, write_file]

  // A save that's reported as done has written just the groups that are now on the screen.
  claim if succeeds {
    last write_file(_, _, contents, _) returned _ and is_text_for(@plan, contents)
  }

  // It keeps each node that was edited here as it is, and gives the others what the file had.
  claim if succeeds and PlanFile.of_plan(old @plan) returns ours {
    last write_file(_, replaced, _, _) returned _
      and if replaced.bytes is some(bytes) {
        if PlanFile.of_plan(parse(bytes, old @plan.plant)) returns theirs {
          is_merged(@plan, old self, ours, theirs)
        }
      } else {
        is_file_for(@plan, ours)
      }
  }

  claim if fails { @has_unsaved_edits == old @has_unsaved_edits }

  seen = read_file(@path)
  if seen.bytes is some(source) { @take_in(PlanFile.of_plan(parse(source, @plan.plant))) }
  if @plan.first_fault() is some((group, refusal)) { fail Fault { group, refusal } }

  write_file(@path, seen, plan_file.encode(@plan), max_wait) catch problem {
    @attempt = Frozen.of(PlanFile.of_plan(@plan))
    fail problem
  }

  @base = Frozen.of(PlanFile.of_plan(@plan))
  @attempt = none
  @has_unsaved_edits = false
}

// A node that was edited here has our groups, and any other has theirs. If the file has what a
// failed save of ours wrote for a node, those aren't theirs.
spec fn is_merged(plan: Plan, before: Document, ours: PlanFile, theirs: PlanFile) -> Bool {
  every node: Text {
    is_our_own = before.attempt is some(attempt) and agree(attempt, theirs, node)
    if agree(ours, before.base, node) and not is_our_own {
      has_listed_groups(plan, theirs, node)
    } else {
      has_listed_groups(plan, ours, node)
    }
  }
}

fn Document.take_in(edit self, take theirs: PlanFile) {
  claim if succeeds and PlanFile.of_plan(old @plan) returns ours {
    is_merged(@plan, old self, ours, theirs)
  }

  if @attempt.take() is some(attempt) {
    @base.edit_value(base => merge.settle(edit base, attempt, theirs))
  }

  if theirs == @base.value { return }

  merged = merge.merge(@base, PlanFile.of_plan(@plan), theirs)
  @plan = Frozen.of(merged.to_plan(@plan.plant) catch _ { panic("each node is from a sound plan") })
  @base = Frozen.of(theirs)
}

// Lets the next save replace their version of this one node, unless they change it again.
pub fn Document.overrule(edit self, conflict: Conflict) {
  @base.edit_value(base => base.set_groups(conflict.node, conflict.theirs))
}
