// A plan and the file that it's kept in. Every save and every load reads the plant again, and goes
// by it. This is the only module that writes anything.
import file_changes { Snapshot }
import io
import unicode
import ./faults { GroupName, groups_to_mend }
import ./file_rules {
  has_listed_groups, have_different_names, is_allowed, is_file_for, is_safe_text, is_same_entry,
  is_text_for, is_valid_file, is_well_formed,
}
import ./mend { Mend }
import ./merge { Conflict, agree }
import ./plan { Group, Plan, Refusal }
import ./plan_file { GroupEntry, PlanFile }
import ./plant { Plant }
import ./plant_file { BadPlant }

// The whole of the editor's state is copied at each key, so a large plan is shared until it's
// edited.
pub type Document {
  path: Path,
  plant_path: Path,
  pub readonly plan: Frozen<Plan>,
  // Every screen shows how many there are, and finding them takes a look at every group.
  pub readonly to_mend: Frozen<List<GroupName>>,
  // What the file held when it was last read or written. Like `attempt`, it's normalized, and it
  // may have groups that the plant no longer allows.
  base: Frozen<PlanFile>,
  // What a save tried to write, if that failed and the file hasn't been read since.
  attempt: Frozen<PlanFile>? = none,
  pub readonly has_unsaved_edits: Bool = false,
}
  claim @to_mend.value == groups_to_mend(@plan)
  claim every method { @path == old @path and @plant_path == old @plant_path }
  claim every method except [change, reload, save, take_in, set_plan] {
    identical(@plan.plant, old @plan.plant)
  }

// The file can't be read or written, or doesn't hold a plan for this plant.
pub data FileProblem { reason: Text }

// The first of the groups that failed the check before a save.
pub data Fault { group: GroupName }

// A group that the plant no longer allows, by a rule other than the window's. A Plan for that plant
// can't hold it, so this goes by names.
pub data Misfit { node: Text, group: Text, reason: Text }

fn listed(plan: Plan) -> PlanFile { PlanFile.of_plan(plan).normalized() }

fn Document.new(path: Path, plant_path: Path, take plan: Plan) -> Document {
  Document {
    path,
    plant_path,
    to_mend: Frozen.of(groups_to_mend(plan)),
    base: Frozen.of(listed(plan)),
    plan: Frozen.of(plan),
  }
}

fn Document.set_plan(edit self, take plan: Plan) {
  @to_mend = Frozen.of(groups_to_mend(plan))
  @plan = Frozen.of(plan)
}

spec fn Document.has_plant_that_was_read(self) -> Bool {
  last plant_file.read(path) returned plant
    and path == @plant_path
    and identical(@plan.plant.value, plant)
}

// The plan has just the groups that the file lists, or none if there's no file.
spec fn Document.is_what_was_read(self) -> Bool {
  @has_plant_that_was_read()
    and last file_changes.snapshot(path, _) returned seen
    and path == @path
    and if seen.bytes is some(source) {
      is_text_for(@plan, source)
    } else {
      is_file_for(@plan, PlanFile.new())
    }
}

// A missing file is an empty plan, and isn't created until that's saved.
pub fn Document.open(path: Path, plant_path: Path) -> Document {
  claim if succeeds {
    result.path == path and result.plant_path == plant_path and result.is_what_was_read()
  }

  plant = Frozen.of(plant_file.read(plant_path))
  source = read_file(path).bytes else return Document(path, plant_path, Plan.new(plant))
  Document(path, plant_path, parse(source, plant))
}

// Drops the edits, unless the files can't be loaded.
pub fn Document.reload(edit self) {
  claim if succeeds { @is_what_was_read() } else { identical(self, old self) }

  plant = Frozen.of(plant_file.read(@plant_path))
  source = read_file(@path).bytes else fail FileProblem { reason: "there's no plan file yet" }
  self = Document(@path, @plant_path, parse(source, plant))
}

fn read_file(path: Path) -> Snapshot {
  file_changes.snapshot(path) catch e { fail FileProblem { reason: e.unquoted() } }
}

// Saves take turns. The screen is frozen during the wait, and can't even take Ctrl-C, so it mustn't
// last as long as an editor that has stalled in the middle of its save.
const max_wait_for_turn = 5s

// Fails, and leaves the file alone, unless that still holds what was `seen`.
fn write_file(path: Path, seen: Snapshot, contents: [u8], max_wait: Duration) {
  claim never uses files except [io.update]
  claim before io.update(target, _, _, _) { target == path }
  claim if succeeds { io.update returned _ }

  io.update(path, wait: max_wait, current => {
    claim if succeeds { current == seen.bytes and result == contents }

    if current != seen.bytes { fail io.error(path, :changed) }
    copy contents
  }) catch e {
    fail FileProblem { reason: e.unquoted() }
  }
}

fn parse(source: [u8], plant: Frozen<Plant>) -> Plan {
  claim if succeeds {
    identical(result.plant, plant) and is_text_for(result, source)
  }

  claim if plan_file.decode(source) returns file { succeeds == is_well_formed(file) }

  plan_file.decode(source).to_plan(plant) catch e { fail FileProblem { reason: e.reason } }
}

// An edit that's refused doesn't count as one.
pub fn Document.change<E>(edit self, apply: fn(edit Plan) fails E) {
  claim @has_unsaved_edits == (succeeds or old @has_unsaved_edits)

  var plan = copy @plan.value
  apply(edit plan)
  @set_plan(plan)
  @has_unsaved_edits = true
}

pub fn Document.mend(edit self, mend: Mend) {
  claim if succeeds { @has_unsaved_edits } else { identical(self, old self) }

  @set_plan(mend.apply(@plan))
  @has_unsaved_edits = true
}

// Checks every node's groups, and saves all of them or none. The plant, and nodes that somebody
// else has saved in the meantime, are taken in first, so no id from before this call still counts.
pub fn Document.save(edit self, max_wait: Duration = max_wait_for_turn) {
  // All that's written is a plan from `encode`, whose callers have to prove that every group in it
  // fits its window.
  claim before write_file(_, _, contents, _) {
    last plan_file.encode returned text and contents == text.bytes
  }

  // Read by its own names and labels, what's written keeps every rule of the plant that this save
  // has read.
  claim before write_file(path, _, contents, _) {
    path == old @path
      and last plant_file.read(from) returned plant
      and from == old @plant_path
      and is_safe_text(plant, contents)
  }

  // The file that it replaces is a plan for that plant, but for groups that wait to be mended.
  claim before write_file(_, replaced, _, _) {
    if replaced.bytes is some(bytes) {
      last plant_file.read(_) returned plant
        and plan_file.decode(bytes) returns file
        and (old self).may_replace(file, plant)
    }
  }

  claim never uses files except [files.read, write_file]

  // A save that's reported as done has written just the groups that are now on the screen.
  claim if succeeds {
    last write_file(_, _, contents, _) returned _
      and is_text_for(@plan, contents)
      and @has_plant_that_was_read()
  }

  // It keeps each node that was edited here as it is, and gives the others what the file had.
  claim if succeeds and listed(old @plan) returns ours {
    last write_file(_, replaced, _, _) returned _
      and if replaced.bytes is some(bytes) {
        if plan_file.decode(bytes).normalized() returns theirs {
          is_merged(@plan, old self, ours, theirs)
        }
      } else {
        is_file_for(@plan, ours)
      }
  }

  // A save that's refused keeps the edits, whatever it has taken in.
  claim if fails { @has_unsaved_edits == old @has_unsaved_edits }
  claim if fails and listed(old @plan) returns ours {
    identical(@plan, old @plan)
      or (last read_file(_) returned seen
        and if seen.bytes is some(bytes) {
          if plan_file.decode(bytes).normalized() returns theirs {
            has_kept_edits(@plan, old self, ours, theirs)
          }
        } else {
          is_file_for(@plan, ours)
        })
  }

  claim if fails Misfit(_) { identical(@plan.plant, old @plan.plant) }
  claim if fails BadPlant(_) { identical(self, old self) }

  plant = Frozen.of(plant_file.read(@plant_path))
  seen = read_file(@path)
  if seen.bytes is some(source) {
    file = plan_file.decode(source) catch e { fail FileProblem { reason: e.reason } }
    @check_replaceable(file, plant)
    @take_in(file.normalized(), plant)
  } else {
    @set_plan(fit(listed(@plan), plant))
  }

  if @to_mend.first() is some(group) { fail Fault { group } }

  write_file(@path, seen, plan_file.encode(@plan), max_wait) catch problem {
    @attempt = Frozen.of(listed(@plan))
    fail problem
  }

  @base = Frozen.of(listed(@plan))
  @attempt = none
  @has_unsaved_edits = false
}

// Each node is in `plant` or has groups, which have different names. Each of those is allowed by
// `plant` or by the editor's own, or has been taken from the file before.
spec fn Document.may_replace(self, file: PlanFile, plant: Plant) -> Bool {
  every node, entries in file.nodes {
    (plant.find_node(node) is not none or not entries.is_empty())
      and have_different_names(entries)
      and every entry in entries {
        is_allowed(plant, node, entry)
          or is_allowed(@plan.plant, node, entry)
          or (@base.nodes.get(node) is some(known)
            and any twin in known { is_same_entry(entry, twin) })
      }
  }
}

// Fails unless the file can be loaded with `plant`, leaving aside groups that wait to be mended.
fn Document.check_replaceable(self, file: PlanFile, plant: Frozen<Plant>) {
  claim if succeeds { @may_replace(file, plant) }
  claim if is_valid_file(plant, file) { succeeds }

  for node, entries in file.nodes {
    if entries.is_empty() and plant.find_node(node) is none {
      fail FileProblem { reason: "the plant has no node {node}" }
    }

    keys = entries.map(entry => unicode.name_key(unicode.trim(entry.name)))
    for at, entry in entries {
      flaw = if keys[..at].has(keys[at]) {
        Refusal.name_taken.reason()
      } else {
        @damage(node, entry, plant)
      }

      if flaw is some(reason) {
        fail FileProblem { reason: "node {node}, group {entry.name}: {reason}" }
      }
    }
  }
}

// A group that was sound until the plant changed isn't damage, and only waits to be mended. This
// editor knows it for one if it has taken it from the file before, or if its own plant allows it.
fn Document.damage(self, node: Text, entry: GroupEntry, plant: Frozen<Plant>) -> Text? {
  if @base.nodes.get(node) is some(entries) and entries.has(entry.normalized()) { return none }
  if entry.flaw(@plan.plant, node) is none { none } else { entry.flaw(plant, node) }
}

// Returns a plan with these groups. Each node has some, and they have different names.
fn fit(groups: PlanFile, plant: Frozen<Plant>) -> Plan {
  claim if succeeds {
    identical(result.plant, plant) and is_file_for(result, groups)
  }

  for node, entries in groups.nodes {
    for entry in entries {
      if entry.flaw(plant, node) is some(reason) { fail Misfit { node, group: entry.name, reason } }
    }
  }

  groups.to_plan(plant) catch _ { panic("only a group can be at fault") }
}

// A node that was edited here has our groups, and any other has theirs. If the file has what a
// failed save of ours wrote for a node, those aren't theirs.
spec fn is_merged(plan: Plan, before: Document, ours: PlanFile, theirs: PlanFile) -> Bool {
  every node: Text {
    is_our_own = before.attempt is some(attempt) and agree(attempt, theirs, node)
    if agree(ours, before.base, node) and not is_our_own {
      has_listed_groups(plan, theirs, node)
    } else {
      has_listed_groups(plan, ours, node)
    }
  }
}

// The plan is untouched, or else each node has either our groups or, if it wasn't edited here,
// theirs.
spec fn has_kept_edits(plan: Plan, before: Document, ours: PlanFile, theirs: PlanFile) -> Bool {
  identical(plan, before.plan.value) or every node: Text {
    has_listed_groups(plan, ours, node)
      or (agree(ours, before.base, node) and has_listed_groups(plan, theirs, node))
  }
}

fn Document.take_in(edit self, take theirs: PlanFile, plant: Frozen<Plant>) {
  claim if succeeds and listed(old @plan) returns ours {
    is_merged(@plan, old self, ours, theirs) and identical(@plan.plant, plant)
  }

  claim if fails and listed(old @plan) returns ours {
    has_kept_edits(@plan, old self, ours, theirs) and identical(@plan.plant, old @plan.plant)
  }

  if @attempt.take() is some(attempt) {
    @base.edit_value(base => merge.settle(edit base, attempt, theirs))
  }

  merged = merge.merge(@base, listed(@plan), theirs)
  @set_plan(fit(merged, plant) catch misfit {
    @take_in_to_mend(misfit.node, theirs)
    fail misfit
  })

  @base = Frozen.of(theirs)
}

// The group that stopped a save may be somebody else's, and has to be on the screen to be mended.
// So this takes in that one node, unless it was edited here or the old plant doesn't allow it.
fn Document.take_in_to_mend(edit self, node: Text, theirs: PlanFile) {
  var groups = listed(@plan)
  if groups.nodes.get(node) != @base.nodes.get(node) { return }

  if theirs.groups_at(node).any(entry => entry.flaw(@plan.plant, node) is not none) { return }

  groups.set_groups(node, theirs.nodes.get(node))
  @set_plan(groups.to_plan(@plan.plant) catch _ { return })
  @base.edit_value(base => base.set_groups(node, theirs.nodes.get(node)))
}

// Lets the next save replace their version of this one node, unless they change it again.
pub fn Document.overrule(edit self, conflict: Conflict) {
  @base.edit_value(base => base.set_groups(conflict.node, conflict.theirs))
}
