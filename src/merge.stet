// Several technicians may have one plan file open. A save only replaces the nodes that were edited
// here, so it can't undo what somebody else has saved for another node.
import ./plan_file { GroupEntry, PlanFile }

// Both sides have changed this node, in different ways. `theirs` is what the file has for it now.
pub data Conflict { node: Text, theirs: List<GroupEntry>? }

pub spec fn agree(a: PlanFile, b: PlanFile, node: Text) -> Bool {
  a.nodes.get(node) == b.nodes.get(node)
}

// A save that failed may have reached the file all the same. Where the file has what that `attempt`
// wrote for a node, it's our own work, so it becomes the base and isn't taken for somebody else's.
pub fn settle(edit base: PlanFile, attempt: PlanFile, theirs: PlanFile) {
  claim every node: Text {
    if agree(attempt, theirs, node) {
      agree(base, theirs, node)
    } else {
      agree(base, old base, node)
    }
  }

  for node in Set.of(base.nodes.keys() + attempt.nodes.keys()) {
    written: read List<GroupEntry>? = attempt.nodes.get(node)
    if written == theirs.nodes.get(node) { base.set_groups(node, written) }
  }
}

// `base` is what the file held when we last read or wrote it, and `theirs` is what it holds now.
pub fn merge(base: PlanFile, ours: PlanFile, theirs: PlanFile) -> PlanFile {
  // A node is as they left it unless we've edited it, and then it's as we left it.
  claim if succeeds {
    every node: Text {
      if agree(ours, base, node) { agree(result, theirs, node) } else { agree(result, ours, node) }
    }
  }

  // Nothing that they changed is lost.
  claim if succeeds {
    every node: Text { agree(theirs, base, node) or agree(result, theirs, node) }
  }

  // It only stops for a node that both sides have changed, in different ways.
  claim if fails {
    any node: Text {
      not agree(ours, base, node)
        and not agree(theirs, base, node)
        and not agree(ours, theirs, node)
    }
  }

  var merged = theirs
  for node in Set.of(base.nodes.keys() + ours.nodes.keys()) {
    before = base.nodes.get(node)
    mine = ours.nodes.get(node)
    current: read List<GroupEntry>? = theirs.nodes.get(node)
    if mine == before { continue }
    if current != before and current != mine { fail Conflict { node, theirs: current } }
    merged.set_groups(node, mine)
  }

  merged
}
