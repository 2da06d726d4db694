// Saving and loading, and what the technician is told about them.
part of app

// Returns whether it was saved.
pub fn App.save(edit self) -> Bool {
  claim result == (Document.save returned _)

  @dialog = none
  place = @place()
  is_saved = @save_and_report()

  // Even a save that fails may have taken in a new plant, or somebody else's groups.
  @report_losses(@return_to(place))

  is_saved
}

fn App.save_and_report(edit self) -> Bool {
  claim result == (Document.save returned _)

  @document.save() catch e {
    match e {
      BadPlant(problem) => @refuse("Not saved: the plant file is at fault: {problem.reason}.")
      FileProblem(problem) => @refuse("Not saved: {problem.reason}.")
      Conflict(conflict) => @unasked_box = :conflict(conflict)
      Fault(fault) => {
        reasons = faults.reasons(@plan(), fault.group)
        count = @document.to_mend.size.with_noun("group", "groups")
        @refuse("Not saved. Mend {fault.group.in_full()} first: {reasons}. {count} to mend in all.")
      }
    }

    return false
  }

  @tell("Checked and saved.")
  true
}

pub fn App.overrule(edit self, conflict: Conflict) {
  @close_unasked_box()
  @document.overrule(conflict)
  _ = @save()
}

pub fn App.ask_to_load(edit self) {
  if @document.has_unsaved_edits { @dialog = :load } else { @load() }
}

pub fn App.load(edit self) {
  @dialog = none
  place = @place()
  @document.reload() catch e {
    return match e {
      BadPlant(problem) => @refuse("Not loaded: the plant file is at fault: {problem.reason}.")
      FileProblem(problem) => @refuse("Not loaded: {problem.reason}.")
    }
  }

  @report_losses(@return_to(place).filter(loss => loss is :node_gone(_)))
  @tell("Loaded.")
  @warn_of_fault()
}

fn App.warn_of_fault(edit self) {
  name = @document.to_mend.first() else return
  @refuse("{name.in_full()}: {faults.reasons(@plan(), name)}.")
}

fn App.report_losses(edit self, take losses: List<SelectionLoss>) {
  if not losses.is_empty() { @unasked_box = :selection_lost(losses) }
}
