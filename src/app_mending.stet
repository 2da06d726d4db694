// What the technician can do in the list of groups to mend.
part of app

// `focus` is the name of the control that gets the keys back afterward.
pub fn App.open_list(edit self, take focus: Text) {
  if not @is_list_open {
    (@is_list_open, @mend_row, @earlier_focus) = (true, 0, focus)
  }

  @close_labels()
}

pub fn App.close_list(edit self) { @is_list_open = false }

// Returns the group on the selected row, if the list is open and has any.
pub fn App.listed_group(self) -> GroupName? {
  if @is_list_open { @document.to_mend.get(@mend_row) } else { none }
}

pub fn App.is_stranded(self, name: GroupName) -> Bool {
  @plan().stranded.groups_at(name.node).any(entry => name.is_for(name.node, entry))
}

// Every mend of one group finds it here.
pub fn App.mended_group(self) -> GroupName { @listed_group() else panic("a row is selected") }

// Lists a stranded group's labels, or opens the node of one that's only too wide.
pub fn App.open_listed_group(edit self) {
  name = @mended_group()
  if name.find(@plan()) is some(id) {
    @close_list()
    @open_node(@plan().node_of(id))
    @select_group(id)
  } else {
    (@opened_group, @label_row) = (name, 0)
  }
}

pub fn App.close_labels(edit self) { @opened_group = none }

// Returns the labels of the group that has been opened from the list.
pub fn App.labels(self) -> List<Text> { @opened_group?.entry(@plan())?.channels else [] }

// A group that rejoins its node moves the rows of the list, and those of the node behind it.
fn App.try_mend(edit self, change: Mend) {
  require @is_list_open

  @dialog = none
  place = @place()
  @document.mend(change)
  _ = @return_to(place)
}

fn App.mend(edit self, change: Mend) {
  @try_mend(change) catch _ { panic("only a move can be refused") }
}

// A refusal needn't stop the keys, since the y that was typed ahead does nothing in the list.
pub fn App.ask_to_delete_stranded(edit self) {
  name = @mended_group()
  if @is_stranded(name) {
    @dialog = :delete_stranded
  } else {
    @refuse("{name.group} is only too wide. Enter opens its node.")
  }
}

pub fn App.delete_stranded(edit self) {
  name = @mended_group()
  @mend(:delete(name))
  @tell("Deleted {name.in_full()}.")
}

pub fn App.remove_label(edit self, label: Text) {
  name = @opened_group else panic("its labels are listed")
  if not @is_stranded(name) {
    return @refuse("Not removed: {name.group} has rejoined {name.node}, and is edited there.")
  }

  @mend(:remove_label(name, label))
  @tell("Removed {label} from {name.group}.")
}

pub fn App.mended_model(self) -> Text {
  @mended_group().entry(@plan())?.modem else panic("a listed group is in the plan")
}

// A refusal stops the keys, since the list would take the letters of a model's name for commands.
pub fn App.ask_to_remodel(edit self, is_for_all: Bool) {
  name = @mended_group()
  if @is_stranded(name) {
    @dialog = :remodel(Picker {}, is_for_all)
  } else {
    @stop("{name.group} is only too wide. In the list, Enter opens its node.")
  }
}

// Any model will do, since a group that it's too small for stays in the list.
pub fn App.remodel(edit self, modem: Id<Modem>, is_for_all: Bool) {
  (name, earlier) = (@mended_group(), @mended_model())
  model: Text = @plan().plant.modem(modem).name
  if is_for_all {
    count = mend.count_of_model(@plan(), earlier)
    @mend(:replace_model(earlier, model))
    @tell("Changed {count.with_noun("group", "groups")} to {model}.")
  } else {
    @mend(:set_model(name, model))
    @tell("Changed {name.group} to {model}.")
  }
}

pub fn App.ask_to_move(edit self) {
  name = @mended_group()
  if @plan().plant.find_node(name.node) is none {
    @dialog = :move_groups(Picker {})
  } else {
    @stop("Not moved: {name.node} is still in the plant.")
  }
}

// Moves all the groups of the selected group's node, which has gone.
pub fn App.move_groups(edit self, node: Id<Node>) {
  name = @mended_group()
  target: Text = @plan().plant.node(node).name
  @try_mend(:move_groups(name.node, target)) catch taken {
    return @stop("Not moved: {target} already has {taken.names.join(", ")}.")
  }

  _ = @select_row(GroupName { ..name, node: target })
  @tell("Moved the groups of {name.node} to {target}.")
}

pub fn App.ask_to_remove_gone(edit self) {
  count = mend.count_gone_channels(@plan())
  if count.channels > 0 {
    @dialog = :remove_gone(count)
  } else {
    @refuse("There are no gone channels to remove.")
  }
}

pub fn App.remove_gone_channels(edit self, count: GoneCount) {
  @mend(:remove_gone_channels)
  @tell("Removed {count.in_words()}.")
}
