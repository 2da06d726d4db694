// Finding the technician's place again after a save, a load or a mend, which change rows and ids.
part of app

// What's selected, in terms that outlast a save or a load, as rows and ids don't.
type Selection { group: Text, member: Text? }

// Where the technician is, in the same terms.
type Place {
  node: Text?,
  choice: Text?,  // what's selected in the ranked list
  selection: Selection?,
  row: GroupName?,          // in the list to mend
  label: Text?,             // among the labels of the group that was opened from that list
  placed: List<GroupName>,  // each group that's selected anywhere, unless it's stranded
}

// A way in which a save or a load has taken away what was selected. With the list to mend open,
// there may be one for that list and one for the node behind it.
pub type SelectionLoss =
  | node_gone(name: Text)
  | group_changed(group: Text)
  | stranded(GroupName)
  | row_gone(GroupName)
  | label_gone(GroupName)

fn App.place(self) -> Place {
  picker = if @node is none { @node_picker } else { @channel_picker }
  selected = [
    @selected_group().map(id => GroupName.of(@plan(), id)),
    @listed_group(),
    @opened_group,
  ]
  Place {
    node: @node.map(id => @plan().plant.node(id).name),
    choice: picker.selected_name(@choices()),
    selection: @selection(),
    row: @listed_group(),
    label: @labels().get(@label_row),
    placed: selected.filter_map(name => name).filter(name => not @is_stranded(name)),
  }
}

fn App.member_labels(self) -> List<Text> { @members().map(id => @plan().plant.channel(id).label) }

fn App.selection(self) -> Selection? {
  Selection {
    group: @plan().group(try @selected_group()).name,
    member: @member_labels().get(@member_row),
  }
}

// Finds the place again in whatever a save or a load has taken in, and returns what has gone.
fn App.return_to(edit self, place: Place) -> List<SelectionLoss> {
  var losses = List<SelectionLoss>()
  if @return_to_node(place) is some(loss) { losses.push(loss) }
  for name in place.placed {
    if @is_stranded(name) { losses.push_unique(:stranded(name)) }
  }

  if place.row is some(name) and not @select_row(name) { losses.push(:row_gone(name)) }
  if place.label is some(label) and not @select_label(label) and @opened_group is some(name) {
    losses.push(:label_gone(name))
  }

  losses
}

fn App.return_to_node(edit self, place: Place) -> SelectionLoss? {
  if place.node is some(name) {
    @node = @plan().plant.find_node(name)
    if @node is none {
      @node_picker = Picker {}
      return :node_gone(name)
    }
  }

  choices = @choices()
  edit picker = if @node is none { @node_picker } else { @channel_picker }
  if place.choice is some(name) { picker.select(choices, name) }

  selection = try place.selection
  if @reselect(selection) { return none }

  name = GroupName { node: try place.node, group: selection.group }
  if @is_stranded(name) { :stranded(name) } else { :group_changed(name.group) }
}

// Returns false if the group or its channel has gone.
fn App.reselect(edit self, selection: Selection) -> Bool {
  @group_row =
    @groups().find_where(id => @plan().group(id).name == selection.group) else return false
  member = selection.member else return true
  @member_row = @member_labels().find(member) else return false
  true
}

// Returns false, and stays on the same row, if the group isn't listed.
fn App.select_row(edit self, name: GroupName) -> Bool {
  @mend_row = @document.to_mend.find(name) else return false
  true
}

fn App.select_label(edit self, label: Text) -> Bool {
  @label_row = @labels().find(label) else return false
  true
}
