// What the technician can do in the list of groups to mend.
part of app

pub fn App.open_list(edit self) {
  if not @is_list_open { (@is_list_open, @mend_row) = (true, 0) }
}

pub fn App.close_list(edit self) { @is_list_open = false }

// Returns the group on the selected row, if the list is open and has any.
pub fn App.listed_group(self) -> GroupName? {
  if @is_list_open { @document.to_mend.get(@mend_row) } else { none }
}

// Returns false, and stays on the same row, if the group isn't listed.
fn App.select_row(edit self, name: GroupName) -> Bool {
  @mend_row = @document.to_mend.find(name) else return false
  true
}

pub fn App.is_stranded(self, name: GroupName) -> Bool {
  @plan().stranded.groups_at(name.node).any(entry => name.is_for(name.node, entry))
}

pub fn App.open_listed_group(edit self) {
  name = @listed_group() else panic("a row is selected")
  id = name.find(@plan()) else panic("it's on its node")
  @close_list()
  @open_node(@plan().node_of(id))
  @select_group(id)
}
