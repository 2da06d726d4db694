// The state of the interface: what's open, what's selected and what's being said. Its parts have
// what the technician can do to the plan. None of it knows anything about drawing.
part app_editing, app_mending, app_place, app_saving

import idmap { Id }
import ./document { Document, Fault, FileProblem }
import ./faults { GroupName }
import ./mend { GoneCount, Mend }
import ./merge { Conflict }
import ./picker { Picker }
import ./plan { Group, Plan }
import ./plant { Channel, Modem, Node, Plant }
import ./plant_file { BadPlant }
import ./search { Choice }

// A dialog is opened by the technician's own key. One that's about a group acts on the selected
// one. It holds no id, which could be another node's.
pub type Dialog =
  | new_group(Picker)
  | change_modem(Picker)
  | rename(typed: Text)
  | copy_group(Picker)
  | delete
  | delete_stranded
  | move_groups(Picker)
  | remodel(Picker, is_for_all: Bool)
  | remove_gone(GoneCount)
  | load
  | quit

// A box that the editor opens by itself. unasked_box.stet draws it, and says which keys it takes.
pub type UnaskedBox =
  | conflict(Conflict)                   // a save asks whether to replace a colleague's groups
  | selection_lost(List<SelectionLoss>)  // a save or a load has taken away what was selected
  | stopped(reason: Text)                // an edit was refused, or keys couldn't be read

pub data Notice { text: Text, is_refusal: Bool = false }

pub type App {
  pub readonly document: Document,
  pub node_picker: Picker = Picker {},
  // The node that's open, or none while one is being picked.
  pub readonly node: Id<Node>? = none,
  pub group_row: Size = 0,
  // The selected row among the group's own channels.
  pub member_row: Size = 0,
  pub channel_picker: Picker = Picker {},
  // While this is open, the node and its selection are only kept to go back to.
  pub readonly is_list_open: Bool = false,
  pub mend_row: Size = 0,
  // The group whose labels are shown in place of that list. It may no longer be stranded.
  pub readonly opened_group: GroupName? = none,
  pub label_row: Size = 0,
  // The name of the control that had the keys when the list was opened.
  pub readonly earlier_focus: Text = "",
  pub dialog: Dialog? = none,
  // This covers any dialog, which goes on once it's closed.
  pub readonly unasked_box: UnaskedBox? = none,
  // When the last key came, if it was Ctrl or Shift with an arrow and did nothing.
  pub unused_arrow_at: Duration? = none,
  // What came of the last key.
  pub notice: Notice? = none,
}
  // Only the groups of the node that's open can change, and none can while no node is. The
  // exceptions are saving and loading, which take in what the file has for other nodes, and mends,
  // which need the list to be open. A copy opens the one node that it changes, and claims so
  // itself.
  claim every method except [save, save_and_report, overrule, ask_to_load, load, copy_group] {
    old @is_list_open or @document.plan.differs_only_at(old @document.plan, old @node)
  }
  claim every method except [
    save,
    save_and_report,
    overrule,
    ask_to_load,
    load,
    mend,
    try_mend,
    delete_stranded,
    remove_label,
    remodel,
    remove_gone_channels,
    move_groups,
    copy_group,
  ] {
    @document.plan.differs_only_at(old @document.plan, old @node)
  }
  // Only the technician chooses the node, so keys that are typed ahead can't land on another one.
  claim every pub method except [
    open_node,
    open_listed_group,
    close_node,
    copy_group,
    save,
    overrule,
    ask_to_load,
    load,
  ] { @node == old @node }
  // A save or a load may bring a new plant, and keeps to the node of the same name unless it has
  // gone.
  claim every pub method except [open_node, open_listed_group, close_node, copy_group] {
    @node == same_node(@document.plan.plant, old @document.plan.plant, old @node)
  }

// The node of `plant` that has the name that `node` had in the `earlier` one.
spec fn same_node(plant: Plant, earlier: Plant, node: Id<Node>?) -> Id<Node>? {
  if node is some(id) and earlier.has_node(id) {
    plant.find_node(earlier.node(id).name)
  } else {
    node
  }
}

// True if the node that was open still is, unless it has been closed, and no other node has
// changed.
pub spec fn App.has_kept_to_node(self, before: App) -> Bool {
  @document.plan.differs_only_at(before.document.plan, before.node)
    and (@node == before.node or @node is none)
}

// True if the node that's now open has gained one group and no other group has changed, or else
// nothing has happened to the plan and the same node is open.
pub spec fn App.has_copied_or_stayed(self, before: App) -> Bool {
  (identical(@document, before.document) and @node == before.node)
    or (@document.has_unsaved_edits and @node is some(node) and any added: Id<Group> {
      @document.plan.has_only_added(before.document.plan, node, added)
    })
}

pub fn App.new(take document: Document) -> App {
  var app = App { document }
  app.warn_of_fault()
  app
}

fn App.plan(self) -> read Plan { @document.plan }

pub fn App.open_node(edit self, node: Id<Node>) {
  @node = node
  @group_row = 0
  @member_row = 0
  @channel_picker = Picker {}
}

// Goes back to the whole list of nodes, with the one that was open selected.
pub fn App.close_node(edit self) {
  node = @node.take() else return
  row = @plan().plant.node_ids().find(node) else panic("an open node is in the plant")
  @node_picker = Picker { row }
}

// Returns what the ranked list offers: the open node's lineup, or else the plant's nodes.
pub fn App.choices(self) -> List<Choice> {
  plant = @plan().plant
  node = @node else return plant.node_ids().map(id => Choice { name: plant.node(id).name })
  plant.lineup(node)
    .map(id => Choice { name: plant.channel(id).label, khz: plant.channel(id).center_khz })
}

// Returns the groups of the node that's open.
pub fn App.groups(self) -> List<Id<Group>> {
  if @node is some(node) { @plan().groups_of(node) } else { [] }
}

pub fn App.selected_group(self) -> Id<Group>? { @groups().get(@group_row) }

// Returns the selected group's channels, as they're listed.
pub fn App.members(self) -> List<Id<Channel>> {
  id = @selected_group() else return []
  @plan().plant.by_frequency(@plan().group(id).channels)
}

fn App.select_group(edit self, id: Id<Group>) {
  @group_row = @groups().find(id) else panic("the group is on the open node")
  @channel_picker = Picker {}
}

fn App.tell(edit self, text: Str) { @notice = Notice { text } }
fn App.refuse(edit self, text: Str) { @notice = Notice { text, is_refusal: true } }

// Use this in place of `refuse` where the keys that were typed ahead would now mean something else.
pub fn App.stop(edit self, reason: Str) { @unasked_box = :stopped(reason) }

// True if a dialog or an unasked box is above the screen.
pub fn App.is_covered(self) -> Bool { @dialog is not none or @unasked_box is not none }

pub fn App.close_unasked_box(edit self) { @unasked_box = none }

// The question takes the place of whatever was open, which doesn't come back if it's canceled.
pub fn App.ask_to_quit(edit self) { (@dialog, @unasked_box) = (:quit, none) }
