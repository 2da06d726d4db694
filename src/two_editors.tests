// Two technicians type into two editors on one plan file while the plant changes, and a plain model
// says what each screen and the file should then hold. Saves that overlap in time are in
// document.tests.
import io
import system { FakeDisk }
import unicode
import extra/tui { Event }
import ./driver { Driver, ctrl_g, ctrl_o, ctrl_r, ctrl_s, ctrl_t, ctrl_u, escape }
import ./fixtures { plant_json }
import ./listing { Listing, change_plant, read_listing }
import ./plan_file { GroupEntry }
import ./search { Choice, Search }

with Fs, Disk, FileInfo, FileControl = FakeDisk.new()

table Site | title: Str {
  north    | "North"
  south    | "South"
}

// Random keys seldom finish an edit, so whole edits are steps too.
table Edit       | keys: Str {
  new_group      | "n\r"
  add_channel    | "\rb\r"
  remove_channel | "\r\td"
  rename         | "rx\r"
  retune         | "mlarge\r"
  delete         | "dy"
  copy_group     | "c\r"
}

// These begin on a row of the list to mend.
table Repair   | keys: Str {
  remove_label | "\rd"
  retune       | "msmall\r"
  retune_all   | "Msmall\r"
  move         | "nnorth\r"
  delete       | "dy"
  remove_gone  | "ay"
}

type PlantChange =
  | reverse_lists
  | move_below
  | move_away
  | retire
  | drop_node
  | drop_model
  | lower_limit
  | cut_off
  | put_back

fn PlantChange.apply(self) {
  if self is :cut_off { return io.save("plant.json", plant_json[..100]) }
  if self is :put_back or plant_in_file() is none { io.save("plant.json", plant_json) }
  change_plant(plant => match self {
    :reverse_lists => plant.reverse()
    :move_below => plant.put_channel("North", "B", 549_000)
    :move_away => plant.put_channel("North", "B", 591_000)
    :retire => plant.retire_channel("North", "B")
    :drop_node => plant.drop_node("South")
    :drop_model => plant.modems.retain(modem => modem.name != "Large")
    :lower_limit => for edit modem in plant.modems { modem.max_channels = 1 }
    :cut_off | :put_back => {}
  })
}

type Step =
  | change(Site, Edit)
  | repair(Repair, is_last_row: Bool)
  | plant(PlantChange)
  | save
  | save_and_confirm
  | load
  | any_key(u8)

type Steps = List<(Bool, Step)> where it.size <= 24

// Each node's groups, in the order of `Site.all`. Labels are sorted, since a channel may move.
type Groups = List<List<GroupEntry>>

// `base` and `plant` are what the files held when this editor last took them in.
type Seat { editor: Driver, base: Groups, plant: Listing }

// These include the stranded groups.
fn on_screen(editor: Driver) -> Groups {
  plan = editor.app.document.plan
  Site.all.map(site => {
    groups = placed(editor, site) + plan.stranded.groups_at(site.title)
    groups
      .map(group => GroupEntry { ..group, channels: group.channels.sorted() })
      .sorted_by(group => unicode.name_key(group.name))
  })
}

fn placed(editor: Driver, site: Site) -> List<GroupEntry> {
  plan = editor.app.document.plan
  node = plan.plant.find_node(site.title) else return []
  plan.groups_of(node).map(id => GroupEntry {
    name: plan.group(id).name,
    modem: plan.plant.modem(plan.group(id).modem).name,
    channels: plan.group(id).channels.map(each => plan.plant.channel(each).label).sorted(),
  })
}

fn in_file() -> Groups {
  file = plan_file.decode(io.read("plan.json"))
  Site.all.map(site => {
    groups = file.nodes.get(site.title) else return []
    groups.map(group => GroupEntry { ..group, channels: group.channels.sorted() })
  })
}

fn plant_in_file() -> Listing? {
  read_listing() catch _ { none }
}

fn Seat.new() -> Seat {
  Seat { editor: Driver(), base: in_file(), plant: read_listing() }
}

fn Seat.notice(self) -> Text { @editor.app.notice?.text else "" }

// The editor has the plant that the model says it took in.
fn Seat.check_plant(self) {
  plant = @editor.app.document.plan.plant
  expect plant.modem_ids().map(id => "{plant.modem(id).name} {plant.modem(id).max_channels}")
    == @plant.modems.map(modem => "{modem.name} {modem.max_channels}")
  expect plant.node_ids().map(id => "{plant.node(id).name}") == @plant.nodes.map(node => node.name)
  for at, node in plant.node_ids() {
    expect plant.lineup(node).map(id => "{plant.channel(id).center_khz} {plant.channel(id).label}")
      == @plant.nodes[at].channels.map(channel => "{channel.center_khz} {channel.label}").sorted()
  }
}

// Names the groups that are stranded or too wide.
fn Seat.to_mend(self, groups: Groups) -> List<Text> {
  Site.all.flat_map(
    site => groups[Int(site)]
      .filter(
        group => not @plant.allows(site.title, group) or @plant.is_too_wide(site.title, group)
      )
      .map(group => "{site.title}, {group.name}")
  )
}

// Just the groups that the plant allows are on their nodes.
fn Seat.check_list(self) {
  groups = on_screen(@editor)
  expect @editor.to_mend() == @to_mend(groups)
  for at, site in Site.all {
    expect placed(@editor, site) == groups[at].filter(group => @plant.allows(site.title, group))
  }
}

fn Seat.open_name(self) -> Text? {
  @editor.app.document.plan.plant.node(try @editor.app.node).name
}

fn Seat.send(edit self, event: Event) {
  _ = @editor.frame()
  (mine, file, bytes) = (on_screen(@editor), in_file(), io.read("plan.json"))
  (box, dialog) = (copy @editor.app.unasked_box, copy @editor.app.dialog)
  var open_name = @open_name()
  has_edits = @editor.app.document.has_unsaved_edits
  was_in_list = @editor.app.is_list_open
  selected = @editor.app.selected_group().map(id => Text(@editor.app.document.plan.group(id).name))
  @editor.session.send_event(event)
  _ = @editor.frame()

  match (box, dialog, event) {
    (some(:stopped(_)), _, _) => expect on_screen(@editor) == mine and io.read("plan.json") == bytes
    (none, none, :key(:char('s'), :ctrl)) => @check_save(mine, file)
    (some(:conflict(conflict)), _, :key(:char('r'), :ctrl)) => {
      // The answer is for the version that was asked about, and not for one that was saved since.
      at = Site.all.find_where(site => site.title == conflict.node) else panic("it's a node")
      @base[at] = conflict.theirs else []
      @check_save(mine, file)
    }
    (none, none, :key(:char('o'), :ctrl)) if not has_edits => @check_load(mine, file)
    (none, some(:load), :key(:char('y'), :plain)) => @check_load(mine, file)
    (none, some(:copy_group(picker)), :key(:enter, _))
        if @lists_a_node(picker.typed, open_name) => {
      expect io.read("plan.json") == bytes
      open_name = @check_copy(mine, open_name, selected)
    }
    else => {
      expect io.read("plan.json") == bytes
      for at, site in Site.all {
        if was_in_list {
          kept = mine[at].filter(group => @plant.allows(site.title, group))
          expect kept.all(group => on_screen(@editor)[at].has(group))
        } else if open_name != site.title {
          expect on_screen(@editor)[at] == mine[at]
        }
      }
    }
  }

  @check_plant()
  @check_list()
  is_leaving = if was_in_list { event is :key(:enter, _) } else { event is :key(:escape, _) }
  if open_name is some(name) and not is_leaving {
    has_gone = not @plant.has_node(name)
    expect if has_gone {
      @open_name() is none and @editor.app.unasked_box is not none
    } else {
      @open_name() == name
    }
  }

  if on_screen(@editor) != @base { expect @editor.app.document.has_unsaved_edits }
}

fn Seat.check_refused(self, mine: Groups, file: Groups, message: Str) {
  expect on_screen(@editor) == mine and in_file() == file and @notice().starts_with(message)
}

// True if the dialog for a copy has a node for Enter to pick.
fn Seat.lists_a_node(self, typed: Str, open_name: Text?) -> Bool {
  others = @plant.nodes.filter(node => node.name != open_name)
  not Search(typed).rank(others.map(node => Choice { name: node.name })).is_empty()
}

// There's only one other node to pick. Returns the name of the node that should now be open.
fn Seat.check_copy(self, mine: Groups, open_name: Text?, selected: Text?) -> Text {
  (home, target) = if open_name == "North" {
    (Site.north, Site.south)
  } else {
    (Site.south, Site.north)
  }

  var group = mine[Int(home)].first_where(each => each.name == selected) else panic("it's selected")
  if not @plant.allows(target.title, group) or @plant.is_too_wide(target.title, group) {
    expect on_screen(@editor) == mine
    expect @editor.app.unasked_box is some(:stopped(reason))
      and reason.starts_with("Not copied to {target.title}: ")
    return home.title
  }

  var expected = copy mine, number = 0
  edit groups = expected[Int(target)]
  while groups.any(other => unicode.name_key(other.name) == unicode.name_key(group.name)) {
    number += 1
    group.name = "BG{number}"
  }

  groups.push(group)
  groups.sort_by(each => unicode.name_key(each.name))
  expect on_screen(@editor) == expected
  expect @notice().ends_with(" to {target.title} as {group.name}.")
  target.title
}

fn Seat.check_load(edit self, mine: Groups, file: Groups) {
  plant = plant_in_file() else return @check_refused(mine, file, "Not loaded: the plant file")
  expect on_screen(@editor) == file and in_file() == file
  (@base, @plant) = (file, plant)
}

fn Seat.check_save(edit self, mine: Groups, file: Groups) {
  plant = plant_in_file() else return @check_refused(mine, file, "Not saved: the plant file")
  disputed = Site.all.filter(site => {
    at = Int(site)
    mine[at] != @base[at] and file[at] != @base[at] and file[at] != mine[at]
  })

  if not disputed.is_empty() {
    expect @editor.app.unasked_box is some(:conflict(conflict))
      and disputed.any(site => site.title == conflict.node)
    expect on_screen(@editor) == mine and in_file() == file
    return
  }

  merged = List.filled_by(mine.size, at => if mine[at] == @base[at] { file[at] } else { mine[at] })
  @plant = plant
  to_mend = @to_mend(merged)
  if to_mend.first() is some(first) {
    @base = file
    expect @notice().contains(". {to_mend.size} group")
    return @check_refused(merged, file, "Not saved. Mend {first} first: ")
  }

  @base = merged
  expect in_file() == @base and on_screen(@editor) == @base
  expect not @editor.app.document.has_unsaved_edits
}

fn Seat.press(edit self, keys: Str) {
  for letter in keys.chars {
    @send(match "{letter}" {
      "\r" => :key(:enter, :plain)
      "\t" => :key(:tab, :plain)
      driver.escape => :key(:escape, :plain)
      driver.ctrl_g => :key(:char('g'), :ctrl)
      driver.ctrl_o => :key(:char('o'), :ctrl)
      driver.ctrl_r => :key(:char('r'), :ctrl)
      driver.ctrl_s => :key(:char('s'), :ctrl)
      driver.ctrl_t => :key(:char('t'), :ctrl)
      driver.ctrl_u => :key(:char('u'), :ctrl)
      else => :key(:char(letter), :plain)
    })
  }
}

fn Seat.close_dialog(edit self) {
  if @editor.app.unasked_box is not none { @press(ctrl_g) }
  if @editor.app.dialog is not none { @press(escape) }
}

// Returns the groups that the repair should leave, if it's made on the row that has this name.
fn Seat.repaired(self, groups: Groups, repair: Repair, row: Text) -> Groups {
  all = Site.all.flat_map(site => groups[Int(site)].map(group => (site, group)))
  (home, chosen) = all.first_where(((site, group)) => "{site.title}, {group.name}" == row)
    else panic("it's listed")
  is_name_taken = groups[Int(home)].any(
    moved => groups[0].any(group => group.name.lower_ascii() == moved.name.lower_ascii())
  )
  if repair is :move and (@plant.has_node(home.title) or is_name_taken) { return groups }

  var after: Groups = [[], []]
  for (site, before) in all {
    var group = copy before, target = site
    is_chosen = site == home and before == chosen
    if not @plant.allows(site.title, before) {
      match repair {
        :remove_label => if is_chosen and not group.channels.is_empty() {
          _ = group.channels.remove(0)
        }
        :retune => if is_chosen { group.modem = "Small" }
        :retune_all => if group.modem == chosen.modem { group.modem = "Small" }
        :move => if site == home { target = :north }
        :delete => if is_chosen { continue }
        :remove_gone => if @plant.has_node(site.title) {
          group.channels.retain(label => @plant.carries(site.title, label))
        }
      }
    }

    after[Int(target)].push(group)
  }

  after.map(listed => listed.sorted_by(group => unicode.name_key(group.name)))
}

fn Seat.repair(edit self, repair: Repair, is_last_row: Bool) {
  @close_dialog()
  @press(ctrl_t)
  @send(:key(if is_last_row { :end } else { :home }, :plain))
  mine = on_screen(@editor)
  rows = @to_mend(mine)
  row = (if is_last_row { rows.last() } else { rows.first() }) else return
  is_only_wide =
    Site.all.any(site => placed(@editor, site).any(group => "{site.title}, {group.name}" == row))
  expected = if is_only_wide and repair is not :remove_gone {
    copy mine
  } else {
    @repaired(mine, repair, row)
  }

  // Enter on a group that's only too wide opens its node, where the other keys don't belong.
  @press(if is_only_wide and repair is :remove_label { "\r" } else { repair.keys })
  expect on_screen(@editor) == expected
}

fn Seat.take_step(edit self, step: Step) {
  match step {
    :plant(change) => change.apply()
    :change(site, change) => {
      if not @plant.has_node(site.title) { return }

      @close_dialog()
      while @editor.app.is_list_open or @editor.app.node is not none { @press(escape) }
      @press("{ctrl_u}{site.title[..1]}\r")
      expect @open_name() == site.title
      @press(change.keys)
    }
    :repair(repair, is_last_row) => @repair(repair, is_last_row)
    :save => {
      @close_dialog()
      @press(ctrl_s)
    }
    :save_and_confirm => {
      if @editor.app.unasked_box is not some(:conflict(_)) { @take_step(:save) }
      while @editor.app.unasked_box is some(:conflict(_)) { @press(ctrl_r) }
    }
    :load => {
      @close_dialog()
      @press(ctrl_o)
      if @editor.app.dialog is some(:load) { @press("y") }
    }
    :any_key(choice) => {
      _ = @editor.frame()
      events = @editor.session.active_events().filter(event => event is not :key(:char('q'), :ctrl))
      @send(events[choice % events.size])
    }
  }
}

// Each node starts with a saved group that holds A.
fn two_seats() -> List<Seat> {
  var first = Driver()
  _ = first.press("south\rn\r\r\r{escape}{escape}north\rn\r\r\r{ctrl_s}")
  [Seat(), Seat()]
}

test "whatever two editors type, each changes only its open node, and no save is lost" (
  steps: Steps,
) {
  set_time_limit(120s)
  var seats = two_seats()
  for (is_second, step) in steps { seats[Int(is_second)].take_step(step) }
  for edit seat in seats { seat.take_step(:save_and_confirm) }
}

test "any two edits are both kept, or else the second to save is asked" {
  set_time_limit(120s)
  var seats = two_seats()
  site = each(Site.all)
  seats[0].take_step(:change(:north, each(Edit.all)))
  seats[1].take_step(:change(site, each(Edit.all)))
  expect seats.all(seat => on_screen(seat.editor) != seat.base)
  for edit seat in seats { seat.take_step(:save_and_confirm) }
}

test "whenever the plant changes, a save goes by it, and the edits are kept" {
  set_time_limit(120s)
  var seats = two_seats()
  var turns: List<(Size, Step)> = [
    (0, :change(:north, :add_channel)),
    (0, :save),
    (1, :change(:south, :retune)),
    (1, :save),
    (0, :change(:north, :remove_channel)),
    (0, :save_and_confirm),
    (1, :change(:north, :delete)),
    (1, :save_and_confirm),
    (0, :load),
  ]

  turns.insert(each(0..turns.size), (0, :plant(each(PlantChange.all))))
  for (at, step) in turns { seats[at].take_step(step) }
}

test "whatever the plant has broken, each mend does just its job, and meets a colleague's" {
  set_time_limit(120s)
  var seats = two_seats()
  change: PlantChange = each(:move_away, :retire, :drop_node, :drop_model, :lower_limit)
  turns: List<(Size, Step)> = [
    (0, :change(:north, :add_channel)),
    (0, :change(:north, :retune)),
    (0, :change(:north, :new_group)),
    (0, :change(:south, :add_channel)),
    (0, :change(:south, :retune)),
    (0, :change(:south, if each(true, false) { :rename } else { :new_group })),
    (0, :save),
    (0, :plant(change)),
    (0, :save),
    (1, :load),
    (0, :repair(each(Repair.all), false)),
    (1, :repair(:delete, true)),
    (1, :repair(:delete, true)),
    (1, :save),
    (0, :save_and_confirm),
  ]

  for (at, step) in turns { seats[at].take_step(step) }
}

test "whatever the plant has changed, a copy goes by it, and meets a colleague's save" {
  set_time_limit(120s)
  var seats = two_seats()
  site = each(Site.all)
  turns: List<(Size, Step)> = [
    (0, :change(:north, :add_channel)),
    (0, :change(:south, :add_channel)),
    (0, :change(site, :retune)),
    (0, :plant(each(PlantChange.all))),
    (0, :save),
    (0, :change(site, :copy_group)),
    (1, :change(each(Site.all), :copy_group)),
    (1, :save),
    (0, :save_and_confirm),
  ]

  for (at, step) in turns { seats[at].take_step(step) }
}

test "Ctrl-R doesn't replace groups that were saved while the question was on the screen" {
  var seats = two_seats()
  seats[0].take_step(:change(:north, :rename))
  seats[1].take_step(:change(:north, :add_channel))
  seats[1].take_step(:save)
  seats[0].take_step(:save)
  seats[1].take_step(:change(:north, :retune))
  seats[1].take_step(:save)

  seats[0].press(ctrl_r)
  expect Driver().north() == ["BG1 Large: A B"]
  seats[0].press(ctrl_r)
  expect Driver().north() == ["BG1x Small: A"]
}
