// Two technicians type into two editors on one plan file, and a plain model says what each screen
// and the file should then hold. Saves that overlap in time are in document.tests.
import io
import system { FakeDisk }
import extra/tui { Event }
import ./driver { Driver, ctrl_g, ctrl_o, ctrl_r, ctrl_s, escape }
import ./fixtures { describe }

with Fs, Disk, FileInfo, FileControl = FakeDisk.new()

table Site | title: Str {
  north    | "North"
  south    | "South"
}

// Random keys seldom finish an edit, so whole edits are steps too.
table Edit       | keys: Str {
  new_group      | "n\r"
  add_channel    | "\rb\r"
  remove_channel | "\r\td"
  rename         | "rx\r"
  retune         | "mlarge\r"
  delete         | "dy"
}

type Step = change(Site, Edit) | save | save_and_confirm | load | any_key(u8)
type Steps = List<(Bool, Step)> where it.size <= 24

// Each node's groups, in the order of `Site.all`.
type Groups = List<List<Text>>

// `base` is what the file held when this editor last took it in.
type Seat { editor: Driver, base: Groups }

fn on_screen(editor: Driver) -> Groups {
  Site.all.map(site => describe(editor.app.document.plan, site.title))
}

fn in_file() -> Groups { on_screen(Driver()) }

fn Seat.new() -> Seat { Seat { editor: Driver(), base: in_file() } }

fn Seat.open_name(self) -> Text? {
  @editor.app.document.plan.plant.node(try @editor.app.node).name
}

fn Seat.send(edit self, event: Event) {
  _ = @editor.frame()
  (mine, file, bytes) = (on_screen(@editor), in_file(), io.read("plan.json"))
  (dialog, open_name) = (copy @editor.app.dialog, @open_name())
  has_edits = @editor.app.document.has_unsaved_edits
  @editor.session.send_event(event)
  _ = @editor.frame()

  match (dialog, event) {
    (none, :key(:char('s'), :ctrl)) => @check_save(mine, file)
    (some(:overrule(conflict)), :key(:char('r'), :ctrl)) => {
      // The answer is for the version that was asked about, and not for one that was saved since.
      at = Site.all.find_where(site => site.title == conflict.node) else panic("it's a node")
      entries = conflict.theirs else []
      @base[at] = entries.map(entry => "{entry.name} {entry.modem}: {entry.channels.join(" ")}")
      @check_save(mine, file)
    }
    (none, :key(:char('o'), :ctrl)) if not has_edits => @check_load(file)
    (some(:load), :key(:char('y'), :plain)) => @check_load(file)
    else => {
      expect io.read("plan.json") == bytes
      for at, site in Site.all {
        if open_name != site.title { expect on_screen(@editor)[at] == mine[at] }
      }
    }
  }

  if on_screen(@editor) != @base { expect @editor.app.document.has_unsaved_edits }
}

fn Seat.check_load(edit self, file: Groups) {
  expect on_screen(@editor) == file and in_file() == file
  @base = file
}

fn Seat.check_save(edit self, mine: Groups, file: Groups) {
  disputed = Site.all.filter(site => {
    at = Int(site)
    mine[at] != @base[at] and file[at] != @base[at] and file[at] != mine[at]
  })

  if not disputed.is_empty() {
    expect @editor.app.dialog is some(:overrule(conflict))
      and disputed.any(site => site.title == conflict.node)
    expect on_screen(@editor) == mine and in_file() == file
    return
  }

  @base = List.filled_by(mine.size, at => if mine[at] == @base[at] { file[at] } else { mine[at] })
  expect in_file() == @base and on_screen(@editor) == @base
  expect not @editor.app.document.has_unsaved_edits
}

fn Seat.press(edit self, keys: Str) {
  for letter in keys.chars {
    @send(match letter {
      '\r' => :key(:enter, :plain)
      '\t' => :key(:tab, :plain)
      '\x1b' => :key(:escape, :plain)
      '\x07' => :key(:char('g'), :ctrl)
      '\x0f' => :key(:char('o'), :ctrl)
      '\x12' => :key(:char('r'), :ctrl)
      '\x13' => :key(:char('s'), :ctrl)
      '\x15' => :key(:char('u'), :ctrl)
      else => :key(:char(letter), :plain)
    })
  }
}

fn Seat.close_dialog(edit self) {
  if @editor.app.dialog is not none {
    @press(if @editor.app.has_unasked_box() { ctrl_g } else { escape })
  }
}

fn Seat.take_step(edit self, step: Step) {
  match step {
    :change(site, change) => {
      @close_dialog()
      while @editor.app.node is not none { @press(escape) }
      @press("\x15{site.title[..1]}\r")
      expect @open_name() == site.title
      @press(change.keys)
    }
    :save => {
      @close_dialog()
      @press(ctrl_s)
    }
    :save_and_confirm => {
      if @editor.app.dialog is not some(:overrule(_)) { @take_step(:save) }
      while @editor.app.dialog is some(:overrule(_)) { @press(ctrl_r) }
    }
    :load => {
      @close_dialog()
      @press(ctrl_o)
      if @editor.app.dialog is some(:load) { @press("y") }
    }
    :any_key(choice) => {
      _ = @editor.frame()
      events = @editor.session.active_events().filter(event => event is not :key(:char('q'), :ctrl))
      @send(events[choice % events.size])
    }
  }
}

// Each node starts with a saved group that holds A.
fn two_seats() -> List<Seat> {
  var first = Driver()
  _ = first.press("south\rn\r\r\r{escape}{escape}north\rn\r\r\r{ctrl_s}")
  [Seat(), Seat()]
}

test "whatever two editors type, each changes only its open node, and no save is lost" (
  steps: Steps,
) {
  set_time_limit(120s)
  var seats = two_seats()
  for (is_second, step) in steps { seats[Int(is_second)].take_step(step) }
  for edit seat in seats { seat.take_step(:save_and_confirm) }
}

test "any two edits are both kept, or else the second to save is asked" {
  set_time_limit(120s)
  var seats = two_seats()
  site = each(Site.all)
  seats[0].take_step(:change(:north, each(Edit.all)))
  seats[1].take_step(:change(site, each(Edit.all)))
  expect seats.all(seat => on_screen(seat.editor) != seat.base)
  for edit seat in seats { seat.take_step(:save_and_confirm) }
}

test "Ctrl-R doesn't replace groups that were saved while the question was on the screen" {
  var seats = two_seats()
  seats[0].take_step(:change(:north, :rename))
  seats[1].take_step(:change(:north, :add_channel))
  seats[1].take_step(:save)
  seats[0].take_step(:save)
  seats[1].take_step(:change(:north, :retune))
  seats[1].take_step(:save)

  seats[0].press(ctrl_r)
  expect in_file()[0] == ["BG1 Large: A B"]
  seats[0].press(ctrl_r)
  expect in_file()[0] == ["BG1x Small: A"]
}
