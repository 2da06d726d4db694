# Bonding Group Editor

This is a full-screen terminal editor for cable network technicians. A fiber node carries many
downstream channels, and a *bonding group* is a set of them that a modem receives together, as one
faster link. The modem's tuner can only take in one unbroken stretch of frequencies at a time, which is
its *capture window*. So a group's *span*, from its lowest channel's lower edge to its highest
channel's upper edge, has to fit in that window.

You pick a node, and add channels to a group by typing part of a label or a frequency. The editor shows
each group's span against its window, and refuses a channel that wouldn't fit. Each group is for one
modem model, and groups may share channels.

## Running it

In a terminal of 80 by 24 or more, run these from the top of the project:

    stet build
    tmp/main examples/plant.json plan.json

1. Type `maple` and press Enter, to open the node N101 Maple Street.
2. Press `n`, type `std` and press Enter, to start a group for Standard 8x4 modems.
3. Press Enter, type `561`, and press Enter three times. That adds three neighboring channels, and the
   group shows "18 of 96 MHz".
4. Type `ofdm` and press Enter. That channel is refused, as it's too far from the others.
5. Press Ctrl-S to save, and Ctrl-Q to quit.

## The files

The first file describes the *plant*, which is the modem models, the nodes and each node's channels.
The editor never writes it, but reads it at the start, and again at every save and load. Its
frequencies are whole kilohertz, and a small one looks like this:

    {
      "modems": [{"name": "Standard 8x4", "window_khz": 96000, "max_channels": 8}],
      "nodes": [
        {"name": "N101", "channels": [{"label": "DS01", "center_khz": 555000, "width_khz": 6000}]}
      ]
    }

The second file is the *plan*, which holds the groups. The first save creates it, and it refers to the
plant by names and labels. The example above saves this, spread over more lines:

    {"nodes": {"N101 Maple Street": [
      {"name": "BG1", "modem": "Standard 8x4", "channels": ["DS02", "DS03", "DS04"]}
    ]}}

## The keys

| Where | Keys |
|-|-|
| Any ranked list | Type to search, Up and Down to choose, Enter to pick |
| A node's groups | `n` new, `r` rename, `m` change the modem model, `c` copy to another node, `d` delete, Enter to add channels |
| A group's channels, after Tab | `d` or Delete removes one |
| Everywhere | Escape goes back or cancels, Ctrl-Q quits |
| Outside a dialog | Ctrl-S saves, Ctrl-O loads the plant and the plan again, Ctrl-T lists the groups to mend |
| In a box that opened unasked | Ctrl-G closes it, and Escape doesn't. Up, Down, Page Up and Page Down scroll a long one |
| When a colleague has saved a node that you edited | Ctrl-R replaces their groups with yours |

## Searching

A search ignores case. Each word that you type has to match within a name or a label, or within a
channel's frequency, as in `ds09 603`. The matches come in this order:

1. A name or a label that you typed in full comes first.
2. Next is a channel whose frequency you typed in full in megahertz, with or without `MHz`.
3. Next is one whose frequency you typed in full in kilohertz, with no unit.
4. Every other match follows.

Within each of those, the names that begin with what you typed and a space come first, so `n12` finds
N12 Harbor View before N120 Elm. After that the closer match wins, then the shorter text, and then the
one that's listed earlier when nothing is typed.

## Copying a group

`c` copies the selected group to a node that you pick, and opens that node with the copy selected,
ready for the next `c`. The copy has the same modem model and channel labels. It keeps its name if
that's free there, and otherwise gets a new group's. It's refused if the node lacks one of the labels,
or if its channels of those labels don't fit the window. A box then says why, and after Ctrl-G you can
pick another node or press Escape. A copy is an unsaved edit to the node that gets it.

## Sharing a plan with a colleague

You and a colleague can each run the editor on the same plan file at the same time. Your save writes
the nodes that you've edited, and keeps what they've saved for the others. You see their work after
your next save, or after Ctrl-O, which loads the file and drops your unsaved edits.

If you've both changed one node in different ways, your save stops and asks about that node. Ctrl-R
replaces all of their groups on it with yours, and Ctrl-G cancels the save and keeps your edits. If
there are several such nodes, it asks about each in turn, and writes nothing until you've answered for
all of them.

## When the plant changes

A group is *stranded* if its node, its modem model or one of its channels has gone, or if it has more
channels than its model allows. It's set aside with its name, model and labels, and rejoins its node
once the plant or a mend leaves no reason for that. A group that has only become too wide for its
window stays on its node, and is marked. Nothing is saved while any group is stranded or too wide.
Every screen then says how many there are to mend, and Ctrl-T lists them with their reasons.

| In that list | What it does |
|-|-|
| Enter | Lists a stranded group's labels, where `d` removes one, or opens the node of a group that's only too wide |
| `m` | Gives a stranded group another modem model |
| `M` | Does that for every stranded group of the same model |
| `n` | Moves all the groups of a node that has gone to another node, as after a change of name |
| `d` | Deletes a stranded group, after `y` |
| `a` | Removes every gone channel from every stranded group whose node is still there, after `y` |

A mend is an unsaved edit like any other.

## Typing ahead

You can type without waiting for the screen. If `c`, `r`, `m`, `M` or `n` is refused, a box gives the
reason. It drops the keys that you typed ahead until you press Ctrl-G, as do the boxes that a save or a
load opens. The dialog for a copy, a rename or a model is then as you left it, for another try or
Escape. Other refusals, such as a channel's or that of `d`, are a line at the foot of the screen, and
stop no keys.

A terminal spells many keys as Escape and then `O` or `[`. So if you type `Old Town` straight after
Escape, or while the editor is busy, it can't be read, and a box stops the keys there too. Ctrl-G goes
back to where you were before that Escape. Type the name in lower case, or wait until the screen shows
that Escape has worked.

**There's no box if your letters spell a real key.** Escape and `OF` is End, so Escape and `OFDM` is
taken for End, `D` and `M`, and the keys that follow act on the screen that you meant to leave. That
goes for `O` or `[` before A, B, C, D, F, H, M, P, Q, R, S or `~`, for `[Z`, and for longer spellings such
as `[3~`. In an input it also goes for `Oc` and `Od`, which move by a word. Otherwise `Oa` to `Od` and
`[a` to `[d`, which spell Ctrl or Shift with an arrow, get the box if another letter follows at once.

## Limits

- Both files must be ordinary files, since a named pipe can hang the start or a save.
- A save takes a replaced or older plan file for a colleague's work. On the nodes that you haven't
  edited, it drops the groups which that file lacks.
- Enter does nothing when nothing matches, and opens no box. So after a mistyped name in a dialog, an
  Escape that you typed ahead cancels the dialog, and the later keys act on the screen behind it.

## Running the proofs and the tests

The first command checks the proofs, and the second runs all the tests, including those of the built
program.

    stet prove --thorough
    stet test --thorough --scripts

## What's proved

The rules for edits, copies and mends are proved of those steps themselves. That a key takes just the
step that it should, on the group that's selected and with the node, channel or model that you picked,
is only tested.

**Groups**

- The plant has just the modem models and channels that its file lists, with the file's own windows,
  limits, centers and widths. A span is worked out from those.
- No group on a node, whether it was edited, copied, mended or loaded, holds more channels than its
  modem allows, or a channel that its node doesn't carry. A group is only stranded if it would break
  one of those rules, or its node or its model has gone.
- No group holds a channel twice, and no two groups of a node have the same name, even if they're
  stranded.

**Edits**

- Adding a channel or changing a modem model is refused exactly when the group would break one of
  those rules or be wider than the window, with edges rounded outward to whole kilohertz. A refusal
  changes nothing.
- Renaming or deleting a group, or changing its model or its channels, changes no other group. So an
  edit to a copy doesn't reach the original, nor the other way around.
- Copying adds one group to a node, and leaves every other group as it was. The copy has the
  original's model, and that node's own channels of the same labels. It keeps the name exactly when
  that's free there.
- A copy is refused exactly when the node lacks a label, or those channels would be wider than the
  window. The refusal changes no group, and your node stays open.
- A mend changes only the stranded groups that it's for, and in those only the label, the model or the
  node that it's about. It adds no group, and only a delete loses one. A refused mend changes nothing.
- A key only changes the groups of the open node, or of the node that a copy opens, and never a
  stranded one. Saving, loading and the keys in the list to mend are the exceptions.
- No edit but a copy opens another node. After a save or a load, the node of the same name is open, or
  none if it has gone from the plant.
- An edit, a copy or a mend marks the plan as unsaved, and a save that fails leaves that mark as it was.

**Saving and loading**

- Nothing is written except by a save, and a save only replaces a file that can be loaded.
- Every group that's written keeps the rules above and fits its window, going by the plant file as
  that save read it.
- A save writes nothing while a group is stranded or too wide, and only asks for a mend if one is.
- A save that succeeds has written just the groups that the editor then holds. What it wrote can
  always be loaded with the same plant, and gives the same groups.
- Loading gives just the groups and channels that the file lists, on their nodes or stranded. If a
  file's JSON can be read as a plan, it's refused exactly when it has a blank or repeated group name,
  or a label twice in a group.
- After a save or a load that succeeds, the editor has the plant that it has just read. A load that's
  refused changes nothing in the plant or the groups, and nor does a save that can't read the plant.

**Sharing the plan file**

Here a node counts as edited if its groups differ from what the editor remembers of the file.

- A save that succeeds writes your groups for each node that you edited, and keeps the file's groups
  for every other node. There are two exceptions. If the file has gone, it writes yours for every
  node. It also writes yours for a node where the file has just what your failed save tried to write,
  even if a colleague put that there.
- A save that fails keeps your groups for each node that you edited. Every other node has either the
  groups that it had or the file's. That includes stranded groups.
- The check for a clash finds one exactly when you and a colleague have changed a node in different
  ways. That a save makes this check, and asks before it replaces their groups, is only tested.

The proofs take Stet's libraries as given, and say nothing of a call that panics or runs out of
memory. A panic while a key is handled puts the editor back as it was before that key. Two things are
checked at run time, and would panic: that a group is selected when one is edited, copied or mended,
and that naming a new group, mending or taking in a colleague's groups repeats no name.

## What's only tested

The rest is tested, but not proved.

- A good plant file is accepted, and a good or mended plan does get saved. A refusal names the right
  group. The two files on the command line are the ones that are used.
- Each key does what this page says, including the keys that save and load. An edit or a copy acts on
  the group that's selected.
- A search offers the right choices in the order above, and marks the letters that matched. The rest
  of the screen shows what it should.
- A new name counts as blank if it has only spaces and zero-width characters.
- A copy offers every other node, gets a new group's name if its own is taken, and is selected
  afterward. A refused copy gives the right reason.
- The list to mend has the right rows, order, reasons and counts. Each of its keys makes its own mend
  and changes nothing else, and `n` is refused just when it should be.
- The selection stays through a save or a load, and a box says if a save has taken it away or stranded
  it.
- A refused copy, rename, change of model or move opens a box, and so do keys that can't be read. No
  everyday key does anything in a box that opened unasked, or replaces a colleague's groups. All of a
  long box can be read.
- The editor remembers the file correctly, and a save asks about a clash with a colleague. Two editors
  on one file are compared with a plain model, under random keys, copies, mends and changes to the
  plant.
- The disk keeps what a save wrote. One save is tested against kills, power losses and a failing disk.
  Two at once are tested against each single disk fault that the simulator has, and with one of them
  stalled at each of its file operations.
- The built program runs the example above. It also works on 2,000 nodes of 158 channels each, and with
  8,000 groups to mend.
