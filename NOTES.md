# Notes

## Rules that must always hold
1. No group is saved whose span is wider than its modem's capture window. The span runs from the
   lowest lower edge of its channels to the highest upper edge, in whole kilohertz.
2. No channel is in a group twice.
3. No group holds more channels than its modem model allows.
4. A group only holds channels that its node carries.
5. With a node open, an edit never changes another node's groups. A copy is an edit to the node that
   gets it, which opens with the same key, and it leaves the node that it came from as it was.
6. What I saved is what I get back, and a save that fails never damages the plan file.
7. No everyday key closes a box that I didn't ask for, or changes a group while one is open. That
   includes the box of a refused copy, rename, change of model or move.
8. Every group that a save writes keeps every rule in the plant file as that save read it.
9. Taking in a changed plant never adds, drops or swaps a group, its model or its channels, and a
   refused save never loses my edits.
10. A stranded group is never lost or altered, except by a mend of mine, a colleague's save that I
    take in, or a load.
11. A mend changes only the stranded groups that it's for. Every other group stays exactly as it was.
12. Copying adds one group or none, and never replaces or alters a group that was already there.
13. A later edit to a copy doesn't reach the original, nor the other way around.
14. A search never offers a channel by matching one word partly in its label and partly in its
    frequency.

## Other rules
- Nodes, channels and modem models come from a plant file, which the editor never writes.
- Each group has one modem model, and groups may share channels.
- Edges are rounded outward, so a channel of 6,001 kHz is refused by a window of 6,001.
- Two labels are two channels, even on one frequency.
- Every save and every load reads the plant file again, and takes it in. If that file is missing or
  bad, they're refused, say that the plant is at fault, and change nothing.
- A group is stranded if the plant lacks its node, its model or one of its channels, or if it has
  more channels than its model allows. A misspelling in the plan file counts as something that has
  gone. Starting, loading and saving all set such a group aside, whoever made it.
- A stranded group's name stays taken on its node. Being stranded is no edit, and the group rejoins
  its node as soon as the plant or a mend leaves no reason for it.
- A group that has become too wide stays on its node, and is marked. Nothing is saved while any group
  is stranded or too wide.
- The editor keeps its old plant if a load is refused, or if a save stops to ask a question or
  can't use the plan file as it finds it.
- The plant needs at least one modem model. Node names, model names and the labels within a node
  can't be blank or repeated, and the plan file has to spell them exactly as the plant does.
- A group's name is unique on its node, ignoring case and the spaces around it. A new group gets the
  first free name of BG1, BG2 and so on. Groups are listed by name, and channels by frequency.
  A save puts every node in the file in that order.
- A rename is refused as blank if the name has only spaces and zero-width characters (U+200B to
  U+200D, U+2060 and U+FEFF). A group that already has such a name keeps it through a load, a save, a
  copy or a move.
- A copy has the picked node's own channels of the same labels, whatever their frequencies are. It's
  refused if that node lacks any of the labels, which are all named, or if its channels would be too
  wide there. So a group that's too wide on its own node can be copied to one where it fits.
- Every refusal of `c`, `r`, `m`, `M` or `n` gives its reason in a box. Behind it, the dialog for a
  copy, a rename or a model stays open as it was, for another try or Escape. Other refusals, such as
  a channel's or that of `d`, are a line at the foot of the screen, and stop no keys.
- Every list wraps a long name. Among a group's channels, a long label has its frequency below it.
  A title is one line, and is cut short.
- A group with no channels can be saved.
- A search ignores case. A name or a frequency that's typed in full is ranked first. The
  frequency may be in megahertz, with or without `MHz`, or in kilohertz with no unit. Next come the
  names that begin with the typed text and then a space.
- A save checks every node, and saves all of them or none. A refused save gives the number of
  groups to mend and the first one's node, name and reasons, and never opens another node.
- A save keeps, and takes in, what somebody else has saved for other nodes. If they've changed a
  node that was also edited here, it asks before replacing their groups for that node. The answer
  is Ctrl-R, which does nothing elsewhere, so that keys typed ahead can't give it.
- That answer stands for that version of that node, even if the save then fails or is canceled at
  another node. If the question came from "save and quit", answering it only saves.
- The same node stays open through a save or a load, by name. If it has gone, the list of nodes is
  shown, under a box that says so.
- The same group and channel stay selected through a save or a load, by name and label, if they're
  still there. If a save takes either away, or strands the group, a box says so. The same goes for
  the row in the list to mend, for a stranded group's label, and for the node behind that list.
- A ranked list stays on the same name too. If that has gone, it stays on the same row, with no box.
- A box that a save, a load or a refusal opens unasked closes on Ctrl-G, which does nothing elsewhere.
  Up, Down, Page Up and Page Down scroll its text, and Ctrl-G stays named below that. It drops every
  key but those, Ctrl-R, Ctrl-Q and Ctrl-C, including Ctrl-Z. A dialog that I open closes on Escape.
- Input that begins with Escape and isn't a key that the editor knows opens such a box too, and Ctrl-G
  goes back to where I was before that Escape. So does a letter within a second of Ctrl or Shift with
  an arrow that did nothing, since that's how Escape and `Oak` arrive.
- Saves take turns. One that has waited 5 seconds for its turn, or that finds the file changed since
  it began, isn't made. It says so and keeps the edits, and needs a second Ctrl-S.
- A save that's reported as failed may have reached the file. The next save doesn't take those groups
  for somebody else's. If somebody has changed them further, though, they all count as theirs.
- A plan file that can't be loaded is never overwritten. That includes one with an unknown field, a
  blank or repeated group name, or a label twice in a group, even in a group that's stranded. A gone
  node with no groups is ignored.
- While there are groups to mend, every screen says how many. Their list never opens by itself, and
  is in the order of node names and then group names, ignoring case. No node is open while it's shown.
- A stranded group's reasons include its span, if the channels that are left are too wide. If its
  node has gone, its labels don't count as gone. They're listed in the order of their spelling.
- A group's list of labels isn't a dialog, so Ctrl-S and Ctrl-O work there, and Ctrl-T goes back.
  It stays open once the group has rejoined its node, but `d` is then refused.
- `m`, `M`, `n` and `d` are refused on a group that's only too wide. A refused `n` closes its dialog.
- `a` counts a channel once for each group that loses it, and doesn't ask if there are none.
- After a mend the same group stays selected if it's still listed, and otherwise the same row.
- A mend is an unsaved edit to each node whose groups it changes. `n` edits both nodes.
- Deleting a group asks first. So do loading, Ctrl-Q and Ctrl-C if there are unsaved edits, and a
  second Ctrl-C then quits. A signal or a hangup drops unsaved edits, and says so.
- The exit code is 0 after quitting, 1 if a file or the terminal can't be used, 2 for a wrong
  command line, and 130 when Ctrl-C ends it.
