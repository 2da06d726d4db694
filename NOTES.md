# Notes

## Rules that must always hold
1. No group holds a channel twice, more channels than its modem model allows, or a channel that its
   node doesn't carry.
2. Every group that a save writes keeps rule 1 and fits its modem's capture window, going by the plant
   file as that save read it. Its span runs from the lowest lower edge of its channels to the highest
   upper edge, rounded outward to whole kilohertz.
3. With a node open, an edit never changes another node's groups. A copy is an edit to the node that
   gets it, which opens with the same key. It adds one group or none, and never replaces or alters
   another. A later edit to the copy doesn't reach the original, nor the other way around.
4. What I saved is what I get back. A save that fails or is refused never damages the plan file, and
   never loses my edits.
5. Taking in a changed plant never adds, drops or swaps a group, its model or its channels.
6. A stranded group is never lost or altered, except by a mend of mine, a colleague's save that I
   take in, or a load. A mend changes only the stranded groups that it's for.
7. No everyday key closes a box that I didn't ask for, or changes a group while one is open, whether
   a save, a load, a refusal or unreadable input opened it. It always names Ctrl-G, which closes it.
   It drops every other key, even Ctrl-Z, but for those that scroll it, Ctrl-Q, Ctrl-C, and Ctrl-R at
   the question about a colleague's groups. Ctrl-G and Ctrl-R do nothing elsewhere.
8. A search never offers a channel by matching one word partly in its label and partly in its
   frequency.

## Other rules

### The files
- The plant needs at least one modem model. Node names, model names and the labels within a node
  can't be blank or repeated. Two labels are two channels, even on one frequency.
- The plan file has to spell those names exactly as the plant does, and a misspelling counts as
  something that has gone. A gone node with no groups is ignored.
- A plan file with an unknown field can't be loaded, and so is never overwritten.
- If the plant file is missing or bad, a save or a load is refused, and says that the plant is at fault.
- The editor keeps its old plant if a save stops to ask a question, or can't use the plan file as it
  finds it.

### Groups
- Groups' names are compared ignoring case and the spaces around them. A new group gets the first free
  name of BG1, BG2 and so on.
- A rename is refused as blank if the name has only spaces, U+200B to U+200D, U+2060 and U+FEFF. A
  group that already has such a name keeps it through a load, a save, a copy or a move.
- Groups are listed by name, and channels by frequency and then label. A save puts every node in the
  file in that order.
- A group with no channels can be saved.
- A refused copy names every label that the node lacks.

### Saving and loading
- A save checks every node, and saves all of them or none. A refused save gives the number of
  groups to mend and the first one's node, name and reasons.
- Ctrl-R's answer stands for that version of that node, even if the save then fails or is canceled at
  another node. If the question came from "save and quit", answering it only saves.
- Saves take turns. One that has waited 5 seconds for its turn, or that finds the file changed since
  it began, isn't made. It says so and keeps the edits, and needs a second Ctrl-S.
- A save that's reported as failed may have reached the file. If somebody has since changed those
  groups further, they all count as theirs.
- If the open node has gone after a save or a load, the list of nodes is shown, under a box that says
  so.
- The selection that stays through a save or a load goes by names and labels. It covers the group, its
  channel, the row in the list to mend, a stranded group's label and the node behind that list. A
  ranked list stays on the same name too, but if that has gone, it stays on the same row with no box.

### Mending
- Starting, loading and saving all set a stranded group aside, whoever made it. That's no edit.
- The list to mend never opens by itself, and is in the order of node names and then group names,
  ignoring case. No node is open while it's shown.
- A stranded group's reasons include its span, if the channels that are left are too wide. If its
  node has gone, its labels don't count as gone. They're listed in the order of their spelling.
- A group's list of labels isn't a dialog, so Ctrl-S and Ctrl-O work there, and Ctrl-T goes back.
  It stays open once the group has rejoined its node, but `d` is then refused.
- `m`, `M`, `n` and `d` are refused on a group that's only too wide. A refused `n` closes its dialog.
- `a` counts a channel once for each group that loses it, and doesn't ask if there are none.
- After a mend the same group stays selected if it's still listed, and otherwise the same row.
- A mend edits each node whose groups it changes, so `n` edits both nodes.

### The screen and the keys
- Every list wraps a long name. Among a group's channels, a long label has its frequency below it.
  A title is one line, and is cut short.
- Input is unreadable if it begins with Escape and isn't a key that the editor knows. So is a letter
  within a second of Ctrl or Shift with an arrow that did nothing, since that's how Escape and `Oak`
  arrive.
- Deleting a group asks first. So do loading, Ctrl-Q and Ctrl-C if there are unsaved edits, and a
  second Ctrl-C then quits. A signal or a hangup drops unsaved edits, and says so.
- The exit code is 0 after quitting, 1 if a file or the terminal can't be used, 2 for a wrong
  command line, and 130 when Ctrl-C ends it.
