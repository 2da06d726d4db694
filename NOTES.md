# Notes

## Open questions about the spec
- **Where do nodes, channels and modem models come from?** The spec doesn't say. They're read from a
  plant file, which the editor never changes.
- **Is there one modem model, or several?** The plant file may list several, and each group is for
  one of them, since a node usually serves old and new modems side by side.
- **May a channel be in two groups of its node?** The spec says "split", but only forbids a repeat
  within a group. Groups may share channels, as they do in DOCSIS.
- **What if the plant has changed since a plan was saved?** A group that has become too wide is
  loaded and marked, and nothing can be saved until it's mended. A plan that breaks any other rule
  isn't loaded, since the spec says that those always hold.
- **What if the plant file changes while the editor is open?** It's read once, at the start. So a
  group can be saved that's too wide for the new plant, and the next run marks it. And once a
  colleague has saved a channel that only the new plant has, this editor can't save, and its edits
  have to be made again after a restart. The alternative is to read the plant again at each save.
- **Where are the edges of a channel of odd width?** They fall on half kilohertz, and are rounded
  outward. So a span can be overstated by 1 kHz, and a channel of 6,001 kHz is refused by a window
  of 6,001. The alternative is to round only the span.
- **Are two labels for one frequency one channel?** They count as two, so a group may hold both, or
  channels that overlap. The alternative is to refuse such a plant, or such a group.
- **Should a save that overlaps a colleague's try again by itself?** It doesn't. It says that the
  file has changed, keeps the edits, and needs a second Ctrl-S.
- **Should a save show the group that stopped it?** It only names it. Opening its node would send
  keys that were typed ahead to the wrong node. The alternative is a key that goes there.

## Rules that must always hold
1. No group is saved whose span is wider than its modem's capture window. The span runs from the
   lowest lower edge of its channels to the highest upper edge, in whole kilohertz.
2. No channel is in a group twice.
3. No group holds more channels than its modem model allows.
4. A group only holds channels that its node carries.
5. Editing one node's groups never changes another node's groups.
6. What I saved is what I get back, and a save that fails never damages the plan file.
7. No everyday key closes a box that I didn't ask for, or changes a group while one is open.

## Other rules
- The plant needs at least one modem model. Node names, model names and the labels within a node
  can't be blank or repeated, and the plan file has to spell them exactly as the plant does.
- A group's name is unique on its node, ignoring case and the spaces around it. A new group gets the
  first free name of BG1, BG2 and so on. Groups are listed by name, and channels by frequency.
  A save puts every node in the file in that order.
- Every list wraps a long name. Among a group's channels, a long label has its frequency below it.
  A title is one line, and is cut short.
- A group with no channels can be saved.
- A search ignores case. A name or a frequency that's typed in full is ranked first. The
  frequency may be in megahertz, with or without `MHz`, or in kilohertz with no unit.
- A save checks every node, and saves all of them or none. It names a group that's too wide,
  and that group's node, but never opens another node.
- A save keeps, and takes in, what somebody else has saved for other nodes. If they've changed a
  node that was also edited here, it asks before replacing their groups for that node. The answer
  is Ctrl-R, which does nothing elsewhere, so that keys typed ahead can't give it.
- That answer stands for that version of that node, even if the save then fails or is canceled at
  another node. If the question came from "save and quit", answering it only saves.
- The same group and channel stay selected through a save or a load, if they're still there. If a
  save takes either away, a box says so.
- A box that a save or a load opens unasked closes on Ctrl-G, which does nothing elsewhere. It drops
  every key but that, Ctrl-R, Ctrl-Q and Ctrl-C, so even Ctrl-Z. A dialog that I open closes on Escape.
- Saves take turns. One that has waited 5 seconds for its turn, or that finds the file changed since
  it began, isn't made. It says so and keeps the edits, and can be tried again.
- A save that's reported as failed may have reached the file. The next save doesn't take those groups
  for somebody else's. If somebody has changed them further, though, they all count as theirs.
- A plan file that can't be loaded is never overwritten. That includes one with an unknown field.
- Deleting a group asks first. So do loading, Ctrl-Q and Ctrl-C if there are unsaved edits, and a
  second Ctrl-C then quits. A signal or a hangup drops unsaved edits, and says so.
- The exit code is 0 after quitting, 1 if a file or the terminal can't be used, 2 for a wrong
  command line, and 130 when Ctrl-C ends it.
