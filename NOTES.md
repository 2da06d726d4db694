# Notes

## Open questions about the spec
- **What if a colleague's group fits neither my plant nor the new one?** That takes two changes to
  the plant, with their save in between and none of mine. It can't be told from a damaged file, so
  my save is refused, and my edits are kept, until they mend it or the file is mended by hand.

## Rules that must always hold
1. No group is saved whose span is wider than its modem's capture window. The span runs from the
   lowest lower edge of its channels to the highest upper edge, in whole kilohertz.
2. No channel is in a group twice.
3. No group holds more channels than its modem model allows.
4. A group only holds channels that its node carries.
5. Editing one node's groups never changes another node's groups.
6. What I saved is what I get back, and a save that fails never damages the plan file.
7. No everyday key closes a box that I didn't ask for, or changes a group while one is open.
8. Every group that a save writes keeps every rule in the plant file as that save read it.
9. Taking in a changed plant never adds, drops or swaps a group, its model or its channels, and a
   refused save never loses my edits.

## Other rules
- Nodes, channels and modem models come from a plant file, which the editor never writes.
- Each group has one modem model, and groups may share channels.
- Edges are rounded outward, so a channel of 6,001 kHz is refused by a window of 6,001.
- Two labels are two channels, even on one frequency.
- Every save and every load reads the plant file again, and takes it in. If that file is missing or
  bad, they're refused, say that the plant is at fault, and change nothing.
- A group that has become too wide is kept and marked, and nothing can be saved until it's mended.
  A plan that breaks any other rule of the plant isn't loaded, at the start or later.
- If a save would write a group that breaks one of those other rules, it writes nothing, and the
  editor keeps its old plant and its edits. If that's a colleague's group, on a node that wasn't
  edited here, that one node is taken in so that it can be mended, if the old plant allows it.
- The editor also keeps its old plant if a load is refused, or if a save stops to ask a question or
  can't use the plan file as it finds it.
- The plant needs at least one modem model. Node names, model names and the labels within a node
  can't be blank or repeated, and the plan file has to spell them exactly as the plant does.
- A group's name is unique on its node, ignoring case and the spaces around it. A new group gets the
  first free name of BG1, BG2 and so on. Groups are listed by name, and channels by frequency.
  A save puts every node in the file in that order.
- Every list wraps a long name. Among a group's channels, a long label has its frequency below it.
  A title is one line, and is cut short.
- A group with no channels can be saved.
- A search ignores case. A name or a frequency that's typed in full is ranked first. The
  frequency may be in megahertz, with or without `MHz`, or in kilohertz with no unit.
- A save checks every node, and saves all of them or none. A refused save only names the group,
  its node and the reason, and never opens another node.
- A save keeps, and takes in, what somebody else has saved for other nodes. If they've changed a
  node that was also edited here, it asks before replacing their groups for that node. The answer
  is Ctrl-R, which does nothing elsewhere, so that keys typed ahead can't give it.
- That answer stands for that version of that node, even if the save then fails or is canceled at
  another node. If the question came from "save and quit", answering it only saves.
- The same node stays open through a save or a load, by name. If it has gone, the list of nodes is
  shown, under a box that says so.
- The same group and channel stay selected through a save or a load, by name and label, if they're
  still there. If a save takes either away, a box says so.
- A ranked list stays on the same name too. If that has gone, it stays on the same row, with no box.
- A box that a save or a load opens unasked closes on Ctrl-G, which does nothing elsewhere. It drops
  every key but that, Ctrl-R, Ctrl-Q and Ctrl-C, including Ctrl-Z. A dialog that I open closes on
  Escape.
- Saves take turns. One that has waited 5 seconds for its turn, or that finds the file changed since
  it began, isn't made. It says so and keeps the edits, and needs a second Ctrl-S.
- A save that's reported as failed may have reached the file. The next save doesn't take those groups
  for somebody else's. If somebody has changed them further, though, they all count as theirs.
- A plan file that can't be loaded is never overwritten. That includes one with an unknown field. The
  exception is a file whose only fault is groups that wait to be mended: those that this editor has
  taken from the file before, or that its own plant allows.
- Deleting a group asks first. So do loading, Ctrl-Q and Ctrl-C if there are unsaved edits, and a
  second Ctrl-C then quits. A signal or a hangup drops unsaved edits, and says so.
- The exit code is 0 after quitting, 1 if a file or the terminal can't be used, 2 for a wrong
  command line, and 130 when Ctrl-C ends it.
