# Reviews

The three bugs below have since been fixed, and the owner has settled every question in these two
reviews. NOTES.md and README.md say what holds now.

## 2027-01-07, at 8595d77

I read the code and its claims, and typed into the built program on a terminal of 80 by 24. Each
input below uses examples/plant.json, and a group is for Standard 8x4 unless it says otherwise.

### Bugs, worst first

**1. Keys typed ahead for a copy that's refused can delete or rename the original.**

- Input: the plan has BG1 with DS01 and DS09 on N101 Maple Street. N214 Mill Road has no DS09. Open
  N101, and type one of these without waiting for the screen:
  - `c`, `mill`, Enter, Escape, `harbor`, Enter, Ctrl-S, to copy it and go on to another node.
  - `c`, `mill`, Enter, Enter, Tab, Down, Down, `d`, Escape, `r`, Ctrl-U, `West`, Enter, Ctrl-S, to
    edit and rename the copy. These are the keys of the ticket's case 2, for another node.
  - `c`, `mill`, Enter, Enter, `ds04`, Enter, Escape, `dy`, Ctrl-S, to edit the copy and then drop it.
- Right answer: N101's BG1 stays as it was, as it does when the copy is made. NOTES.md says that
  after a refusal "keys that were typed ahead for the copy can't reach the original", and the ticket
  that "if a copy isn't made … nothing changes".
- What it did: the first saved the original as `BG1bor`, and the second as `West`. The third deleted
  it, and saved a plan with no groups. Each ended on "Checked and saved.", with the refusal gone from
  the screen. If the plant has N101 alone, `c`, `harbor`, Enter, Ctrl-S also saves it as `BG1bor`.

**2. A refused copy doesn't show all the missing labels if there are many long ones.** This is minor.

- Input: give N101 24 channels of 6 MHz, side by side, labeled `Integrated-Cable1/0/0:1` to
  `Integrated-Cable1/0/0:24`, and a Wideband 24x8 group with all of them. Open N101, and type `c`,
  `harbor`, Enter.
- Right answer: all 24 labels can be read. NOTES.md says that they "are all named", and README.md
  that the screen is laid out for 80 by 24.
- What it did: the dialog ran off the screen after label 20, and so did its line of keys. Down, Page
  Down, End and Tab each cleared the message. Only the mouse wheel showed the rest.

### For the owner to decide
The documents allow each of these, or leave it open. I saw each one, and each could cost a user work.

- **Should a save ask if the plan file has gone?** It writes the editor's own copy, however old. Two
  editors are open, the second saves a group on N102, and the file is moved away. The first's Ctrl-S
  makes a file without that group, and the second's next Ctrl-S drops it too.
- **Should a save ask before it takes in the loss of every group?** The plan file is deleted while my
  editor has groups on N101 and N305. A colleague starts with no file, and saves one group on N102. My
  Ctrl-S, from the list of nodes, says "Checked and saved.", and drops the last copy of the others.
- **Should a load say when it takes away the selected group, as a save does?** N101 has BG1 and BG2,
  and I have BG1 selected. A colleague deletes it and saves. My Ctrl-O, `dy` then deletes BG2.
- **Should a colleague's edit count as mine if it matches my failed save?** We both add DS02 to BG1
  and save at once, and mine is refused because the file has changed. I remove DS02, and Ctrl-S
  undoes their saved edit with no question.
- **Should a refused rename hold back typed-ahead keys too?** With BG1 and West on a node, `r`,
  Ctrl-U, `west`, Enter, Escape, `harbor`, Enter renames BG1 to `BG1bor`.
- **Should typing the open node's whole name copy to another node?** On `Node 1`, the keys `c`,
  `node 1`, Enter copy to `Node 10`. The screen does say so.
- **Should the exact spelling rank first?** If the plant has `N1` and then `n1`, typing `n1` and Enter
  opens `N1`.

### Tried, with nothing wrong
- Plan files that are cut short, empty, doubled or not UTF-8, or that have a node or a field twice, a
  null, a byte-order mark or control characters in a name. The plant given as the plan. Both files
  cut short while in use. The message for a plan file, "Not saved: must be JSON, but ends too soon.",
  doesn't say which file it means.
- Both files reached through links, links and folders replaced while in use, a dangling link, and a
  plan whose folder is missing.
- Four editors saving at once, 15 times. No save that was reported as done was lost. Ctrl-R at one
  node and Ctrl-G at the next.
- About 50,000 random keys, clicks, resizes down to 1 by 1 and changes to the plant, in two editors on
  one file. Nothing panicked, and every saved group kept the spec's rules, by a separate check.
- Searching for names in Greek, Turkish, Japanese and Korean, with emoji or combining accents, and of
  300 letters.
- 2,000 nodes of 158 channels with 8,000 groups, and 2,000 groups on one node. Starting, copying,
  mending and saving each took about half a second or less.

## 2027-01-07, a second review, at 14432f0

The code is the same as in the review above, so its two bugs are still open. I looked where it
didn't, with the same terminal, plant and modem model unless I say otherwise.

### Bugs

**3. Escape is lost if a capital O is typed straight after it, and the next keys can delete a group
on the node that I meant to leave.**

- Input: the plan has BG1 with DS01 and DS02 on N101 Maple Street. Open N101, and type Escape,
  `Old Town`, Enter, `n`, `legacy`, Enter, Ctrl-S, without waiting for the screen. Those keys go to
  N305 Old Town, and start a Legacy 4x4 group there.
- Right answer: N101 keeps BG1, and N305 gets an empty one. That's what the same keys save with
  `old town`, or with a pause after Escape. README.md says that Escape goes back everywhere, and
  NOTES.md that a search ignores case. I never asked to delete anything.
- What it did: it stayed on N101, and dropped Escape and `Ol`. The `d` asked about deleting BG1, and
  the `y` of `legacy` said yes. It saved a plan with no groups, and ended on "Checked and saved."
  Escape is also lost before `Oak`, `OFDM` and `[x]`.
- When: an idle editor did it with 40 ms between Escape and `O`, but not with 60 ms. Ordinary typing
  is enough while the editor is busy. With 2,000 more nodes of 158 channels and 8,000 groups, a save
  takes 0.3 s. There, Ctrl-S and then these keys deleted BG1 in 4 runs of 4 at ten keys a second, and
  in 1 of 4 at seven.

### For the owner to decide
The documents allow each of these, or leave it open. I saw each one.

- **Should a search match across a label and its frequency?** N102 ends at DS12. There, `ds13` and
  Enter adds DS10, by the 3 in its 537 MHz. On N214, `ds09` adds DS01, and on N101, `ds25` adds DS02.
  The screen says which was added, but nothing says that the label I typed isn't there.
- **Should a node's whole number rank first?** With `N12 Harbor View` and `N120 Elm`, typing `n12` and
  Enter opens N120. In the same way `n1` opens `N10 Oak`, and not `N1 Maple Street`.
- **Should a refused `n` in the list to mend hold back typed-ahead keys?** If the selected group's node
  is still in the plant, `n` is refused, and the name that follows is taken for commands. So `n`,
  `Harbor Bay`, Enter, Ctrl-S removed the gone channels from every stranded group, and saved that.
- **Should Ctrl-R count before its question has been shown?** A colleague has saved N101 and N102, and
  I've edited both. At the question about N101, Ctrl-R twice in a row replaces their groups on both.
- **Should two different moves of one node's groups clash?** A node has gone. I move its groups to
  N102, and a colleague moves them to N214 and saves. My save asks nothing, and both nodes have them.
- **Should a save say when it takes in an older plan file?** I save a group on N102, and somebody puts
  back the earlier file. My next Ctrl-S, from the list of nodes, drops the last copy of that group,
  and says "Checked and saved."
- **Should a box come back after a canceled quit?** With unsaved edits, Ctrl-C and Escape close "The
  selection has moved" without Ctrl-G, and leave another group selected.
- **Should a node's screen show its whole name?** With unsaved edits, the title of
  `HUB-NORTH-CMTS01-SG0012-A` ends at `SG001…`, and nothing else there says which node is open.
- **Should a plant from a pipe be refused at the start?** With `<(cat plant.json)` as the plant, I can
  edit, but the save is refused. With a named pipe whose writer has finished, Ctrl-S freezes the
  editor, and Ctrl-C doesn't end it.

### Tried, with nothing wrong
- 800 runs of about 50 random keys, half of them with groups to mend, each typed one key at a time
  and then all at once. The screens and the saved files were the same both ways. None had a capital O.
- Which list has the keys after Ctrl-T, after the open node has gone, and under a refusal that names
  32 long labels and fills half the screen. Pastes with line breaks and control characters.
- SIGTERM, SIGHUP, SIGINT and SIGQUIT with unsaved edits, in a dialog and out of one. A closed
  terminal, the exit codes for each way to quit, and a change to the plan file during Ctrl-Z.
- 30 kills and signals around a large save, and a save that's over the limit on a file's size. The
  plan was always the old one or the new one, whole. A save keeps the file's permissions.
- `-`, an empty path, a folder or swapped files on the command line, and plans with a field missing.
- 20,000 nodes of 32 channels with 80,000 groups. Starting took 0.6 s, and a save 1.3 s.
