# Reviews

## 2027-01-07, at 8595d77

I read the code and its claims, and typed into the built program on a terminal of 80 by 24. Each
input below uses examples/plant.json, and a group is for Standard 8x4 unless it says otherwise.

### Bugs, worst first

**1. Keys typed ahead for a copy that's refused can delete or rename the original.**

- Input: the plan has BG1 with DS01 and DS09 on N101 Maple Street. N214 Mill Road has no DS09. Open
  N101, and type one of these without waiting for the screen:
  - `c`, `mill`, Enter, Escape, `harbor`, Enter, Ctrl-S, to copy it and go on to another node.
  - `c`, `mill`, Enter, Enter, Tab, Down, Down, `d`, Escape, `r`, Ctrl-U, `West`, Enter, Ctrl-S, to
    edit and rename the copy. These are the keys of the ticket's case 2, for another node.
  - `c`, `mill`, Enter, Enter, `ds04`, Enter, Escape, `dy`, Ctrl-S, to edit the copy and then drop it.
- Right answer: N101's BG1 stays as it was, as it does when the copy is made. NOTES.md says that
  after a refusal "keys that were typed ahead for the copy can't reach the original", and the ticket
  that "if a copy isn't made … nothing changes".
- What it did: the first saved the original as `BG1bor`, and the second as `West`. The third deleted
  it, and saved a plan with no groups. Each ended on "Checked and saved.", with the refusal gone from
  the screen. If the plant has N101 alone, `c`, `harbor`, Enter, Ctrl-S also saves it as `BG1bor`.

**2. A refused copy doesn't show all the missing labels if there are many long ones.** This is minor.

- Input: give N101 24 channels of 6 MHz, side by side, labeled `Integrated-Cable1/0/0:1` to
  `Integrated-Cable1/0/0:24`, and a Wideband 24x8 group with all of them. Open N101, and type `c`,
  `harbor`, Enter.
- Right answer: all 24 labels can be read. NOTES.md says that they "are all named", and README.md
  that the screen is laid out for 80 by 24.
- What it did: the dialog ran off the screen after label 20, and so did its line of keys. Down, Page
  Down, End and Tab each cleared the message. Only the mouse wheel showed the rest.

### For the owner to decide
The documents allow each of these, or leave it open. I saw each one, and each could cost a user work.

- **Should a save ask if the plan file has gone?** It writes the editor's own copy, however old. Two
  editors are open, the second saves a group on N102, and the file is moved away. The first's Ctrl-S
  makes a file without that group, and the second's next Ctrl-S drops it too.
- **Should a save ask before it takes in the loss of every group?** The plan file is deleted while my
  editor has groups on N101 and N305. A colleague starts with no file, and saves one group on N102. My
  Ctrl-S, from the list of nodes, says "Checked and saved.", and drops the last copy of the others.
- **Should a load say when it takes away the selected group, as a save does?** N101 has BG1 and BG2,
  and I have BG1 selected. A colleague deletes it and saves. My Ctrl-O, `dy` then deletes BG2.
- **Should a colleague's edit count as mine if it matches my failed save?** We both add DS02 to BG1
  and save at once, and mine is refused because the file has changed. I remove DS02, and Ctrl-S
  undoes their saved edit with no question.
- **Should a refused rename hold back typed-ahead keys too?** With BG1 and West on a node, `r`,
  Ctrl-U, `west`, Enter, Escape, `harbor`, Enter renames BG1 to `BG1bor`.
- **Should typing the open node's whole name copy to another node?** On `Node 1`, the keys `c`,
  `node 1`, Enter copy to `Node 10`. The screen does say so.
- **Should the exact spelling rank first?** If the plant has `N1` and then `n1`, typing `n1` and Enter
  opens `N1`.

### Tried, with nothing wrong
- Plan files that are cut short, empty, doubled or not UTF-8, or that have a node or a field twice, a
  null, a byte-order mark or control characters in a name. The plant given as the plan. Both files
  cut short while in use. The message for a plan file, "Not saved: must be JSON, but ends too soon.",
  doesn't say which file it means.
- Both files reached through links, links and folders replaced while in use, a dangling link, and a
  plan whose folder is missing.
- Four editors saving at once, 15 times. No save that was reported as done was lost. Ctrl-R at one
  node and Ctrl-G at the next.
- About 50,000 random keys, clicks, resizes down to 1 by 1 and changes to the plant, in two editors on
  one file. Nothing panicked, and every saved group kept the spec's rules, by a separate check.
- Searching for names in Greek, Turkish, Japanese and Korean, with emoji or combining accents, and of
  300 letters.
- 2,000 nodes of 158 channels with 8,000 groups, and 2,000 groups on one node. Starting, copying,
  mending and saving each took about half a second or less.
