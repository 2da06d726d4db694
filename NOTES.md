# Notes

## Open questions about the spec
- **Where do nodes, channels and modem models come from?** The spec doesn't say. They're read from a
  plant file, which the editor never changes.
- **Is there one modem model, or several?** The plant file may list several, and each group is for
  one of them, since a node usually serves old and new modems side by side.
- **May a channel be in two groups of its node?** The spec says "split", but only forbids a repeat
  within a group. Groups may share channels, as they do in DOCSIS.
- **What if the plant has changed since a plan was saved?** A group that has become too wide is
  loaded and marked, and nothing can be saved until it's mended. A plan that breaks any other rule
  isn't loaded, since the spec says that those always hold.

## Rules that must always hold
1. No group is saved whose span is wider than its modem's capture window. The span runs from the
   lowest lower edge of its channels to the highest upper edge, in whole kilohertz.
2. No channel is in a group twice.
3. No group holds more channels than its modem model allows.
4. A group only holds channels that its node carries.
5. Editing one node's groups never changes another node's groups.
6. What I saved is what I get back, and a save that fails never damages the plan file.
