import ./fixtures { entry, file_of }

// Each version gives North and South one group of this name, or none if it's empty.
fn version(north: Str, south: Str) -> PlanFile {
  named = [("North", north), ("South", south)].filter(((_, name)) => not name.is_empty())
  file_of(named.map(((node, name)) => (Text(node), entry(name, "M", ""))))
}

test "changes to different nodes are both kept, even if they add or remove all of its groups" {
  (before, ours, theirs) = (each("", "old"), each("", "ours"), each("", "theirs"))
  expect merge(version(before, before), version(ours, before), version(before, theirs))
    == version(ours, theirs)
}

test "the same change on both sides is no conflict" {
  both = version(each("", "new"), "")
  expect merge(version("old", ""), both, both) == both
}

test "different changes to one node conflict" {
  (ours, theirs) = each(("ours", "theirs"), ("", "theirs"), ("ours", ""))
  expect merge(version("old", ""), version(ours, ""), version(theirs, "")) fails Conflict {
    node: "North",
    ..,
  }
}
