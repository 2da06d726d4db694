// Lemmas for the claims about saving and loading.
part of plan_file

proof fn same_groups(plan: Plan, written: PlanFile, file: PlanFile) {
  require has_none_stranded(plan),
    is_file_for_placed(plan, written),
    is_valid_file(plan.plant, written)
  require file == written
  claim is_well_formed(file) and is_file_for(plan, file) and strands_nothing(plan.plant, file)

  prove every node: Text { file.groups_at(node) == written.groups_at(node) }

  valid_file_strands_nothing(plan.plant, written)
  placed_and_stranded(plan, written, file)
}

proof fn loads_again(plan: Plan, file: PlanFile, loaded: Plan) {
  require identical(plan.plant, loaded.plant), is_file_for(plan, file), is_file_for(loaded, file)
  require has_none_stranded(plan), strands_nothing(plan.plant, file)
  claim are_groups_in(plan, loaded) and are_groups_in(loaded, plan) and has_none_stranded(loaded)

  // The same argument goes both ways.
  one_file_one_plan(file, plan, loaded)
  one_file_one_plan(file, loaded, plan)
}

spec fn strands_nothing(plant: Plant, file: PlanFile) -> Bool {
  every node: Text {
    every entry in file.groups_at(node) { not is_stranded(plant, node, entry) }
  }
}

proof fn one_file_one_plan(file: PlanFile, a: Plan, b: Plan) {
  require identical(a.plant, b.plant), is_file_for(a, file), is_file_for(b, file)
  require has_none_stranded(b)
  claim are_groups_in(a, b)

  prove every node: Id<Node> {
    every id: Id<Group> {
      if a.is_on(node, id) { has_twin(b, node, a.group(id)) }
    }
  } by {
    name = a.plant.node(node).name
    prove has_listed_groups(a, file, name)
    prove every entry in file.groups_at(name) {
      if is_entry_for(a.plant, node, entry, a.group(id)) { has_twin(b, node, a.group(id)) }
    }
  }
}

proof fn valid_file_strands_nothing(plant: Plant, file: PlanFile) {
  require is_valid_file(plant, file)
  claim is_well_formed(file) and strands_nothing(plant, file)
}

proof fn placed_and_stranded(plan: Plan, placed: PlanFile, whole: PlanFile) {
  require is_file_for_placed(plan, placed), is_made_of(whole, placed, plan.stranded)
  claim is_file_for(plan, whole)
}
