import ./fixtures { add_group, entry, file_of, plant_json, small_plant }

fn draw(plan: Plan, columns: Int) -> List<Text> {
  id = plan.groups_of(fixtures.node(plan, "North"))[0]
  var session = ui.Session.new((columns, 4))
  frame = session.render((edit provider) => with ui.View = edit provider {
    Reading.of_group(plan, id).show_bar()
    show_spectrum(plan, id)
  })

  frame.text().lines().map(line => Text(line.trim_end()))
}

fn plan_with(modem: Text, labels: Str, source: Str = plant_json) -> Plan {
  var plan = Plan.new(small_plant(source))
  _ = add_group(edit plan, "North", "BG1", modem, labels)
  plan
}

// At 68 columns, North's 54 MHz get a column each.
test "the bar and the spectrum show the span against the window" {
  expect draw(plan_with("Small", "B C"), 68) == [
    "■".repeat(34) + "·".repeat(34),
    " 552 ▂▂▂▂▂▂▇▇▇▇▇▇▇▇▇▇▇▇▂▂▂▂▂▂▂▂▂▂▂▂▂▂▂               ▂▂▂▂▂▂ 606 MHz",
    "           └──────────────────────┘",
    " 558 to 570 MHz, with 12 MHz to spare in the 24 MHz window.",
  ]
}

test "the bar is full only when the window is" {
  expect draw(plan_with("Small", "A D"), 10)[0] == "■■■■■■■■■■"
  expect draw(plan_with("Small", "A D", plant_json.replace("24000", "24001")), 10)[0]
    == "■■■■■■■■■·"
  expect draw(plan_with("Small", ""), 10)[0] == "··········"
}

test "a group that's too wide says by how much" {
  saved = file_of([("North", entry("BG1", "Small", "A E"))])
  lines = draw(saved.to_plan(small_plant()), 68)
  expect lines[0] == "too wide by 0.001 MHz"
  expect lines[3] == " 552 to 576.001 MHz, 0.001 MHz too wide for the 24 MHz window."
}

test "the largest numbers can be drawn at any width" (columns: u8) {
  source =
    plant_json.replace("96000", "{Int.max_value()}").replace("603000", "{Int.max_value() - 3000}")
  lines = draw(plan_with("Large", "A Far", source), columns)
  if columns > 40 { expect lines[2].ends_with("→") }
}
