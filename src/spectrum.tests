test "a channel's edges are half its width from its center" {
  expect Band.around(555_000, 6_000) == Band { lower: 552_000, upper: 558_000 }
}

test "an edge on a half kilohertz is rounded outward" {
  expect Band.around(100, 5) == Band { lower: 97, upper: 103 }
}

test "a band can begin at 0, but not below it or past the largest number" {
  expect Band.around(3, 6) == Band { lower: 0, upper: 6 }
  expect Band.around(3, 7) is none
  expect Band.around(Int.max_value(), 1) is none
}

test "a band inside another adds nothing to it" {
  wide = Band { lower: 10, upper: 90 }
  expect wide.joined_with(Band { lower: 50, upper: 60 }) == wide
  expect wide.joined_with(Band { lower: 95, upper: 99 }).width() == 89
}

test "megahertz are shown to the last kilohertz" {
  expect exact_mhz(555_000) == "555.000" and exact_mhz(1) == "0.001"
  expect mhz(550_000) == "550" and mhz(550_250) == "550.25" and mhz(96_001) == "96.001"
  expect mhz(0) == "0" and mhz(100) == "0.1"
}
