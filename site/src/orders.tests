import ./helpers { drawn }

expect when_full(Layout(drawn(["o==o"]), 9), 0) == "Use B"
expect when_full(Layout(drawn(["o=o=o"]), 9), 1) == "Use C"
expect when_full(Layout(drawn(["o===o===o"]), 9), 1) == "Use A and C"
expect when_full(Layout(drawn(["o====o"]), 3), 0) == "Use B, and haul what’s too far"
expect when_full(Layout(drawn(["o=#=o"]), 9), 0) == "Haul"
expect when_full(Layout(drawn(["o.=o"]), 9), 0) == "—"

test "a long pile's order names all of its second choices" {
  map = drawn(["o".repeat(20), "=".repeat(20), "o..".repeat(7)])
  expect when_full(Layout(map, 9), 0) == "Use B, C, D, E, F, G and H"
}
