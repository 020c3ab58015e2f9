import ./helpers { drawn }

expect when_full(Layout(drawn(["o==o"]), 9), 0) == "Use B"
expect when_full(Layout(drawn(["o=o=o"]), 9), 1) == "Use C"
expect when_full(Layout(drawn(["o===o===o"]), 9), 1) == "Use A and C"
expect when_full(Layout(drawn(["o====o"]), 3), 0) == "Use B, and haul what’s too far"
expect when_full(Layout(drawn(["o=#=o"]), 9), 0) == "Haul"
expect when_full(Layout(drawn(["o.=o"]), 9), 0) == "—"
