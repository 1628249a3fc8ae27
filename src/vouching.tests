import settings
import ./driver { Real, real_policy }
import ./history_steps { Step, Use }

with settings.Given = settings.give(real_policy)

// A link as the example writes it.
fn shown(real: Real, use: Use) -> Text {
  link = real.state.links.get(("billing", use.record.name, real.ids[use.file])) else return "-"
  backing = link.backing else panic("a new link has a backing")
  remembered = [backing.accepted, backing.held].filter(number => number != saved_none)
  if remembered.is_empty() { return "{link.confirmed_during}" }
  "{link.confirmed_during} ({remembered.map(number => "{number}").join(", ")})"
}

// A is two links here, so that an inventory which misses it is over the driver's limit of 50%.
test "the example at the top of vouching.stet" {
  a = Use { record: :first, file: 0 }
  (also_a, b, c) = (Use { ..a, record: :second }, Use { ..a, file: 1 }, Use { ..a, file: 2 })
  var real = Real.with_files()
  rows: List<(List<Step>, Text, Int)> = [
    ([:whole_inventory(:billing, [a, also_a, b])], "1 | 1 | -", 3),
    ([:whole_inventory(:billing, [b, c])], "1 | 2 (1) | 2", 3),
    ([:begin(:billing), :page(:billing, 1, [a, also_a, b, c])], "3 (1) | 3 (1, 2) | 3 (2)", 3),
    ([:review(:billing, :approve)], "3 (1) | 3 (1, 2) | 3 (2)", 4),
    ([:begin(:billing)], "3 (1) | 3 (1, 2) | 3 (2)", 2),
    ([:attach(:billing, a), :attach(:billing, also_a)], "4 | 3 (1, 2) | 3 (2)", 2),
    ([:begin(:billing)], "4 | 3 (1, 2) | 3 (2)", 4),
  ]

  for (steps, expected, vouched) in rows {
    for step in steps { real.apply(step) }
    expect [a, b, c].map(use => shown(real, use)).join(" | ") == expected
    expect count(real.state, "billing") == vouched
  }
}
