import settings
import ./driver { Real, real_policy }
import ./history_steps { Use, Uses }

with settings.Given = settings.give(real_policy)

test "an earlier release's good links take no more room for being listed after a broken export" {
  var real = Real.with_files()
  good: Uses = [Use { record: :first, file: 0 }, Use { record: :first, file: 1 }]
  real.apply(:whole_inventory(:billing, good))
  real.forget_backings()
  real.apply(:whole_inventory(:billing, [Use { record: :second, file: 2 }]))
  real.apply(:review(:billing, :reject))
  real.apply(:whole_inventory(:billing, good))
  expect real.state.links.all().to_list().count(((_, link)) => link.backing is none) == 2
}
