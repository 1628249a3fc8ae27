// These don't use the plain model, which has the same idea of what's suspicious as the code. Most
// ask only that an inventory which is held is still held after others that weren't accepted.
import settings
import ./driver { Real, real_policy }
import ./inventories { InventoryKey }
import ./history_steps { Choice, Ending, Event, Step, Use, Uses, all_chosen, pages_of, steps_of }

with settings.Given = settings.give(real_policy)

test "an inventory is held if it's over the limit for any one of its totals" {
  (compared, baseline, vouched) = (each(9, 10), each(9, 10), each(9, 10))
  share = Share { missing: 1, compared, baseline, vouched }
  expect share.needs_review(Policy { grace: 1h, hold_percent: 10 })
    == [compared, baseline, vouched].has(9)
}

data Attempt { uses: Uses, ending: Ending }

fn is_held_after(real: Real, uses: Uses) -> Bool {
  var after = copy real
  after.apply(:whole_inventory(:billing, uses))
  after.latest_status(:billing) is :held
}

test "inventories that aren't accepted never help another past the review" (
  history: [Step; 20],
  attempts: [Attempt; 3],
  uses: Uses,
) {
  var real = Real.with_files()
  for step in history { real.apply(step) }
  if not is_held_after(real, uses) { return }

  for attempt in attempts {
    real.apply(:begin(:billing))
    real.apply(:page(:billing, 1, attempt.uses))
    if attempt.ending != :unfinished { real.apply(:finish(:billing, 1)) }
    if attempt.ending == :rejected { real.apply(:review(:billing, :reject)) }
    if real.latest_status(:billing) is :applying(_) { return }
    expect is_held_after(real, uses)
  }
}

// Two stores that differ only in that `other` has also been sent inventories that weren't accepted.
type Twins { plain: Real, other: Real }

fn Twins.apply(edit self, steps: [Step]) {
  for step in steps {
    @plain.apply(step)
    @other.apply(step)
  }
}

fn Twins.undergo(edit self, event: Event) {
  is_review = event is :approve | :approve_and_sweep
  if not is_review or held_key(@plain) == held_key(@other) { @apply(steps_of(event)) }
}

fn held_key(real: Real) -> InventoryKey? {
  real.state.inventories.find(it => it.held, "billing").map(((key, _)) => key)
}

// Sends an inventory to `other` alone, unless it would be accepted.
fn Twins.attempt(edit self, listed: Choice, ending: Ending) {
  var after = copy @other
  after.apply(:begin(:billing))
  for step in pages_of(listed) { after.apply(step) }
  if ending != :unfinished { after.apply(:finish(:billing, 2)) }
  if ending == :rejected { after.apply(:review(:billing, :reject)) }
  if after.latest_status(:billing) is not :applying(_) { @other = after }
}

// Links come and go between and after the attempts, and while the last inventory is open.
data Story {
  attached: Choice,
  first: Choice?,
  attempts: [(Choice, Ending, Event); 2],
  last: Choice,
  while_open: (Event, Event),
}

fn expect_no_help(story: Story) {
  Story { attached, first, attempts, last, while_open } = story
  empty = Real.with_files()
  var twins = Twins { plain: copy empty, other: empty }
  twins.apply(all_chosen(attached).map(use => Step.attach(:billing, use)))
  if first is some(listed) {
    twins.apply([:begin(:billing)])
    twins.apply(pages_of(listed) + [:finish(:billing, 2)])
  }

  for (attempt, ending, event) in attempts {
    twins.attempt(attempt, ending)
    twins.undergo(event)

    // A broken export tends to list the same again.
    for listed in [attempt, last] {
      var next = copy twins
      next.apply([:begin(:billing)])
      next.undergo(while_open.0)
      next.apply(pages_of(listed))
      next.undergo(while_open.1)
      next.apply([:finish(:billing, 2)])
      if next.plain.latest_status(:billing) is :held {
        expect next.other.latest_status(:billing) is :held
      }
    }
  }
}

// Few stories have an inventory that's near the limit, so each run tries several.
test "an inventory that's held is still held if others were sent first and not accepted" (
  stories: [Story; 10],
) {
  for story in stories { expect_no_help(story) }
}

test "a baseline falls with the links, so adoptions can't make up for those that have gone" {
  var real = Real.with_files()
  for file in 0..=1 { real.apply(:attach(:billing, Use { record: :first, file })) }
  real.apply(:begin(:billing))
  real.apply(:detach(:billing, Use { record: :first, file: 1 }))
  uses: Uses = [Use { record: :second, file: 2 }]
  real.apply(:whole_inventory(:billing, uses))
  expect real.latest_status(:billing) is :held and is_held_after(real, uses)
}
