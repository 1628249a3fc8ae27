// README.md's way out of full memory. A simulated shortage takes the store's reserve too, so it has
// to end before the correct inventory begins. test/broken_export.py sends one while memory is full.
import runtime
import server/scenarios { wait }
import ./scene {
  Begun, begin_inventory, client, finish, link_twenty, new_file, review_as, send_page, status_of,
  wait_until_applied, with_server,
}

with scenarios

fn links_of_billing() -> Int { client("olga").get("/apps").int_at("items.0.links") }

// A broken export lists one stored file under records that are new in each run.
fn broken_run(run: Int, count: Size) -> Begun {
  (id, inventory) = (new_file(), begin_inventory("billing"))
  expect send_page(inventory, 1, List.filled_by(count, i => ("{run}-{i}", id))).status() == 200
  inventory
}

fn expect_no_room(inventory: Begun, page: Int, references: [(Text, Text)]) {
  runtime.simulate_memory_shortage(true)
  expect send_page(inventory, page, references).status() == 507
  runtime.simulate_memory_shortage(false)
}

fn send_and_approve(pages: [List<(Text, Text)>]) -> Begun {
  inventory = begin_inventory("billing")
  for at, page in pages { expect send_page(inventory, at + 1, page).status() == 200 }
  if finish(inventory, pages.size).text_at("status") == "held" {
    expect review_as("olga", inventory, "approve").status() == 200
  }

  wait_until_applied(inventory)
  inventory
}

test "a correct inventory drops a broken export's links, whichever run filled memory" {
  with_server(() => {
    good = link_twenty()
    has_earlier_run = each(false, true)
    if has_earlier_run {
      expect finish(broken_run(1, 50), 1).text_at("status") == "held"
    }

    expect_no_room(broken_run(2, 50), 2, [("one more", good[0].1)])
    correct = send_and_approve([good])
    expect client("olga").get(correct.path).int_at("dropped") == 50 * (1 + Int(has_earlier_run))
    expect links_of_billing() == 20
  })
}

test "new links that don't fit are left out, and adopted once the bad ones have gone" {
  with_server(() => {
    good = link_twenty()
    new: List<(Text, Text)> = [("new", new_file())]
    _ = broken_run(1, 50)
    expect_no_room(begin_inventory("billing"), 1, good + new)
    _ = send_and_approve([good])
    expect status_of(new[0].1) == "unattached"

    _ = send_and_approve([good + new])
    expect links_of_billing() == 21
  })
}

type Ending = unfinished | finished | rejected
type Count = Size where it <= 30
type Cut = Int where 0 <= it <= 20

// A run may list some of the good links too, and is then accepted if it lists nearly all of them.
data Run { bad: Count, good: Cut, ending: Ending }

test "after any broken runs, the way out leaves just the good links and drops none of them" (
  runs: [Run; 3],
  cut: Cut,
  has_dangling: Bool,
) {
  with_server(() => {
    good = link_twenty()
    for at, run in runs {
      inventory = broken_run(at, run.bad)
      _ = send_page(inventory, 2, good[..run.good])
      if run.ending != :unfinished { _ = finish(inventory, 2) }
      if run.ending == :rejected { _ = review_as("olga", inventory, "reject") }
    }

    // What an accepted run has dropped is a new link again, which has to wait for room.
    wait(5s)
    linked = good.filter(((_, id)) => status_of(id) == "attached")
    dangling: List<(Text, Text)> = if has_dangling { [("r", "lost")] } else { [] }
    _ = send_and_approve([copy linked.first_items(cut), dangling, linked])
    expect links_of_billing() == linked.size
    for (_, id) in linked { expect status_of(id) == "attached" }
  })
}
