// README.md's way out of full memory. A simulated shortage takes the store's reserve too, so it has
// to end before the correct inventory begins. test/broken_export.py sends one while memory is full.
// Each run of the broken export lists one stored file, under records that are new in that run.
import runtime
import server/scenarios { wait }
import ./history_steps { Ending }
import ./scene {
  Begun, Reference, approve_and_wait, begin_inventory, begin_with, client, finish, link_new_files,
  new_file, references_to, review_as, send_page, status_of, wait_until_applied, with_server,
}

with scenarios

fn links_of_billing() -> Int { client("olga").get("/apps").int_at("items.0.links") }

fn expect_no_room(inventory: Begun, page: Int, references: [Reference]) {
  runtime.simulate_memory_shortage(true)
  expect send_page(inventory, page, references).status() == 507
  runtime.simulate_memory_shortage(false)
}

// README.md's steps 2 and 3.
fn take_way_out(pages: [List<Reference>]) -> Begun {
  inventory = begin_with(pages)
  is_held = finish(inventory, pages.size).text_at("status") == "held"
  if is_held { approve_and_wait(inventory) } else { wait_until_applied(inventory) }
  inventory
}

test "a correct inventory drops a broken export's links, whichever run filled memory" {
  with_server(() => {
    good = link_new_files(20)
    has_earlier_run = each(false, true)
    if has_earlier_run {
      earlier = begin_with([references_to(new_file(), "1-", 50)])
      expect finish(earlier, 1).text_at("status") == "held"
    }

    last = begin_with([references_to(new_file(), "2-", 50)])
    expect_no_room(last, 2, [("one more", good[0].1)])
    correct = take_way_out([good])
    expect client("olga").get(correct.path).int_at("dropped") == 50 * (1 + Int(has_earlier_run))
    expect links_of_billing() == 20
  })
}

test "new links that don't fit are left out, and adopted once the bad ones have gone" {
  with_server(() => {
    good = link_new_files(20)
    new: List<Reference> = [("new", new_file())]
    _ = begin_with([references_to(new_file(), "1-", 50)])
    expect_no_room(begin_inventory("billing"), 1, good + new)
    _ = take_way_out([good])
    expect status_of(new[0].1) == "unattached"

    _ = take_way_out([good + new])
    expect links_of_billing() == 21
  })
}

type Count = Size where it <= 30
type Cut = Int where 0 <= it <= 20

// A run may list some of the good links too, and is then accepted if it lists nearly all of them.
data Run { bad: Count, good: Cut, ending: Ending }

test "after any broken runs, the way out leaves just the good links and drops none of them" (
  runs: [Run; 3],
  cut: Cut,
  has_dangling: Bool,
) {
  with_server(() => {
    good = link_new_files(20)
    for at, run in runs {
      inventory = begin_with([references_to(new_file(), "{at}-", run.bad)])
      _ = send_page(inventory, 2, good[..run.good])
      if run.ending != :unfinished { _ = finish(inventory, 2) }
      if run.ending == :rejected { _ = review_as("olga", inventory, "reject") }
    }

    // What an accepted run has dropped is a new link again, which has to wait for room.
    wait(5s)
    linked = good.filter(((_, id)) => status_of(id) == "attached")
    dangling: List<Reference> = if has_dangling { [("r", "lost")] } else { [] }
    _ = take_way_out([copy linked.first_items(cut), dangling, linked])
    expect links_of_billing() == linked.size
    for (_, id) in linked { expect status_of(id) == "attached" }
  })
}
