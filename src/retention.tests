import server/scenarios { Reply, count_files_containing, day, move_clock, start, wait, wait_for }
import ./inventories { Reference, References }
import ./main
import ./scene {
  Begun, begin_inventory, client, finish, link, new_file, purge_as, review_as, send_page,
  token_settings, with_server,
}

with scenarios

fn with_grace(grace: Str, scene: fn()) {
  scenarios.run(main.main, settings: token_settings() + ["GRACE={grace}"], scene)
}

// Billing attaches 20 new files to the records r0 to r19, one each.
fn link_twenty() -> List<(Text, Text)> {
  references: List<(Text, Text)> = List.filled_by(20, i => ("r{i}", new_file()))
  for (record, id) in references { link("billing", record, id) }
  references
}

fn wait_until_applied(inventory: Begun) {
  wait_for(5s, () => client("billing").get(inventory.path).text_at("status") == "applied")
}

fn send_inventory(references: [(Text, Text)]) -> Begun {
  inventory = begin_inventory("billing")
  expect send_page(inventory, 1, references).status() == 200
  expect finish(inventory, 1).status() == 200
  wait_until_applied(inventory)
  inventory
}

fn begin_more(count: Int) {
  for _ in 0..count { _ = begin_inventory("billing") }
}

fn report(inventory: Begun, name: Str) -> Reply { client("billing").get("{inventory.path}/{name}") }

test "an application's latest 30 inventories are kept, along with one that's still held" {
  with_server(() => {
    link("billing", "r", new_file())
    oldest = begin_inventory("billing")
    for page in 1..=2 {
      _ = send_page(oldest, page, List.filled_by(600, i => ("{page}.{i}", "lost-long-ago")))
    }

    held = begin_inventory("billing")
    _ = finish(held, 0)
    for _ in 3..=30 { _ = begin_inventory("billing") }
    expect client("billing").get(oldest.path).int_at("dangling") == 1_200

    expect count_files_containing("lost-long-ago") > 0

    for _ in 31..=32 { _ = begin_inventory("billing") }
    expect client("billing").get(oldest.path).status() == 404
    expect client("billing").get(held.path).text_at("status") == "held"
    expect client("billing").get("/apps/billing/inventories").int_at("items.size") == 31

    // The store erases removed rows from its files within a day.
    wait(5s)
    move_clock(day)
    wait(10m)
    expect count_files_containing("lost-long-ago") == 0
  })
}

test "discarding an inventory removes all of its rows, and none of the next one's" {
  var state = State {}, tx = saved_state.fake_tx("billing", Moment.epoch())
  for number in 1..=31 {
    _ = inventories.begin(edit state, tx)
    if number > 2 { continue }
    for page in 1..=2 {
      references: References =
        List.filled_by(600, i => Reference { record: "{page}.{i}", file: "x" })
      inventories.add_page(edit state, tx, number, page, references)
    }
  }

  for _ in 0..2 { discard_batch(edit state, edit tx, ("billing", 1)) }
  expect state.inventories.size() == 30 and not state.inventories.has(("billing", 1))
  expect state.findings.size() == 1_200 and state.findings.count_under(("billing", 2)) == 1_200
  expect state.pages.size() == 2 and state.pages.count_under(("billing", 2)) == 2
}

test "a drop's record outlasts the purge, and goes at the first inventory after its protection" {
  with_grace("5s", () => {
    references = link_twenty()
    (_, id) = references[0]
    first = send_inventory(references[1..])
    begin_more(30)

    wait(6s)
    expect purge_as("olga", [id]).text_at("purged.0") == id
    begin_more(1)
    expect report(first, "dropped").text_at("items.0.file") == id

    wait(5s)
    _ = begin_inventory("crm")
    expect report(first, "dropped").text_at("items.0.file") == id
    begin_more(1)
    expect client("billing").get(first.path).status() == 404
    expect report(first, "dropped").status() == 404
  })
}

test "a later change of GRACE doesn't shorten a protection" {
  with_grace("1h", () => {
    first = send_inventory(link_twenty()[1..])
    start(["GRACE=1s"])
    wait(3s)
    begin_more(30)
    expect report(first, "dropped").int_at("items.size") == 1
  })
}

test "a later change of GRACE doesn't lengthen a protection" {
  with_grace("1s", () => {
    first = send_inventory(link_twenty()[1..])
    start(["GRACE=1h"])
    wait(3s)
    begin_more(30)
    expect client("billing").get(first.path).status() == 404
  })
}

test "the protection of an inventory that was held is counted from its drops" {
  with_grace("5s", () => {
    _ = link_twenty()
    first = begin_inventory("billing")
    expect finish(first, 0).text_at("status") == "held"
    wait(11s)
    expect review_as("olga", first, "approve").status() == 200
    wait_until_applied(first)
    begin_more(30)
    expect client("billing").get(first.path).text_at("review.by") == "olga"
    expect report(first, "dropped").int_at("items.size") == 20
  })
}

test "a second drop leaves the longer of the two protections" {
  noon = Moment.epoch() + 12h
  for (dropped_at, grace, until) in [
    (noon + 1h, 1h, noon + 3h),
    (noon + 1h, 1s, noon + 2h),
    (noon - 1h, 1h, noon + 2h),
    (noon, 24h * 36_500, noon + 24h * 73_000),
  ] {
    var inventory = Inventory { begun_at: noon }
    protect(edit inventory, noon, 1h)
    protect(edit inventory, dropped_at, grace)
    expect inventory.protected_until == until
  }
}
