import server/scenarios { count_files_containing, day, move_clock, wait }
import ./inventories { Reference, References }
import ./scene { begin_inventory, client, finish, link, new_file, send_page, with_server }

with scenarios

test "an application's latest 30 inventories are kept, along with one that's still held" {
  with_server(() => {
    link("billing", "r", new_file())
    oldest = begin_inventory("billing")
    for page in 1..=2 {
      _ = send_page(oldest, page, List.filled_by(600, i => ("{page}.{i}", "lost-long-ago")))
    }

    held = begin_inventory("billing")
    _ = finish(held, 0)
    for _ in 3..=30 { _ = begin_inventory("billing") }
    expect client("billing").get(oldest.path).int_at("dangling") == 1_200

    expect count_files_containing("lost-long-ago") > 0

    for _ in 31..=32 { _ = begin_inventory("billing") }
    expect client("billing").get(oldest.path).status() == 404
    expect client("billing").get(held.path).text_at("status") == "held"
    expect client("billing").get("/apps/billing/inventories").int_at("items.size") == 31

    // The store erases removed rows from its files within a day.
    wait(5s)
    move_clock(day)
    wait(10m)
    expect count_files_containing("lost-long-ago") == 0
  })
}

test "discarding an inventory removes all of its rows, and none of the next one's" {
  var state = State {}, tx = saved_state.fake_tx("billing", Moment.epoch())
  for number in 1..=31 {
    _ = inventories.begin(edit state, tx)
    if number > 2 { continue }
    for page in 1..=2 {
      references: References =
        List.filled_by(600, i => Reference { record: "{page}.{i}", file: "x" })
      inventories.add_page(edit state, tx, number, page, references)
    }
  }

  for _ in 0..2 { discard_batch(edit state, edit tx, ("billing", 1)) }
  expect state.inventories.size() == 30 and not state.inventories.has(("billing", 1))
  expect state.findings.size() == 1_200 and state.findings.count_under(("billing", 2)) == 1_200
  expect state.pages.size() == 2 and state.pages.count_under(("billing", 2)) == 2
}
