import tasks
import server/scenarios { count_files_containing, day, move_clock, set_disk_fault, start, wait }
import ./inventories { Counts, Page, Reference, References }
import ./retention_scene { begin_more, expect_first_outlasts_second, expect_in_brief, report }
import ./scene {
  Begun, approve_and_wait, begin_inventory, client, finish, link, link_new_files, new_file,
  purge_as, review_as, send_inventory, send_page, wait_until_applied, with_grace, with_server,
}

with scenarios

// Billing's first inventory has one item in each report, and is the oldest of 30. It has dropped
// r0's link to this file.
fn send_thirty(after_drop: fn(Text)) -> (Begun, Text) {
  linked = link_new_files(20)
  ((_, dropped), (_, moved)) = (linked[0], linked[1])
  references: List<(Text, Text)> = copy linked[1..] + [("r20", moved)]
  first = send_inventory(references + [("r21", "lost")])
  after_drop(dropped)
  for _ in 2..=30 { _ = send_inventory(references) }
  (first, dropped)
}

test "an application's latest 30 inventories are kept, along with one that's still held" {
  with_server(() => {
    link("billing", "r", new_file())
    oldest = begin_inventory("billing")
    for page in 1..=2 {
      _ = send_page(oldest, page, List.filled_by(600, i => ("{page}.{i}", "lost-long-ago")))
    }

    held = begin_inventory("billing")
    _ = finish(held, 0)
    for _ in 3..=30 { _ = begin_inventory("billing") }
    expect client("billing").get(oldest.path).int_at("dangling") == 1_200

    expect count_files_containing("lost-long-ago") > 0

    for _ in 31..=32 { _ = begin_inventory("billing") }
    expect client("billing").get(oldest.path).status() == 404
    expect client("billing").get(held.path).text_at("status") == "held"
    expect client("billing").get("/apps/billing/inventories").int_at("items.size") == 31

    // The store erases removed rows from its files within a day.
    wait(5s)
    move_clock(day)
    wait(10m)
    expect count_files_containing("lost-long-ago") == 0
  })
}

test "discarding an inventory removes all of its rows, and none of the next one's" {
  var state = State {}, tx = saved_state.fake_tx("billing", Moment.epoch())
  for number in 1..=31 {
    _ = inventories.begin(edit state, tx)
    if number > 2 { continue }
    for page in 1..=2 {
      references: References =
        List.filled_by(600, i => Reference { record: "{page}.{i}", file: "x" })
      inventories.add_page(edit state, tx, number, page, references)
    }
  }

  for _ in 0..2 { discard_batch(edit state, edit tx, ("billing", 1)) }
  expect state.inventories.size() == 30 and not state.inventories.has(("billing", 1))
  expect state.findings.size() == 1_200 and state.findings.count_under(("billing", 2)) == 1_200
  expect state.pages.size() == 2 and state.pages.count_under(("billing", 2)) == 2
}

test "a drop's record outlasts the purge, and goes at the first inventory after its protection" {
  with_grace("5s", () => {
    references = link_new_files(20)
    (_, id) = references[0]
    first = send_inventory(references[1..])
    _ = send_inventory(references[1..])
    begin_more(29)

    wait(6s)
    expect purge_as("olga", [id]).text_at("purged.0") == id
    begin_more(1)
    expect report(first, "dropped").text_at("items.0.file") == id

    wait(5s)
    _ = begin_inventory("crm")
    expect report(first, "dropped").text_at("items.0.file") == id
    begin_more(1)
    expect client("billing").get(first.path).status() == 404
    expect report(first, "dropped").status() == 404
  })
}

test "a later change of GRACE doesn't shorten a protection" {
  with_grace("1h", () => {
    first = send_inventory(link_new_files(20)[1..])
    start(["GRACE=1s"])
    wait(3s)
    begin_more(30)
    expect_in_brief(first, dropped: 1)
  })
}

test "a later change of GRACE doesn't lengthen a protection" {
  with_grace("1s", () => {
    first = send_inventory(link_new_files(20)[1..])
    start(["GRACE=1h"])
    wait(3s)
    begin_more(30)
    expect client("billing").get(first.path).status() == 404
  })
}

test "the protection of an inventory that was held is counted from its drops" {
  with_grace("5s", () => {
    _ = link_new_files(20)
    first = begin_inventory("billing")
    expect finish(first, 0).text_at("status") == "held"
    wait(11s)
    approve_and_wait(first)
    begin_more(30)
    expect client("billing").get(first.path).text_at("review.by") == "olga"
    expect_in_brief(first, dropped: 20)
  })
}

test "a second drop leaves the longer of the two protections" {
  noon = Moment.epoch() + 12h
  for (dropped_at, grace, until) in [
    (noon + 1h, 1h, noon + 3h),
    (noon + 1h, 1s, noon + 2h),
    (noon - 1h, 1h, noon + 2h),
    (noon, 24h * 36_500, noon + 24h * 73_000),
  ] {
    var inventory = Inventory { begun_at: noon }
    protect(edit inventory, noon, 1h)
    protect(edit inventory, dropped_at, grace)
    expect inventory.protected_until == until
  }
}

test "an old inventory that dropped a link is kept in brief, whoever has linked the file since" {
  with_grace("1h", () => {
    is_rescued = each(false, true)
    (first, dropped) = send_thirty(id => if is_rescued { link("crm", "c", id) })
    expect_first_outlasts_second(first, dropped)
  })
}

// The replies to the requests about an inventory, other than for its details and reports.
fn other_replies(inventory: Begun) -> List<(Int, Text)> {
  replies = [
    finish(inventory, 1),
    finish(inventory, 2),
    send_page(inventory, 1, []),
    review_as("olga", inventory, "approve"),
    report(inventory, "missing"),
  ]

  replies.map(reply => (reply.status(), reply.body))
}

test "other requests about an inventory in brief are answered as before" {
  with_grace("1h", () => {
    first = send_inventory(link_new_files(20)[1..])
    before = other_replies(first)
    expect before.map(((status, _)) => status) == [200, 409, 409, 409, 200]
    begin_more(30)
    wait(5s)
    expect other_replies(first) == before
  })
}

test "whatever fails or overlaps, an inventory in brief keeps its drop and frees the rest" {
  with_server(() => {
    link("billing", "r", new_file())
    first = begin_inventory("billing")
    _ = send_page(first, 1, [("s", "lost-long-ago")])
    _ = finish(first, 1)
    _ = review_as("olga", first, "approve")
    wait_until_applied(first)
    details = client("billing").get(first.path).body
    begin_more(29)
    expect count_files_containing("lost-long-ago") > 0

    simulate(() => {
      (_, _, shown) = tasks.all(
        () => client("billing").post("/apps/billing/inventories", ""),
        () => client("billing").post("/apps/billing/inventories", ""),
        () => client("olga").get(first.path),
      )

      if shown.end is :status(200) { expect shown.body == details }
      wait(1s)
    })

    begin_more(1)
    wait(2m)
    move_clock(day)
    wait(10m)
    expect count_files_containing("lost-long-ago") == 0
    expect_in_brief(first, dropped: 1)
    expect client("billing").get(first.path).body == details
  })
}

// Billing's inventories 1 and 2 each have this many pages and items in each report, and the first
// has just been put in brief.
fn with_one_in_brief(pages: Int, dangling: Int, adopted: Int) -> State {
  var state = State {}, tx = saved_state.fake_tx("billing", Moment.epoch())
  for _ in 1..=30 { _ = inventories.begin(edit state, tx) }
  for number in 1..=2 {
    for page in 1..=pages {
      state.pages.put(("billing", number, page), Page { sha256: [0; 32] })
    }

    for (kind, size) in [(Report.dangling, dangling), (Report.adopted, adopted), (:dropped, 3)] {
      for i in 0..size {
        inventories.report(edit state, number, kind, ("billing", "r{i}", "f"))
      }
    }
  }

  _ = state.inventories.update(("billing", 1), inventory => protect(edit inventory, tx.now, 1h))
  _ = inventories.begin(edit state, tx)
  state
}

test "trimming an inventory removes all of its rows but its drops, and none of the next one's" {
  (pages, dangling, adopted) = each((1_200, 1, 1), (1, 1_200, 1), (1, 1, 1_200), (1, 1_000, 0))
  var state = with_one_in_brief(pages, dangling, adopted)
  var tx = saved_state.fake_tx("", Moment.epoch())
  for _ in 0..2 {
    expect inventories.find(state, ("billing", 1)).trim_at is not none
    trim_batch(edit state, edit tx, ("billing", 1))
    _ = inventories.begin(edit state, saved_state.fake_tx("billing", tx.now))
  }

  first = inventories.find(state, ("billing", 1))
  expect first.trim_at is none and first.brief == Counts { pages, dangling, adopted }
  expect state.findings.count_under(("billing", 1, Report.dropped.name)) == 3
  expect state.findings.size() == 3 + (dangling + adopted + 3) and state.pages.size() == pages
}

test "an inventory can be discarded while it's still being trimmed" {
  var state = with_one_in_brief(pages: 1, dangling: 2_500, adopted: 1)
  var tx = saved_state.fake_tx("billing", Moment.epoch())
  trim_batch(edit state, edit tx, ("billing", 1))
  tx = saved_state.fake_tx("billing", Moment.epoch() + 2h)
  _ = inventories.begin(edit state, tx)
  discard_batch(edit state, edit tx, ("billing", 1))
  trim_batch(edit state, edit tx, ("billing", 1))
  discard_batch(edit state, edit tx, ("billing", 1))
  expect not state.inventories.has(("billing", 1))
  expect state.findings.count_under(("billing", 1)) + state.pages.count_under(("billing", 1)) == 0
}

test "the server still starts on a full disk" {
  with_grace("1h", () => {
    first = send_inventory(link_new_files(20)[1..])
    set_disk_fault(:full, optional: true)
    start([])
    expect report(first, "dropped").int_at("items.size") == 1
  })
}
