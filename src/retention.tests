import server/scenarios { stored_rows, wait }
import ./scene { begin_inventory, client, finish, link, new_file, send_page, with_server }

with scenarios

test "an application's latest 30 inventories are kept, along with one that's still held" {
  with_server(() => {
    link("billing", "r", new_file())
    oldest = begin_inventory("billing")
    for page in 1..=2 {
      _ = send_page(oldest, page, List.filled_by(600, i => ("{page}.{i}", "x")))
    }

    held = begin_inventory("billing")
    _ = finish(held, 0)
    for _ in 3..=30 { _ = begin_inventory("billing") }
    expect client("billing").get(oldest.path).int_at("dangling") == 1_200

    for _ in 31..=32 { _ = begin_inventory("billing") }
    expect client("billing").get(oldest.path).status() == 404
    expect client("billing").get(held.path).text_at("status") == "held"
    expect client("billing").get("/apps/billing/inventories").int_at("items.size") == 31
    wait(5s)
    expect stored_rows("inventories").size == 31
    expect stored_rows("findings").is_empty() and stored_rows("pages").is_empty()
  })
}
