import server/scenarios { day, move_clock }
import ./scene {
  approve_and_wait, begin_inventory, client, link, link_path, new_confirmed_orphan, new_file,
  new_orphan, own_list, purge_as, send_inventory, send_page, status_of, unlink, with_grace,
  with_server,
}

with scenarios

test "a reference to an unknown or purged file is reported as dangling" {
  with_server(() => {
    (kept, purged) = (new_file(), new_confirmed_orphan())
    link("billing", "a", kept)
    move_clock(day * 30)
    _ = purge_as("olga", [purged])

    inventory = begin_inventory("billing")
    _ = send_page(inventory, 1, [("a", kept), ("b", purged), ("c", "no such id")])
    reply = send_page(inventory, 2, [("c", "no such id")])
    expect reply.int_at("pages") == 2 and reply.int_at("references") == 4
    expect reply.int_at("dangling") == 2 and reply.int_at("adopted") == 0

    report = client(each("billing", "olga")).get("{inventory.path}/dangling")
    expect report.text_at("items.0.file") == purged and report.text_at("items.0.reason") == "purged"
    expect report.text_at("items.1.record") == "c"
      and report.text_at("items.1.reason") == "unknown_file"
  })
}

test "a listed file that wasn't linked is adopted at once, even an orphan" {
  with_server(() => {
    id = if each(true, false) { new_orphan() } else { new_file() }
    inventory = begin_inventory("crm")
    expect send_page(inventory, 1, [("r", id)]).int_at("adopted") == 1
    expect status_of(id) == "attached"
    expect client("crm").get("{inventory.path}/adopted").text_at("items.0.file") == id
  })
}

test "a page can be sent again, but not changed" {
  with_server(() => {
    inventory = begin_inventory("billing")
    for _ in 0..2 {
      expect send_page(inventory, 1, [("a", "x")]).int_at("references") == 1
    }

    expect send_page(inventory, 1, [("b", "x")]).text_at("error") == "page_differs"
  })
}

test "a page has to be well formed" {
  with_server(() => {
    inventory = begin_inventory("billing")
    expect client("billing").put("{inventory.path}/pages/1", "\{}").status() == 400
    expect send_page(inventory, 1, [("", "x")]).status() == 400
    expect send_page(inventory, 1, List.filled(1_001, ("a", "x"))).status() == 400
    expect send_page(inventory, 0, []).status() == 404
    expect client("billing").get(inventory.path).int_at("pages") == 0
  })
}

test "beginning an inventory abandons the application's unfinished one" {
  with_server(() => {
    (first, others) = (begin_inventory("billing"), begin_inventory("crm"))
    _ = begin_inventory("billing")
    expect send_page(first, 1, []).text_at("error") == "not_open"
    expect send_page(others, 1, []).status() == 200

    listed = client("billing").get("/apps/billing/inventories")
    expect listed.int_at("items.size") == 2 and listed.int_at("items.0.number") == 2
    expect listed.text_at("items.0.status") == "open"
      and listed.text_at("items.1.status") == "abandoned"
  })
}

test "only its application writes an inventory, and only operators also read it" {
  with_server(() => {
    inventory = begin_inventory("billing")
    for name in ["crm", "ann", "olga"] {
      expect client(name).post("/apps/billing/inventories", "").status() == 403
      expect client(name).put("{inventory.path}/pages/1", `{"references":[]}`).status() == 403
      for path in ["/apps/billing/inventories", "{inventory.path}", "{inventory.path}/dangling"] {
        expect client(name).get(path).status() == if name == "olga" { 200 } else { 403 }
      }
    }
  })
}

test "an idempotency key begins just one inventory for each application" {
  with_grace("1s", () => {
    for app in ["billing", "billing", "crm"] {
      reply = client(app).with_header("idempotency-key", "k").post("/apps/{app}/inventories", "")
      expect reply.status() == 201 and reply.int_at("number") == 1 and reply.text_at("app") == app
      listed = client(app).get("/apps/{app}/inventories")
      expect listed.int_at("items.size") == 1 and listed.text_at("items.0.status") == "open"
    }
  })
}

test "a record that a path can't name is linked and let go by inventories" {
  with_grace("1s", () => {
    id = new_file()
    refusal = client("billing").put(link_path("billing", "a%2F..%2Fb", id), "")
    expect refusal.status() == 400 and refusal.text_at("error") == "odd_path"
    first = send_inventory([("a/../b", id)])
    expect client("billing").get(first.path).int_at("adopted") == 1

    second = begin_inventory("billing")
    expect scene.finish(second, 0).text_at("status") == "held"
    approve_and_wait(second)
    shown = client("olga").get("/files/{id}")
    expect shown.text_at("status") == "orphan"
      and shown.json_at("orphan.waiting_on") == `["billing"]`
    expect shown.text_at("orphan.last_link.record") == "a/../b"
    expect shown.int_at("orphan.last_link.inventory") == 2
  })
}

test "a page that was read before a detach brings the link back, even if it's never finished" {
  with_grace("1s", () => {
    id = new_file()
    link("billing", "r", id)
    first = begin_inventory("billing")
    unlink("billing", "r", id)
    expect own_list("billing") == [id]
    expect send_page(first, 1, [("r", id)]).int_at("adopted") == 1
    _ = begin_inventory("billing")
    expect status_of(id) == "attached" and own_list("billing").is_empty()
  })
}
