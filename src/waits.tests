import server/scenarios { kill, move_clock, day, start }
import ./scene {
  begin_inventory, client, finish, link, link_twenty, new_file, new_orphan, review_as,
  send_inventory, send_page, status_of, unlink, wait_until_applied, with_grace,
}

with scenarios

// The JSON of an orphan's `waiting_on`.
fn waits_of(id: Str) -> Text {
  client("olga").get("/files/{id}").json_at("orphan.waiting_on")
}

test "a file waits on each application that let go of it, until that one's next inventory" {
  with_grace("1s", () => {
    id = new_file()
    for app in ["crm", "billing"] { link(app, "r", id) }
    for app in ["crm", "billing"] { unlink(app, "r", id) }
    move_clock(day * 400)
    expect waits_of(id) == `["billing","crm"]`
    shown = client("ann").get("/files/{id}")
    expect shown.text_at("status") == "orphan"
    expect not shown.contains("billing") and not shown.contains("crm")

    _ = send_inventory([], "crm")
    expect waits_of(id) == `["billing"]`
  })
}

test "a wait can end before the file is an orphan" {
  with_grace("1s", () => {
    id = new_file()
    for app in ["crm", "billing"] { link(app, "r", id) }
    unlink("crm", "r", id)
    _ = send_inventory([], "crm")
    unlink("billing", "r", id)
    expect waits_of(id) == `["billing"]`
  })
}

test "a wait starts with the last of an application's own links, and outlasts another's rescue" {
  with_grace("1s", () => {
    id = new_file()
    for record in ["r", "s"] { link("billing", record, id) }
    unlink("billing", "r", id)
    _ = send_inventory([("s", id)])
    unlink("billing", "s", id)
    expect waits_of(id) == `["billing"]`

    link("crm", "r", id)
    unlink("crm", "r", id)
    expect waits_of(id) == `["billing","crm"]`
  })
}

test "only an accepted inventory that began after the loss ends a wait" {
  with_grace("1s", () => {
    references = link_twenty()
    (_, id) = references[0]
    (ten, nine) = (references[1..11], references[11..])
    first = begin_inventory("billing")
    unlink("billing", "r0", id)
    _ = send_page(first, 1, references[1..])
    _ = finish(first, 1)
    wait_until_applied(first)
    expect waits_of(id) == `["billing"]`

    _ = send_page(begin_inventory("billing"), 1, references[1..])
    expect waits_of(id) == `["billing"]`

    third = begin_inventory("billing")
    _ = send_page(third, 1, ten)
    expect finish(third, 1).text_at("status") == "held"
    expect review_as("olga", third, "reject").status() == 200
    expect waits_of(id) == `["billing"]`

    fourth = begin_inventory("billing")
    _ = send_page(fourth, 1, ten)
    expect finish(fourth, 1).text_at("status") == "held"
    expect waits_of(id) == `["billing"]`

    fifth = begin_inventory("billing")
    expect review_as("olga", fourth, "approve").status() == 200
    wait_until_applied(fourth)
    expect waits_of(id) == "[]"
    for (_, dropped) in nine { expect waits_of(dropped) == `["billing"]` }

    _ = send_page(fifth, 1, ten)
    _ = finish(fifth, 1)
    wait_until_applied(fifth)
    for (_, dropped) in nine { expect waits_of(dropped) == `["billing"]` }

    _ = send_inventory(ten)
    for (_, dropped) in nine { expect waits_of(dropped) == "[]" }
  })
}

test "a wait stays ended once its inventory is discarded, and a later loss starts a new one" {
  with_grace("1s", () => {
    id = new_orphan()
    first = send_inventory([])
    for _ in 0..31 { _ = begin_inventory("billing") }
    for is_restarted in [false, true] {
      if is_restarted {
        kill()
        start([])
      }

      expect client("billing").get(first.path).status() == 404
      expect waits_of(id) == "[]"
    }

    link("billing", "r", id)
    unlink("billing", "r", id)
    expect waits_of(id) == `["billing"]`
  })
}

test "an upload that was never attached waits on nobody" {
  with_grace("1s", () => {
    reply = client("olga").post("/unattached/{new_file()}/set-aside", "")
    expect reply.json_at("orphan.waiting_on") == "[]"
  })
}
