import json
import tasks
import server/scenarios { day, kill, move_clock, start, wait }
import ./scene {
  approve_and_wait, begin_inventory, client, confirm, finish, ids_in, link, link_new_files,
  link_path, new_file, new_orphan, own_list, purge_as, purge_without, reasons, review_as,
  send_inventory, send_page, status_of, token, unconfirmed_by, unlink, wait_until_applied, waits_of,
  with_grace,
}

with scenarios

test "a file waits on each application that let go of it, until that one's next inventory" {
  with_grace("1s", () => {
    id = new_file()
    for app in ["crm", "billing"] { link(app, "r", id) }
    for app in ["crm", "billing"] { unlink(app, "r", id) }
    move_clock(day * 400)
    expect waits_of(id) == `["billing","crm"]`
    shown = client("ann").get("/files/{id}")
    expect shown.text_at("status") == "orphan"
    expect not shown.contains("billing") and not shown.contains("crm")

    _ = send_inventory([], "crm")
    expect waits_of(id) == `["billing"]`
  })
}

test "a wait can end before the file is an orphan" {
  with_grace("1s", () => {
    id = new_file()
    for app in ["crm", "billing"] { link(app, "r", id) }
    unlink("crm", "r", id)
    _ = send_inventory([], "crm")
    unlink("billing", "r", id)
    expect waits_of(id) == `["billing"]`
  })
}

test "a wait starts with the last of an application's own links, and outlasts another's rescue" {
  with_grace("1s", () => {
    id = new_file()
    for record in ["r", "s"] { link("billing", record, id) }
    unlink("billing", "r", id)
    _ = send_inventory([("s", id)])
    unlink("billing", "s", id)
    expect waits_of(id) == `["billing"]`

    link("crm", "r", id)
    unlink("crm", "r", id)
    expect waits_of(id) == `["billing","crm"]`
  })
}

test "only an accepted inventory that began after the loss ends a wait" {
  with_grace("1s", () => {
    references = link_new_files(20)
    (_, id) = references[0]
    (ten, nine) = (references[1..11], references[11..])
    first = begin_inventory("billing")
    unlink("billing", "r0", id)
    _ = send_page(first, 1, references[1..])
    _ = finish(first, 1)
    wait_until_applied(first)
    expect waits_of(id) == `["billing"]`

    _ = send_page(begin_inventory("billing"), 1, references[1..])
    expect waits_of(id) == `["billing"]`

    third = begin_inventory("billing")
    _ = send_page(third, 1, ten)
    expect finish(third, 1).text_at("status") == "held"
    expect review_as("olga", third, "reject").status() == 200
    expect waits_of(id) == `["billing"]`

    fourth = begin_inventory("billing")
    _ = send_page(fourth, 1, ten)
    expect finish(fourth, 1).text_at("status") == "held"
    expect waits_of(id) == `["billing"]`

    fifth = begin_inventory("billing")
    approve_and_wait(fourth)
    expect waits_of(id) == "[]"
    for (_, dropped) in nine { expect waits_of(dropped) == `["billing"]` }

    _ = send_page(fifth, 1, ten)
    _ = finish(fifth, 1)
    wait_until_applied(fifth)
    for (_, dropped) in nine { expect waits_of(dropped) == `["billing"]` }

    _ = send_inventory(ten)
    for (_, dropped) in nine { expect waits_of(dropped) == "[]" }
  })
}

test "a wait stays ended once its inventory is discarded, and a later loss starts a new one" {
  with_grace("1s", () => {
    id = new_orphan()
    first = send_inventory([])
    begun_at = client("billing").get(first.path).text_at("begun_at")
    wait(1m)
    for _ in 0..31 { _ = begin_inventory("billing") }
    for is_restarted in [false, true] {
      if is_restarted {
        kill()
        start([])
      }

      expect client("billing").get(first.path).status() == 404
      expect waits_of(id) == "[]"
      expect client("olga").get("/apps").json_at("items.0.last_accepted")
        == json.object().put("number", 1).put("begun_at", begun_at).finish()
    }

    link("billing", "r", id)
    unlink("billing", "r", id)
    expect waits_of(id) == `["billing"]`
  })
}

test "an upload that was never attached waits on nobody" {
  with_grace("1s", () => {
    reply = client("olga").post("/unattached/{new_file()}/set-aside", "")
    expect reply.json_at("orphan.waiting_on") == "[]"
  })
}

fn listed(query: Str) -> List<Text> { ids_in(client("olga").get("/orphans?{query}")) }

test "a dropped file isn't purged until the next inventory, which may rescue it" {
  with_grace("1s", () => {
    references = link_new_files(20)
    (_, id) = references[0]
    _ = send_inventory(references[1..])
    grace_ends = client("olga").get("/files/{id}").text_at("orphan.grace_ends")
    wait(2s)
    expect waits_of(id) == `["billing"]` and listed("only_purgeable=true").is_empty()
    expect reasons(purge_as("olga", [id])) == ["unconfirmed"]

    if each(true, false) {
      _ = send_inventory(references)
      expect status_of(id) == "attached"
      return
    }

    _ = send_inventory(references[1..])
    expect waits_of(id) == "[]" and listed("only_purgeable=true") == [id]
    expect client("olga").get("/files/{id}").text_at("orphan.grace_ends") == grace_ends
    expect purge_as("olga", [id]).text_at("purged.0") == id and unconfirmed_by(id) == "[]"
  })
}

// Returns a file of 5 bytes that waits on billing and crm, and one of 7 that waits on crm.
fn let_go_of_two() -> (Text, Text) {
  f = client("ann").post("/files?name=f", "12345", :text).text_at("id")
  g = client("ann").post("/files?name=g", "1234567", :text).text_at("id")
  for app in ["billing", "crm"] { link(app, "r", f) }
  for app in ["billing", "crm"] { unlink(app, "r", f) }
  link("crm", "r", g)
  unlink("crm", "r", g)
  (f, g)
}

test "a purge goes without the word of just the applications that it names, and says so for good" {
  with_grace("5s", () => {
    (f, g) = let_go_of_two()
    for outcome in [purge_without([f, g], ["billing", "crm"]), purge_as("olga", [f, g])] {
      expect reasons(outcome) == ["in_grace_period", "in_grace_period"]
    }

    wait(6s)
    outcome = purge_without([f, g], ["crm"])
    expect outcome.json_at("purged") == "[\"{g}\"]" and reasons(outcome) == ["unconfirmed"]
    expect unconfirmed_by(g) == `["crm"]` and waits_of(f) == `["billing","crm"]`
    expect reasons(purge_without([f], ["billing"])) == ["unconfirmed"]

    names: List<Text> = List.filled_by(101, i => "app-{i}")
    expect purge_without([f], names).status() == 400
    expect reasons(purge_without([f], names[..100])) == ["unconfirmed"]

    expect purge_without([f], ["hr", "crm", "billing"]).text_at("purged.0") == f
    expect unconfirmed_by(f) == `["billing","crm"]`
    expect not client("ann").get("/files/{f}").contains("billing")

    for app in ["billing", "crm"] { confirm(app) }
    kill()
    start([])
    expect reasons(purge_as("olga", [f])) == ["already_purged"]
    expect unconfirmed_by(f) == `["billing","crm"]`
  })
}

test "when a purge races with a finish, it says whether it had the application's word" {
  with_grace("1s", () => {
    id = new_orphan()
    inventory = begin_inventory("billing")
    wait(2s)
    (plain, named, _) = simulate(
      only: [],
      () => tasks.all(
        () => purge_as("olga", [id]),
        () => purge_without([id], ["billing"]),
        () => finish(inventory, 0),
      ),
    )

    expect plain.int_at("purged.size") + named.int_at("purged.size") == 1
    if plain.int_at("purged.size") == 1 { expect unconfirmed_by(id) == "[]" }
  })
}

test "whatever fails or overlaps, an inventory that began before a loss lets no purge through" {
  with_grace("1s", () => {
    id = new_orphan()
    inventory = begin_inventory("billing")
    link("billing", "r", id)
    simulate(() => {
      _ = tasks.all(
        () => client("billing").delete(link_path("billing", "r", id)),
        () => finish(inventory, 0),
        () => {
          wait(2s)
          purge_as("olga", [id])
        },
      )
    })

    _ = client("billing").delete(link_path("billing", "r", id))
    expect finish(inventory, 0).status() == 200
    move_clock(day * 400)
    expect reasons(purge_as("olga", [id])) == ["unconfirmed"]
  })
}

fn apps() -> Text { client("olga").get("/apps").json_at("items") }

test "an operator sees what waits on each application, even one that has lost its token" {
  with_grace("5s", () => {
    (f, g) = let_go_of_two()
    start(["APP_TOKENS=billing:{token("billing")}"])
    expect client("crm").get("/apps/crm/inventories").status() == 401
    expect listed("waiting_on=crm") == [f, g]
    wait(6s)

    billing = `{"app":"billing","links":0,"waiting":{"files":1,"bytes":5}}`
    expect apps() == "[{billing}," + `{"app":"crm","links":0,"waiting":{"files":2,"bytes":12}}]`
    expect listed("waiting_on=crm") == [f, g] and listed("waiting_on=billing") == [f]
    for query in ["waiting_on=hr", "waiting_on=", "waiting_on=crm&only_purgeable=true"] {
      expect listed(query).is_empty()
    }

    _ = purge_without([f, g], ["crm"])
    expect apps() == "[{billing}," + `{"app":"crm","links":0,"waiting":{"files":1,"bytes":5}}]`
    _ = purge_without([f], ["hr", "crm", "billing"])
    expect apps() == "[]"
    for name in ["ann", "billing"] { expect client(name).get("/apps").status() == 403 }
  })
}

// Reads a list to its end, and returns one field of each item on each page.
fn pages_of(path: Str, field: Str = "id", reader: Str = "olga") -> List<List<Text>> {
  var pages = List<List<Text>>(), from = ""
  loop {
    page = json.parse(client(reader).get("{path}&from={from}").body)
    pages.push(page.at("items").items().map(item => item.at(field).text()))
    from = page.at("next").opt_text() else return pages
  }
}

test "the applications are paged in order of name, whatever puts each in the list" {
  with_grace("1s", () => {
    names = ["a", "a1", "b", "c", "d", "e"]
    start(["APP_TOKENS={names.map(name => "{name}:{token(name)}").join(",")}"])
    (kept, orphan) = (new_file(), new_file())
    for app in ["d", "a1", "a"] {
      for record in ["r", "s"] { link(app, record, kept) }
    }

    link("b", "r", orphan)
    unlink("b", "r", orphan)
    for app in ["a", "c"] { _ = begin_inventory(app) }

    // Only a file that's still attached waits on this one.
    link("e", "r", kept)
    unlink("e", "r", kept)
    expect pages_of("/apps?limit=2", "app") == [["a", "a1"], ["b", "c"], ["d"]]
    expect client("olga").get("/apps").int_at("items.1.links") == 2
  })
}

test "only the last page of a list is short, and one inventory ends any number of waits at once" {
  set_time_limit(5m)
  with_grace("1s", () => {
    // These make each item as large as it can be.
    long = "x".repeat(251)
    upload = "/files?name={long}name&media_type={long}type"
    references: List<(Text, Text)> = List.filled_by(2_500, i => {
      ("{long}{i}", client("ann").post(upload, "x", :text).text_at("id"))
    })

    adopting = begin_inventory("billing")
    for at, page in references.chunks(500) { _ = send_page(adopting, at + 1, page) }
    empty = begin_inventory("billing")
    expect finish(empty, 0).text_at("status") == "held"
    expect own_list("billing").is_empty()
    _ = review_as("olga", empty, "approve")
    wait_until_applied(empty)
    unused: List<Text> = List.filled_by(3, _ => new_file())
    for id in unused { _ = client("olga").post("/unattached/{id}/set-aside", "") }
    wait(2s)

    expect pages_of("/orphans?only_purgeable=true&limit=2") == [unused[..2], unused[2..]]
    waiting = pages_of("/orphans?waiting_on=billing&limit=1000")
    expect waiting.map(page => page.size) == [1_000, 1_000, 500]
    expect waiting.flat_map(page => page).sorted() == references.map(((_, id)) => id).sorted()
    expect client("olga").get("/apps").json_at("items.0.waiting") == `{"files":2500,"bytes":2500}`

    own = pages_of("/apps/billing/waiting?limit=1000", reader: "billing")
    expect own.map(page => page.size) == [1_000, 1_000, 500]
    expect own.flat_map(page => page) == references.map(((_, id)) => id).sorted()

    confirm("billing")
    expect own_list("billing").is_empty()
    expect client("olga").get("/apps").json_at("items.0.waiting") == `{"files":0,"bytes":0}`
    expect pages_of("/orphans?only_purgeable=true&limit=1000").map(page => page.size)
      == [1_000, 1_000, 503]
  })
}
