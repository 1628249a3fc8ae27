import tasks
import server/scenarios { becomes_true, power_loss, start, wait }
import ./scene {
  begin_inventory, client, finish, link, link_ballast, link_path, new_file, review_as, send_page,
  status_of, with_server,
}

with scenarios

test "a finished inventory drops the links that it leaves out, and sets orphans aside" {
  with_server(() => {
    (forgotten, shared_file) = (new_file(), new_file())
    link("billing", "old", forgotten)
    link("billing", "old", shared_file)
    link("crm", "c", shared_file)
    ballast = link_ballast("billing", 18)

    inventory = begin_inventory("billing")
    _ = send_page(inventory, 1, ballast)
    reply = finish(inventory, 1)
    expect reply.int_at("finish.compared") == 20 and reply.int_at("finish.missing") == 2
    wait(5s)

    shown = client("billing").get(inventory.path)
    expect shown.text_at("status") == "applied" and shown.int_at("dropped") == 2
    expect client("billing").get("{inventory.path}/dropped").text_at("items.0.file") == forgotten
    expect status_of(forgotten) == "orphan" and status_of(shared_file) == "attached"
    expect client("olga").get("/files/{forgotten}").int_at("orphan.last_link.inventory") == 1
  })
}

test "an unfinished inventory condemns nothing" {
  with_server(() => {
    id = new_file()
    link("billing", "on-page-2", id)
    ballast = link_ballast("billing", 9)
    inventory = begin_inventory("billing")
    _ = send_page(inventory, 3, [])
    _ = send_page(inventory, 1, ballast)
    expect finish(inventory, 1).text_at("error") == "extra_pages"
    expect finish(inventory, 2).text_at("error") == "missing_page"
    expect finish(inventory, 3).text_at("message") == "Page 2 hasn't arrived."

    _ = begin_inventory("billing")
    expect finish(inventory, 3).text_at("error") == "not_open"
    wait(1m)
    expect status_of(id) == "attached"
  })
}

test "an inventory doesn't condemn a file that was attached after it began, but the next one does" {
  with_server(() => {
    id = new_file()
    if each(false, true) { link("billing", "r", id) }
    ballast = link_ballast("billing", 9)
    first = begin_inventory("billing")
    _ = client("billing").put(link_path("billing", "r", id), "")
    _ = send_page(first, 1, ballast)
    expect finish(first, 1).int_at("finish.missing") == 0
    wait(5s)
    expect status_of(id) == "attached"

    second = begin_inventory("billing")
    _ = send_page(second, 1, ballast)
    _ = finish(second, 1)
    wait(5s)
    expect status_of(id) == "orphan"
  })
}

test "a file that moved to another record isn't condemned" {
  with_server(() => {
    id = new_file()
    link("billing", "draft", id)
    ballast = link_ballast("billing", 9)
    inventory = begin_inventory("billing")
    _ = send_page(inventory, 1, ballast)
    _ = send_page(inventory, 2, [("final", id)])
    _ = finish(inventory, 2)
    wait(5s)
    listed = client("olga").get("/files/{id}/links")
    expect listed.int_at("items.size") == 1 and listed.text_at("items.0.record") == "final"
  })
}

test "an inventory that leaves out too much is held, however many links are made meanwhile" {
  with_server(() => {
    id = new_file()
    link("billing", "r", id)
    ballast = link_ballast("billing", 8)
    inventory = begin_inventory("billing")
    link("billing", "attached-meanwhile", new_file())
    _ = send_page(inventory, 1, ballast + [("adopted-meanwhile", new_file())])
    for _ in 0..2 { expect finish(inventory, 1).text_at("status") == "held" }
    expect finish(inventory, 2).status() == 409
    expect send_page(inventory, 2, []).status() == 409
    wait(1m)
    expect status_of(id) == "attached"
  })
}

test "files that are attached while an inventory is finished and applied are kept" {
  with_server(() => {
    (forgotten, contested) = (new_file(), new_file())
    link("billing", "r", forgotten)
    link("billing", "r", contested)
    ballast = link_ballast("billing", 18)
    inventory = begin_inventory("billing")
    _ = send_page(inventory, 1, ballast)
    (_, _, newcomer) = simulate(
      only: [],
      () => tasks.all(
        () => finish(inventory, 1),
        () => client("billing").put(link_path("billing", "r", contested), ""),
        () => {
          id = new_file()
          link("billing", "r", id)
          id
        },
      ),
    )

    wait(5s)
    expect status_of(forgotten) == "orphan"
    expect status_of(contested) == "attached" and status_of(newcomer) == "attached"
  })
}

test "whatever fails, a retried inventory drops just what it left out" {
  with_server(() => {
    (forgotten, listed) = (new_file(), new_file())
    link("billing", "r", forgotten)
    link("billing", "r", listed)
    ballast = link_ballast("billing", 8)
    inventory = begin_inventory("billing")
    _ = send_page(inventory, 1, ballast)
    simulate(() => {
      _ = send_page(inventory, 2, [("r", listed)])
      _ = finish(inventory, 2)
      wait(1s)
    })

    expect status_of(listed) == "attached"
    _ = send_page(inventory, 2, [("r", listed)])
    expect finish(inventory, 2).status() == 200
    expect becomes_true(
      2m,
      () => client("billing").get(inventory.path).text_at("status") == "applied",
    )
    expect client("billing").get(inventory.path).int_at("dropped") == 1
    expect status_of(forgotten) == "orphan" and status_of(listed) == "attached"
  })
}

test "a sweep of several batches goes on after a power failure" {
  with_server(() => {
    (id, adopting) = (new_file(), begin_inventory("billing"))
    for page in 1..=5 {
      _ = send_page(adopting, page, List.filled_by(500, i => ("{page}.{i}", id)))
    }

    inventory = begin_inventory("billing")
    _ = finish(inventory, 0)
    _ = review_as("olga", inventory, "approve")
    power_loss()
    start([])
    wait(5s)
    shown = client("billing").get(inventory.path)
    expect shown.text_at("status") == "applied" and shown.int_at("dropped") == 2_500
    expect status_of(id) == "orphan"
  })
}
