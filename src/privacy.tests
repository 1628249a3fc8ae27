// Each test plays a scene with a secret and without it. The outsiders then call every route, with
// each id and name in the scene, and have to be sent the same bytes both times.
import server/scenarios { Reply, TestClient, anonymous, day, move_clock, wait }
import server/two_worlds
import ./scene {
  begin_inventory, client, finish, link, link_path, new_file, purge_without, review_as, send_page,
  unlink, with_server,
}

with scenarios

fn clients(names: [Str]) -> List<TestClient> { names.map(name => client(name)) + [anonymous()] }

// An application that's given a file's id may attach it, and so learns that it's stored.
const routes_that_attach: [Str] = [
  "PUT /apps/:app/records/:record*/files/:id",
  "PUT /apps/:app/inventories/:number/pages/:page",
]

fn upload_as(name: Str) -> Reply { client(name).post("/files?name=a.txt", "abc", :text) }

test "another user can't tell that a file was uploaded, or what became of it" {
  set_time_limit(5m)
  stage = each(0..=2)
  two_worlds.run(with_server, worlds => {
    _ = upload_as("bo")
    _ = worlds.secretly(owner: client("ann"), outsiders: clients(["bo"]), () => {
      reply = upload_as("ann")
      id = reply.text_at("id")
      if stage >= 1 { link("billing", "r", id) }
      if stage >= 2 { unlink("billing", "r", id) }
      reply
    })

    // Ann's file has the same contents, and comes between these two in the order of ids.
    _ = upload_as("bo")
    worlds.also_get(["/files?limit=1"])
  })
}

test "an application can't tell that there's a file that it hasn't linked" {
  set_time_limit(5m)
  two_worlds.run(with_server, worlds => {
    link("crm", "r", new_file())
    _ = worlds.secretly(owner: client("billing"), outsiders: clients(["crm"]), () => {
      reply = upload_as("ann")
      link("billing", "r", reply.text_at("id"))
      reply
    })
  }, except: routes_that_attach)
}

test "neither its uploader nor another application can tell who else has linked a file" {
  set_time_limit(5m)
  two_worlds.run(with_server, worlds => {
    id = new_file()
    link("crm", "r", id)
    _ = worlds.secretly(owner: client("billing"), outsiders: clients(["ann", "crm"]), () => {
      client("billing").put(link_path("billing", "r", id), "")
    })

    inventory = begin_inventory("crm")
    _ = send_page(inventory, 1, [("s", id)])
    _ = finish(inventory, 1)
  })
}

test "neither a user nor another application can tell what an inventory listed or dropped" {
  set_time_limit(5m)
  two_worlds.run(with_server, worlds => {
    id = new_file()
    for app in ["billing", "crm"] { link(app, "r", id) }
    own = begin_inventory("crm")
    _ = worlds.secretly(owner: client("billing"), outsiders: clients(["ann", "crm"]), () => {
      inventory = begin_inventory("billing")
      _ = send_page(inventory, 1, [("s", id), ("s", "s")])
      _ = finish(inventory, 1)
      reply = review_as("olga", inventory, "approve")
      wait(5s)
      reply
    })

    _ = send_page(own, 1, [("r", id), ("r", "s")])
    _ = finish(own, 1)
    _ = begin_inventory("crm")
    worlds.also_get(["/apps/crm/inventories?limit=1"])
  })
}

test "an uploader can't tell which application let go of their file last" {
  set_time_limit(5m)
  two_worlds.run(with_server, worlds => {
    id = new_file()
    _ = worlds.secretly_either(
      owner: client("olga"),
      outsiders: clients(["ann"]),
      () => link_and_let_go("billing", id),
      () => link_and_let_go("crm", id),
    )
  })
}

test "neither a user nor another application can tell who a file waits on, or was purged without" {
  set_time_limit(5m)
  is_purged = each(false, true)
  two_worlds.run(with_server, worlds => {
    id = new_file()
    link("crm", "r", id)
    _ = worlds.secretly(owner: client("olga"), outsiders: clients(["ann", "crm"]), () => {
      link_and_let_go("billing", id)
    })

    unlink("crm", "r", id)
    if is_purged {
      move_clock(day * 30)
      expect purge_without([id], ["billing", "crm"]).text_at("purged.0") == id
    }
  })
}

test "an application's list, and its cursors, don't tell who else has linked or let go of a file" {
  set_time_limit(5m)
  two_worlds.run(with_server, worlds => {
    (first, between, last, after) = (new_file(), new_file(), new_file(), new_file())
    for id in [first, last] { link("crm", "r", id) }
    _ = worlds.secretly(owner: client("billing"), outsiders: clients(["crm"]), () => {
      for id in [between, last, after] { _ = link_and_let_go("billing", id) }
      client("billing").put(link_path("billing", "r", first), "")
    })

    for id in [first, last] { unlink("crm", "r", id) }
    worlds.also_get(["/apps/crm/waiting?limit=1", "/apps/crm/waiting?limit=2"])
  })
}

fn link_and_let_go(app: Str, id: Str) -> Reply {
  link(app, "r", id)
  client(app).delete(link_path(app, "r", id))
}
