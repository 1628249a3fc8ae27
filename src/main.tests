import server/access_test { Customer }
import server/request_search
import server/scenarios { run_command }
import ./scene {
  begin_inventory, client, finish, link, purge_as, purge_without, review_as, send_page, token,
  with_server,
}

with scenarios

test "the server won't start if one caller has two roles" {
  settings = [
    "USER_TOKENS=ann:{token("ann")}",
    "APP_TOKENS={each("ann:{token("crm")}", "crm:{token("ann")}", "olga:{token("crm")}")}",
    "OPERATOR_TOKENS=olga:{token("olga")}",
  ]

  scenarios.run(main, autostart: false, settings: settings, () => {
    expect run_command("").exit_code == 2
  })
}

// Takes a file through every stage, so that the search has requests to vary.
fn set_up(name: Str) -> Customer {
  (user, app) = if name == access_test.names[0] { ("ann", "billing") } else { ("bo", "crm") }
  id = client(user).post("/files?name={name}", name, :text).text_at("id")
  link(app, name, id)
  listed = begin_inventory(app)
  _ = send_page(listed, 1, [(name, id), (name, "unknown")])
  _ = finish(listed, 1)
  empty = begin_inventory(app)
  _ = finish(empty, 0)
  _ = review_as("olga", empty, "approve")
  _ = purge_as("olga", [id])
  _ = purge_without([id], [app])
  Customer { people: [client(user), client(app)], staff: [client("olga")] }
}

// This sends generated requests, moves the clock and restarts the server. It fails if a request
// breaks a rule in state.stet, causes a panic or gets a 500.
test "no sequence of requests breaks a rule" (seed: request_search.Seed) {
  request_search.run(with_server, seed, set_up)
}
