import server/scenarios { anonymous }
import ./scene { begin_inventory, client, expect_refused, link, new_file, with_server }

with scenarios

// Those who are `allowed` get `status`, and everyone else who's signed in gets `refusal`. `takes`
// has the names that its query may have.
data Call {
  route: Text,
  allowed: Text,
  takes: Text = "",
  status: Int = 200,
  refusal: Int = 403,
  body: Text = "",
}

const paged = "from limit"
const filtered = "from limit only_purgeable waiting_on"

// The routes in README.md. Ann has uploaded both files, and billing has linked the first.
fn calls(id: Str, unattached: Str) -> List<Call> {
  inventory = "/apps/billing/inventories/1"
  [
    Call { route: "POST /files?name=a", allowed: "ann bo", takes: "name media_type", status: 201 },
    Call { route: "GET /files", allowed: "ann bo", takes: paged },
    Call { route: "GET /files/{id}", allowed: "ann billing olga", refusal: 404 },
    Call { route: "GET /files/{id}/contents", allowed: "ann billing olga", refusal: 404 },
    Call { route: "GET /files/{id}/links", allowed: "olga", takes: paged },
    Call { route: "PUT /apps/billing/records/s/files/{id}", allowed: "billing", status: 201 },
    Call { route: "DELETE /apps/billing/records/s/files/{id}", allowed: "billing", status: 204 },
    Call { route: "GET /apps/billing/records/r/files", allowed: "billing olga", takes: paged },
    Call { route: "PUT {inventory}/pages/1", allowed: "billing", body: `{"references":[]}` },
    Call { route: "POST {inventory}/finish", allowed: "billing", body: `{"pages":1}` },
    Call { route: "POST /apps/billing/inventories", allowed: "billing", status: 201 },
    Call { route: "GET /apps/billing/inventories", allowed: "billing olga", takes: paged },
    Call { route: "GET {inventory}", allowed: "billing olga" },
    Call { route: "GET {inventory}/dangling", allowed: "billing olga", takes: paged },
    Call { route: "GET {inventory}/adopted", allowed: "billing olga", takes: paged },
    Call { route: "GET {inventory}/dropped", allowed: "billing olga", takes: paged },
    Call { route: "GET {inventory}/missing", allowed: "billing olga", takes: paged },
    Call { route: "GET /reviews", allowed: "olga", takes: paged },
    Call { route: "POST {inventory}/review", allowed: "olga", body: `{"decision":"reject"}` },
    Call { route: "GET /unattached", allowed: "olga", takes: paged },
    Call { route: "POST /unattached/{unattached}/set-aside", allowed: "olga" },
    Call { route: "GET /orphans", allowed: "olga", takes: filtered },
    Call { route: "GET /orphans?waiting_on=billing", allowed: "olga", takes: filtered },
    Call { route: "GET /apps", allowed: "olga", takes: paged },
    Call { route: "GET /apps/billing/waiting", allowed: "billing olga", takes: paged },
    Call { route: "POST /purges", allowed: "olga", body: `{"files":["unknown"]}` },
  ]
}

// Starts a server on which each of the calls can be made, in order.
fn with_calls(scene: fn([Call])) {
  with_server(() => {
    id = new_file()
    link("billing", "r", id)
    _ = begin_inventory("billing")
    scene(calls(id, unattached: new_file()))
  })
}

fn Call.method_and_path(self) -> (Str, Str) {
  (method, some(path)) = @route.cut(' ') else panic("a route has a path")
  (method, path)
}

test "each route lets in just those whom README.md names" {
  with_calls(all => {
    for call in all {
      (method, path) = call.method_and_path()
      for stranger in [anonymous(), client("stranger")] {
        expect stranger.call(method, path, call.body).status() == 401
      }

      for name in ["ann", "bo", "crm", "billing", "olga"] {
        expect client(name).call(method, path, call.body).status()
          == if call.allowed.words().has(name) { call.status } else { call.refusal }
      }
    }
  })
}

fn with_pair(path: Str, pair: Str) -> Text { "{path}{if path.has('?') { "&" } else { "?" }}{pair}" }

// What each route that reads shows to the first of those whom it lets in.
fn everything_shown(all: [Call]) -> List<Text> {
  all.filter_map(call => {
    path = try call.route.strip_prefix("GET ")
    some(client(call.allowed.words().list()[0]).get(path).body)
  })
}

// Sends the name to each route that doesn't take it, as each kind of caller.
fn try_everywhere(name: Str) {
  with_calls(all => {
    before = everything_shown(all)
    for call in all {
      if call.takes.words().has(name) { continue }
      (method, plain) = call.method_and_path()
      path = with_pair(plain, "{name.percent_encode()}=1")
      expect anonymous().call(method, path, call.body).status() == 401
      for caller in ["ann", "crm", "billing", "olga"] {
        reply = client(caller).call(method, path, call.body)
        if call.refusal == 403 and not call.allowed.words().has(caller) {
          expect reply.status() == 403
        } else {
          expect_refused(reply, name)
        }
      }
    }

    expect everything_shown(all) == before
  })
}

test "no route takes a name that's another route's, or nearly its own" {
  try_everywhere(
    each(
      "from",
      "limit",
      "only_purgeable",
      "waiting_on",
      "name",
      "media_type",
      "app",
      "id",
      "Limit",
      "limit[]",
      "limit ",
      "waiting-on",
      "",
    )
  )
}

type ShortName = Text where it.size <= 20

test "any name that a route doesn't take is refused, and changes nothing" (name: ShortName) {
  try_everywhere(name)
}

test "each route takes its own names" {
  pairs = ["from=", "limit=5", "only_purgeable=true", "waiting_on=crm", "media_type=text/plain"]
  with_calls(all => {
    for call in all {
      (method, plain) = call.method_and_path()
      own = pairs.filter(pair => {
        (name, _) = pair.cut('=')
        call.takes.words().has(name) and not plain.contains(name)
      })

      path = with_pair(plain, own.join("&"))
      caller = client(call.allowed.words().list()[0])
      expect caller.call(method, path, call.body).status() == call.status
      if method == "GET" { expect caller.call("HEAD", path, "").status() == call.status }
    }
  })
}
