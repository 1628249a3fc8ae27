import server/scenarios { anonymous }
import ./scene { begin_inventory, client, link, new_file, with_server }

with scenarios

// Those who are `allowed` get `status`, and everyone else who's signed in gets `refusal`.
data Call { route: Text, allowed: Text, status: Int = 200, refusal: Int = 403, body: Text = "" }

// The routes in README.md. Ann has uploaded both files, and billing has linked the first.
fn calls(id: Str, stray: Str) -> List<Call> {
  inventory = "/apps/billing/inventories/1"
  [
    Call { route: "POST /files?name=a", allowed: "ann bo", status: 201 },
    Call { route: "GET /files", allowed: "ann bo" },
    Call { route: "GET /files/{id}", allowed: "ann billing olga", refusal: 404 },
    Call { route: "GET /files/{id}/contents", allowed: "ann billing olga", refusal: 404 },
    Call { route: "GET /files/{id}/links", allowed: "olga" },
    Call { route: "PUT /apps/billing/records/s/files/{id}", allowed: "billing", status: 201 },
    Call { route: "DELETE /apps/billing/records/s/files/{id}", allowed: "billing", status: 204 },
    Call { route: "GET /apps/billing/records/r/files", allowed: "billing olga" },
    Call { route: "PUT {inventory}/pages/1", allowed: "billing", body: `{"references":[]}` },
    Call { route: "POST {inventory}/finish", allowed: "billing", body: `{"pages":1}` },
    Call { route: "POST /apps/billing/inventories", allowed: "billing", status: 201 },
    Call { route: "GET /apps/billing/inventories", allowed: "billing olga" },
    Call { route: "GET {inventory}", allowed: "billing olga" },
    Call { route: "GET {inventory}/dangling", allowed: "billing olga" },
    Call { route: "GET {inventory}/adopted", allowed: "billing olga" },
    Call { route: "GET {inventory}/dropped", allowed: "billing olga" },
    Call { route: "GET {inventory}/missing", allowed: "billing olga" },
    Call { route: "GET /reviews", allowed: "olga" },
    Call { route: "POST {inventory}/review", allowed: "olga", body: `{"decision":"reject"}` },
    Call { route: "GET /unattached", allowed: "olga" },
    Call { route: "POST /unattached/{stray}/set-aside", allowed: "olga" },
    Call { route: "GET /orphans", allowed: "olga" },
    Call { route: "GET /orphans?waiting_on=billing", allowed: "olga" },
    Call { route: "GET /apps", allowed: "olga" },
    Call { route: "GET /apps/billing/waiting", allowed: "billing olga" },
    Call { route: "POST /purges", allowed: "olga", body: `{"files":["unknown"]}` },
  ]
}

test "each route lets in just those whom README.md names" {
  with_server(() => {
    id = new_file()
    link("billing", "r", id)
    _ = begin_inventory("billing")
    for call in calls(id, new_file()) {
      (method, some(path)) = call.route.cut(' ') else panic("a route has a path")
      for stranger in [anonymous(), client("stranger")] {
        expect stranger.call(method, path, call.body).status() == 401
      }

      for name in ["ann", "bo", "crm", "billing", "olga"] {
        expect client(name).call(method, path, call.body).status()
          == if call.allowed.words().has(name) { call.status } else { call.refusal }
      }
    }
  })
}
