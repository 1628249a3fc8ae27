// What the scenario tests share. They run the real server on a simulated network, disk and clock.
import json
import server/scenarios { Reply, TestClient, as_user, wait, wait_for }
import ./main

pub fn token(name: Str) -> Text { "{name}-0123456789abcdef" }

fn tokens(names: [Str]) -> Text { names.map(name => "{name}:{token(name)}").join(",") }

pub fn token_settings() -> List<Text> {
  [
    "USER_TOKENS={tokens(["ann", "bo"])}",
    "APP_TOKENS={tokens(["billing", "crm"])}",
    "OPERATOR_TOKENS={tokens(["olga"])}",
  ]
}

pub fn with_server(scene: fn()) { scenarios.run(main.main, settings: token_settings(), scene) }

pub fn with_grace(grace: Str, scene: fn()) {
  scenarios.run(main.main, settings: token_settings() + ["GRACE={grace}"], scene)
}

pub fn client(name: Str) -> TestClient {
  as_user(name).with_header("authorization", "Bearer {token(name)}")
}

// An error has no `field` for an empty name, in a query as in a body.
pub fn expect_refused(reply: Reply, field: Str) {
  expect reply.status() == 400 and reply.text_at("error") == "bad_request"
  expect if field.is_empty() {
    not reply.body.contains("field")
  } else {
    reply.text_at("field") == field
  }
}

// Ann uploads a file. Returns its id.
pub fn new_file() -> Text {
  client("ann").post("/files?name=a.txt", "abc", :text).text_at("id")
}

pub fn status_of(id: Str) -> Text { client("olga").get("/files/{id}").text_at("status") }

pub fn link_path(app: Str, record: Str, id: Str) -> Text {
  "/apps/{app}/records/{record}/files/{id}"
}

pub fn link(app: Str, record: Str, id: Str) {
  expect client(app).put(link_path(app, record, id), "").status() == 201
}

pub fn unlink(app: Str, record: Str, id: Str) {
  expect client(app).delete(link_path(app, record, id)).status() == 204
}

// Returns the id of a file that has just been set aside.
pub fn new_orphan() -> Text {
  id = new_file()
  link("billing", "gone", id)
  unlink("billing", "gone", id)
  id
}

// Returns the id of such a file, once billing has confirmed that it no longer uses it. Billing must
// have no links.
pub fn new_confirmed_orphan() -> Text {
  id = new_orphan()
  confirm("billing")
  id
}

// Has an application that has no links say so, which ends every wait on it.
pub fn confirm(app: Str) {
  expect finish(begin_inventory(app), 0).text_at("status") == "applying"
}

pub fn ids_in(page: Reply) -> List<Text> {
  List.filled_by(page.int_at("items.size"), i => page.text_at("items.{i}.id"))
}

// The ids on the first page of the application's own list of the files that wait on it.
pub fn own_list(app: Str) -> List<Text> { ids_in(client(app).get("/apps/{app}/waiting")) }

pub fn purge_as(name: Str, ids: [Text]) -> Reply {
  client(name).post("/purges", json.object().put("files", ids).finish())
}

pub fn purge_without(ids: [Text], without: [Text]) -> Reply {
  client("olga").post("/purges", json.object().put("files", ids).put("without", without).finish())
}

pub type Reference = (Text, Text)  // a record, and a file's id

pub data Begun { app: Text, path: Text }

pub fn begin_inventory(app: Str) -> Begun {
  number = client(app).post("/apps/{app}/inventories", "").int_at("number")
  Begun { app, path: "/apps/{app}/inventories/{number}" }
}

pub fn send_page(inventory: Begun, page: Int, references: [Reference]) -> Reply {
  items = references.map(
    ((record, file)) => json.object().put("record", record).put("file", file).finish()
  )
  client(inventory.app)
    .put("{inventory.path}/pages/{page}", "\{\"references\":[{items.join(",")}]}")
}

pub fn finish(inventory: Begun, pages: Int) -> Reply {
  client(inventory.app).post("{inventory.path}/finish", json.object().put("pages", pages).finish())
}

pub fn review_as(name: Str, inventory: Begun, decision: Str) -> Reply {
  client(name).post("{inventory.path}/review", json.object().put("decision", decision).finish())
}

// Begins an inventory and sends these pages, but doesn't finish it.
pub fn begin_with(pages: [List<Reference>], app: Str = "billing") -> Begun {
  inventory = begin_inventory(app)
  for at, page in pages { expect send_page(inventory, at + 1, page).status() == 200 }
  inventory
}

pub fn wait_until_applied(inventory: Begun) {
  wait_for(5s, () => client(inventory.app).get(inventory.path).text_at("status") == "applied")
}

pub fn approve_and_wait(inventory: Begun) {
  expect review_as("olga", inventory, "approve").status() == 200
  wait_until_applied(inventory)
}

// Sends an inventory of one page, which has to be accepted without a review.
pub fn send_inventory(references: [Reference], app: Str = "billing") -> Begun {
  inventory = begin_with([references], app)
  expect finish(inventory, 1).status() == 200
  wait_until_applied(inventory)
  inventory
}

// References to one file from many records, such as j0 to j99. A broken export lists these.
pub fn references_to(id: Str, prefix: Str, count: Size) -> List<Reference> {
  List.filled_by(count, i => ("{prefix}{i}", id))
}

pub fn link_all(app: Str, take references: List<Reference>) -> List<Reference> {
  for (record, id) in references { link(app, record, id) }
  references
}

// Gives the application more links for its inventories to list, so that one can drop a few others
// without being held.
pub fn link_ballast(app: Str, count: Size) -> List<Reference> {
  link_all(app, references_to(new_file(), "ballast-", count))
}

// Billing attaches that many new files, one each to the records r0, r1 and so on.
pub fn link_new_files(count: Size) -> List<Reference> {
  link_all("billing", List.filled_by(count, i => ("r{i}", new_file())))
}

// The JSON of an orphan's `waiting_on`.
pub fn waits_of(id: Str) -> Text {
  client("olga").get("/files/{id}").json_at("orphan.waiting_on")
}

pub fn unconfirmed_by(id: Str) -> Text {
  client("olga").get("/files/{id}").json_at("purged.unconfirmed_by")
}

pub fn reasons(outcome: Reply) -> List<Text> {
  List.filled_by(outcome.int_at("refused.size"), i => outcome.text_at("refused.{i}.reason"))
}

pub fn unlink_all(references: [Reference]) {
  for (record, id) in references { unlink("billing", record, id) }
}

// Finishes an inventory of one page, which has to be held for just those links.
pub fn expect_held_for(inventory: Begun, missed: [Reference]) {
  reply = finish(inventory, 1)
  expect reply.text_at("status") == "held" and reply.int_at("finish.missing") == missed.size
  expect missed.size * 10 > reply.int_at("finish.vouched")
  wait(5s)
  for (_, id) in missed { expect status_of(id) == "attached" }
}
