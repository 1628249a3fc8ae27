import server/scenarios { anonymous, wait }
import ./scene { client, expect_refused, ids_in, new_confirmed_orphan, with_grace }

with scenarios

test "a misspelt name in a query is refused, and changes nothing" {
  with_grace("1s", () => {
    id = new_confirmed_orphan()
    wait(5s)
    expect_refused(client("olga").get("/orphans?waitingon=crm"), "waitingon")
    expect client("ann").get("/orphans?waitingon=crm").status() == 403

    purge = client("olga").post("/purges?dry_run=true", "\{\"files\":[\"{id}\"]}")
    expect_refused(purge, "dry_run")
    expect client("olga").get("/files/{id}/contents").status() == 200

    upload = client("bo").post("/files?name=a&mediatype=text/plain", "abc", :text)
    expect_refused(upload, "mediatype")
    expect ids_in(client("bo").get("/files")).is_empty()

    expect ids_in(client("olga").get("/orphans?only_purgeable=true&limit=5")) == [id]
    expect anonymous().get("/healthz?probe=1").status() == 200
  })
}
