import server/scenarios
import ./scene { client, link, link_path, new_file, new_orphan, status_of, unlink, with_server }

with scenarios

test "attaching a file links it once, however often it's sent" {
  with_server(() => {
    id = new_file()
    expect status_of(id) == "unattached"
    path = link_path("billing", "invoice%2F7", id)
    expect client("billing").put(path, "").status() == 201
    expect client("billing").put(path, "").status() == 200
    expect status_of(id) == "attached"

    listed = client("billing").get("/apps/billing/records/invoice%2F7/files")
    expect listed.int_at("items.size") == 1 and listed.text_at("items.0.file") == id
    expect listed.text_at("items.0.record") == "invoice/7"
    expect client("billing").get("/apps/billing/records/invoice/files").int_at("items.size") == 0
  })
}

test "a link needs a stored file and a record id that fits" {
  with_server(() => {
    id = new_file()
    expect client("billing").put(link_path("billing", "r", "unknown"), "").status() == 404
    expect client("billing").put(link_path("billing", "r".repeat(256), id), "").status() == 400
    expect client("billing").put(link_path("billing", "r".repeat(255), id), "").status() == 201
  })
}

test "an application sees the files that it has linked, and only its own links" {
  with_server(() => {
    id = new_file()
    link("billing", "r", id)
    expect client("billing").get("/files/{id}/contents").body == "abc"
    expect client("crm").get("/files/{id}/contents").status() == 404
    expect client("crm").get("/apps/billing/records/r/files").status() == 403
    expect client("billing").get("/files/{id}/links").status() == 403

    link("crm", "c", id)
    expect client("olga").get("/files/{id}/links").int_at("items.size") == 2
  })
}

test "nobody else can attach in an application's name" {
  with_server(() => {
    path = link_path("billing", "r", new_file())
    for name in ["crm", "ann", "olga"] { expect client(name).put(path, "").status() == 403 }
    expect client("ann").put(link_path("ann", "r", new_file()), "").status() == 403
  })
}

test "a file is set aside only when every application has let go" {
  with_server(() => {
    id = new_file()
    link("billing", "r1", id)
    link("billing", "r2", id)
    link("crm", "r1", id)
    unlink("billing", "r1", id)
    unlink("billing", "r2", id)
    expect status_of(id) == "attached"
    expect client("billing").delete(link_path("billing", "r1", id)).status() == 404
    expect client("billing").delete(link_path("crm", "r1", id)).status() == 403

    unlink("crm", "r1", id)
    expect status_of(id) == "orphan"
    expect client("olga").get("/files/{id}").text_at("orphan.last_link.app") == "crm"
    expect not client("ann").get("/files/{id}").contains("crm")
    expect client("ann").get("/files/{id}/contents").body == "abc"
  })
}

test "attaching an orphan rescues it" {
  with_server(() => {
    id = new_orphan()
    link("crm", "r", id)
    expect status_of(id) == "attached"
    expect client("olga").get("/orphans").int_at("items.size") == 0
  })
}
