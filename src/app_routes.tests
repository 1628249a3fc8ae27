import json
import tasks
import server/scenarios { kill, start, wait }
import ./scene {
  begin_inventory, client, finish, ids_in, link, link_new_files, new_file, new_orphan, own_list,
  purge_as, purge_without, review_as, send_inventory, send_page, unlink, with_grace,
}

with scenarios

const list_path = "/apps/billing/waiting"
const empty_list = `{"items":[],"next":null}`

test "an application sees a file that it let go of, but can't read it or hasten its purge" {
  with_grace("1s", () => {
    id = client("ann").post("/files?name=scan.txt", "hello", :text).text_at("id")
    link("billing", "r", id)
    expect client("billing").get(list_path).body == empty_list

    unlink("billing", "r", id)
    item = json.object().put("id", id).put("name", "scan.txt").put("size", 5).finish()
    for name in ["billing", "olga"] {
      expect client(name).get(list_path).body == "\{\"items\":[{item}],\"next\":null}"
    }

    for path in ["/files/{id}", "/files/{id}/contents"] {
      expect client("billing").get(path).status() == 404
    }

    wait(2s)
    expect own_list("billing") == [id]
    expect purge_as("olga", [id]).text_at("refused.0.reason") == "unconfirmed"
  })
}

test "a file is listed from the loss of an application's last link until it has another" {
  with_grace("1s", () => {
    id = new_file()
    if each(false, true) { link("crm", "r", id) }
    for record in ["r1", "r2"] { link("billing", record, id) }
    unlink("billing", "r1", id)
    expect own_list("billing").is_empty()
    unlink("billing", "r2", id)
    expect own_list("billing") == [id] and own_list("crm").is_empty()
    link("billing", "r3", id)
    expect own_list("billing").is_empty()
    unlink("billing", "r3", id)
    expect own_list("billing") == [id]
  })
}

test "a dropped file is listed until a later inventory is accepted" {
  with_grace("1s", () => {
    references = link_new_files(20)
    (_, id) = references[0]
    _ = send_inventory(references[1..])
    expect own_list("billing") == [id]

    second = begin_inventory("billing")
    _ = send_page(second, 1, references[1..11])
    expect finish(second, 1).text_at("status") == "held"
    expect own_list("billing") == [id]
    expect review_as("olga", second, "reject").status() == 200
    expect own_list("billing") == [id]

    third = begin_inventory("billing")
    _ = send_page(third, 1, references[1..])
    expect finish(third, 1).text_at("status") == "applying"
    expect own_list("billing").is_empty()
  })
}

test "a purge takes a file out of the list, and an upload that was never attached isn't in it" {
  with_grace("1s", () => {
    (f, g) = (new_orphan(), new_orphan())
    expect client("olga").post("/unattached/{new_file()}/set-aside", "").status() == 200
    expect own_list("billing") == [f, g]

    wait(2s)
    expect purge_without([f], ["billing"]).text_at("purged.0") == f
    expect own_list("billing") == [g]
    kill()
    start([])
    expect own_list("billing") == [g]
  })
}

test "an operator gets an empty list for a name that nothing waits on" {
  with_grace("1s", () => {
    _ = new_orphan()
    expect client("olga").get("/apps/nobody/waiting").body == empty_list
  })
}

test "a file that keeps waiting is on just one page, whatever others do meanwhile" {
  with_grace("1s", () => {
    (attached_again, rescued, last) = (new_orphan(), new_orphan(), new_orphan())
    wait(2s)
    (_, _, outcome, (first, rest)) = simulate(
      only: [],
      () => tasks.all(
        () => link("billing", "r", attached_again),
        () => link("crm", "r", rescued),
        () => purge_as("olga", [last]),
        () => {
          page = client("billing").get("{list_path}?limit=1")
          (page, client("billing").get("{list_path}?from={page.text_at("next")}"))
        },
      ),
    )

    expect (ids_in(first) + ids_in(rest)).filter(id => id != attached_again) == [rescued, last]
    expect outcome.text_at("refused.0.reason") == "unconfirmed"
    expect own_list("billing") == [rescued, last]
  })
}
