import tasks
import server/scenarios {
  becomes_true, count_files_containing, day, kill, move_clock, set_disk_fault, start, wait,
}
import ./scene {
  client, confirm, expect_refused, link, link_path, new_confirmed_orphan, new_file, new_orphan,
  purge_as, status_of, unlink, with_grace, with_server,
}

with scenarios

test "orphans are listed, and become purgeable when their grace period ends" {
  with_server(() => {
    link("crm", "kept", new_file())
    older = new_confirmed_orphan()
    move_clock(day * 10)
    newer = new_confirmed_orphan()
    listed = client("olga").get("/orphans")
    expect listed.int_at("items.size") == 2
    expect listed.text_at("items.0.id") == older and listed.text_at("items.1.id") == newer
    expect listed.is_time_near("items.1.orphan.grace_ends", day * 30)
    expect client("olga").get("/orphans?only_purgeable=true").int_at("items.size") == 0

    move_clock(day * 20)
    purgeable = client("olga").get("/orphans?only_purgeable=true")
    expect purgeable.int_at("items.size") == 1 and purgeable.text_at("items.0.id") == older
    for name in ["ann", "billing"] { expect client(name).get("/orphans").status() == 403 }
  })
}

test "a new grace period applies to the files that are set aside from then on" {
  with_server(() => {
    _ = new_orphan()
    kill()
    start(["GRACE=2d"])
    _ = new_orphan()
    listed = client("olga").get("/orphans")
    expect listed.is_time_near("items.0.orphan.grace_ends", day * 2)
    expect listed.is_time_near("items.1.orphan.grace_ends", day * 30)
  })
}

test "an orphan stays until an operator purges it, and then it leaves the disk" {
  with_server(() => {
    id = client("ann").post("/files?name=a", "the only copy", :text).text_at("id")
    link("billing", "r", id)
    unlink("billing", "r", id)
    confirm("billing")
    move_clock(day * 400)
    wait(1m)
    for name in ["ann", "billing"] { expect purge_as(name, [id]).status() == 403 }
    expect status_of(id) == "orphan" and count_files_containing("the only copy") == 1

    expect purge_as("olga", [id]).text_at("purged.0") == id
    expect becomes_true(1m, () => count_files_containing("the only copy") == 0)
    expect client("olga").get("/files/{id}").text_at("purged.by") == "olga"
    expect client("ann").get("/files/{id}/contents").status() == 410
    expect client("billing").put(link_path("billing", "r", id), "").status() == 410
  })
}

test "a purge says why it left each file that it did" {
  with_server(() => {
    (due, rescued, unattached) = (new_confirmed_orphan(), new_orphan(), new_file())
    move_clock(day * 30)
    link("crm", "r", rescued)
    reply = purge_as("olga", [rescued, unattached, new_orphan(), "unknown", due, due])
    expect reply.int_at("purged.size") == 1 and reply.text_at("purged.0") == due
    reasons = List.filled_by(reply.int_at("refused.size"), i => reply.text_at("refused.{i}.reason"))
    expect reasons.join(" ")
      == "not_an_orphan not_an_orphan in_grace_period unknown_file already_purged"
  })
}

test "a file that's rescued and let go again gets a whole new grace period" {
  with_server(() => {
    id = new_orphan()
    move_clock(day * 29)
    link("crm", "r", id)
    unlink("crm", "r", id)
    for app in ["billing", "crm"] { confirm(app) }
    move_clock(day * 30 - 1m)
    expect purge_as("olga", [id]).text_at("refused.0.reason") == "in_grace_period"
    move_clock(1m)
    expect purge_as("olga", [id]).text_at("purged.0") == id
  })
}

test "when a purge and an attach race, exactly one of them wins" {
  with_server(() => {
    id = new_confirmed_orphan()
    move_clock(day * 30)
    (purged, attached) = simulate(
      only: [],
      () => tasks.all(
        () => purge_as("olga", [id]),
        () => client("crm").put(link_path("crm", "r", id), ""),
      ),
    )

    was_purged = purged.int_at("purged.size") == 1
    expect attached.status() == if was_purged { 410 } else { 201 }
    expect client("ann").get("/files/{id}/contents").status() == if was_purged { 410 } else { 200 }
  })
}

test "an upload that was never attached stays until an operator sets it aside" {
  with_server(() => {
    (unused, used) = (new_file(), new_file())
    link("billing", "r", used)
    move_clock(day * 400)
    listed = client("olga").get("/unattached")
    expect listed.int_at("items.size") == 1 and listed.text_at("items.0.id") == unused
    for name in ["ann", "billing"] {
      expect client(name).get("/unattached").status() == 403
      expect client(name).post("/unattached/{unused}/set-aside", "").status() == 403
    }

    expect client("olga").post("/unattached/{used}/set-aside", "").status() == 409
    expect client("olga").post("/unattached/{unused}/set-aside", "").text_at("status") == "orphan"
    expect purge_as("olga", [unused]).text_at("refused.0.reason") == "in_grace_period"
  })
}

test "whatever fails, a purge deletes the approved file and no other" {
  with_server(() => {
    (approved, other) = (new_orphan(), new_orphan())  // They have the same contents.
    confirm("billing")
    move_clock(day * 30)
    reply = simulate(() => purge_as("olga", [approved]))
    is_purged = status_of(approved) == "purged"
    if reply.end is :status(200) {
      expect is_purged == (reply.int_at("purged.size") == 1)

      // One of the faults sets the clock back, into the grace period.
      if not is_purged {
        expect reply.text_at("refused.0.reason") == "in_grace_period"
      }
    }

    expect client("ann").get("/files/{approved}/contents").status()
      == if is_purged { 410 } else { 200 }
    expect client("ann").get("/files/{other}/contents").body == "abc"
  })
}

test "a purge that a full disk can't record gets 507, and works once there's room" {
  with_server(() => {
    id = new_confirmed_orphan()
    move_clock(day * 30)
    set_disk_fault(:full)
    refusal = purge_as("olga", [id])
    expect refusal.status() == 507 and not refusal.text_at("message").contains("fewer")
    expect client("olga").get("/files/{id}/contents").body == "abc"

    set_disk_fault(:ok)
    expect purge_as("olga", [id]).text_at("purged.0") == id
  })
}

test "a malformed purge deletes nothing, and one that's repeated under its key is answered alike" {
  with_grace("1s", () => {
    id = new_confirmed_orphan()
    wait(2s)
    for count in [0, 1_001] {
      expect_refused(purge_as("olga", List.filled(count, id)), "files")
    }

    misspelt = client("olga").post("/purges", "\{\"files\":[\"{id}\"],\"withuot\":[\"crm\"]}")
    expect misspelt.status() == 400 and misspelt.text_at("error") == "unknown_name"
    expect misspelt.text_at("field") == "withuot"
    expect client("ann").get("/files/{id}/contents").body == "abc"

    olga = client("olga").with_header("idempotency-key", "k")
    for _ in 0..2 {
      expect olga.post("/purges", "\{\"files\":[\"{id}\"]}").json_at("purged") == "[\"{id}\"]"
    }

    expect purge_as("olga", [id]).text_at("refused.0.reason") == "already_purged"
  })
}
