import tasks
import server/scenarios { kill, set_disk_fault, start, wait }
import ./scene {
  Begun, Reference, approve_and_wait, begin_inventory, begin_with, client, expect_held_for, finish,
  link, link_all, link_new_files, link_path, new_file, references_to, review_as, send_inventory,
  send_page, status_of, unlink_all, wait_until_applied, with_server,
}

with scenarios

// Billing sends an empty inventory, which is held if it has any links.
fn held_inventory() -> Begun {
  inventory = begin_inventory("billing")
  expect finish(inventory, 0).text_at("status") == "held"
  inventory
}

fn linked_file() -> Text {
  id = new_file()
  link("billing", "r", id)
  id
}

test "an operator sees what a held inventory would drop, and approves it" {
  with_server(() => {
    id = linked_file()
    inventory = held_inventory()
    expect client("olga").get("/reviews").int_at("items.0.finish.missing") == 1
    expect client("olga").get("{inventory.path}/missing").text_at("items.0.file") == id
    expect client("crm").get("{inventory.path}/missing").status() == 403
    for name in ["billing", "ann"] {
      expect client(name).get("/reviews").status() == 403
      expect review_as(name, inventory, "approve").status() == 403
    }

    expect review_as("olga", inventory, "approve").text_at("review.by") == "olga"
    wait(5s)
    expect status_of(id) == "orphan"
    expect client("olga").get("/reviews").int_at("items.size") == 0
  })
}

test "a rejected inventory drops nothing, and sending it again doesn't get past the review" {
  with_server(() => {
    id = linked_file()
    inventory = held_inventory()
    expect review_as("olga", inventory, "reject").text_at("status") == "rejected"
    expect review_as("olga", inventory, "approve").text_at("error") == "not_held"
    expect finish(inventory, 0).text_at("status") == "rejected"
    _ = held_inventory()
    wait(1m)
    expect status_of(id) == "attached"
  })
}

test "the links that an inventory adopted don't get it past the review when it's sent again" {
  with_server(() => {
    (own, foreign) = (linked_file(), new_file())

    // Billing has been pointed at the wrong database.
    references = references_to(foreign, "customer ", 9)
    first = begin_inventory("billing")
    _ = send_page(first, 1, references)
    if each(true, false) {
      expect finish(first, 1).text_at("status") == "held"
      if each(true, false) { expect review_as("olga", first, "reject").status() == 200 }
    }

    for _ in 0..2 {
      again = begin_inventory("billing")
      _ = send_page(again, 1, references)
      expect finish(again, 1).text_at("status") == "held"
    }

    wait(1m)
    expect status_of(own) == "attached"
  })
}

test "once an inventory is accepted, the links that it adopted count in the next one's favor" {
  with_server(() => {
    (own, other) = (linked_file(), new_file())
    _ = held_inventory()
    references = references_to(other, "customer ", 9)
    corrected = begin_inventory("billing")
    _ = send_page(corrected, 1, references + [("r", own)])
    expect finish(corrected, 1).int_at("baseline") == 1

    next = begin_inventory("billing")
    _ = send_page(next, 1, references)
    expect finish(next, 1).int_at("baseline") == 10
    wait(5s)
    expect status_of(own) == "orphan"
  })
}

test "a rejected inventory's links don't make up for those that are detached" {
  with_server(() => {
    (real, junk) = (link_new_files(100), references_to(new_file(), "j", 100))
    first = begin_with([junk])
    expect_held_for(first, real)
    expect review_as("olga", first, "reject").status() == 200

    (detaches_first, is_killed) = each((true, false), (false, false), (true, true))
    if detaches_first { unlink_all(real[10..]) }
    if is_killed {
      kill()
      start([])
    }

    second = begin_with([junk])
    if not detaches_first { unlink_all(real[10..]) }
    expect_held_for(second, real[..10])
  })
}

test "an unfinished inventory's links don't make up for those that an approval drops" {
  with_server(() => {
    real = link_new_files(100)
    first = begin_with([real[..10]])
    expect_held_for(first, real[10..])

    // Those that it keeps from being dropped are there only on its word too.
    (junk, dropped) = if each(true, false) {
      (references_to(new_file(), "j", 100), 90)
    } else {
      (copy real[10..], 0)
    }

    _ = begin_with([junk])
    approve_and_wait(first)
    expect client("olga").get(first.path).int_at("dropped") == dropped
    expect_held_for(begin_with([junk]), real[..10])
  })
}

test "an unfinished inventory's links count once an accepted one has listed them" {
  with_server(() => {
    references = link_new_files(100) + references_to(new_file(), "j", 100)
    _ = begin_with([references])
    _ = send_inventory(references)
    third = send_inventory(references[20..])
    expect client("olga").get(third.path).int_at("dropped") == 20
  })
}

test "an unfinished inventory's links count in inventories that begin after they're attached" {
  with_server(() => {
    is_attached_first = each(true, false)
    real = link_all("billing", references_to(new_file(), "r", 20))
    junk = references_to(new_file(), "j", 10)
    _ = begin_with([junk])

    if is_attached_first { attach_again(junk[..5]) }
    second = begin_inventory("billing")
    if not is_attached_first { attach_again(junk[..5]) }
    _ = send_page(second, 1, real[2..] + junk)
    expect finish(second, 1).text_at("status") == "applying"
    wait_until_applied(second)

    shown = client("billing").get(second.path)
    expect shown.int_at("baseline") == 20 and shown.int_at("finish.compared") == 30
    expect shown.int_at("finish.vouched") == if is_attached_first { 25 } else { 20 }
    expect shown.int_at("finish.missing") == 2 and shown.int_at("dropped") == 2
  })
}

fn attach_again(references: [Reference]) {
  for (record, id) in references {
    expect client("billing").put(link_path("billing", record, id), "").status() == 200
  }
}

test "an unfinished inventory can't be approved" {
  with_server(() => {
    expect review_as("olga", begin_inventory("billing"), "approve").text_at("error") == "not_held"
  })
}

test "a late approval spares whatever has been attached or listed since" {
  with_server(() => {
    (gone, attached_again, listed) = (linked_file(), linked_file(), linked_file())
    inventory = held_inventory()
    newer = linked_file()
    expect client("billing").put(link_path("billing", "r", attached_again), "").status() == 200
    _ = send_page(begin_inventory("billing"), 1, [("r", listed)])
    expect client("olga").get("{inventory.path}/missing").int_at("items.size") == 1

    expect review_as("olga", inventory, "approve").status() == 200
    wait(5s)
    expect status_of(gone) == "orphan"
    for id in [attached_again, listed, newer] { expect status_of(id) == "attached" }
  })
}

test "finishing a newer inventory supersedes the application's held one" {
  with_server(() => {
    id = linked_file()
    link("crm", "r", id)
    _ = finish(begin_inventory("crm"), 0)
    held = held_inventory()
    newer = begin_inventory("billing")
    _ = send_page(newer, 1, [("r", id)])
    _ = finish(newer, 1)
    expect client("olga").get(held.path).text_at("status") == "superseded"
    expect review_as("olga", held, "approve").status() == 409
    waiting = client("olga").get("/reviews")
    expect waiting.int_at("items.size") == 1 and waiting.text_at("items.0.app") == "crm"
  })
}

test "when an approval and a rejection race, only one of them counts" {
  with_server(() => {
    id = linked_file()
    inventory = held_inventory()
    (approved, rejected) = simulate(
      only: [],
      () => tasks.all(
        () => review_as("olga", inventory, "approve").status(),
        () => review_as("olga", inventory, "reject").status(),
      ),
    )

    wait(5s)
    expect (approved, rejected, status_of(id)) is (200, 409, "orphan") | (409, 200, "attached")
  })
}

test "a file that's attached again while its inventory is approved and applied is kept" {
  with_server(() => {
    id = linked_file()
    inventory = held_inventory()
    (_, attached) = simulate(
      only: [],
      () => tasks.all(
        () => review_as("olga", inventory, "approve"),
        () => client("billing").put(link_path("billing", "r", id), "").status(),
      ),
    )

    // If the sweep came first, the link was dropped and then made anew.
    wait(5s)
    expect (attached, client("olga").get(inventory.path).int_at("dropped")) is (200, 0) | (201, 1)
    expect status_of(id) == "attached"
  })
}

test "an approval waits out a moment with no room, but not a lasting lack of it" {
  with_server(() => {
    link("billing", "r", new_file())
    inventory = begin_inventory("billing")
    _ = finish(inventory, 0)
    set_disk_fault(:full)
    expect review_as("olga", inventory, "approve").status() == 507

    (reply, _) = tasks.all(
      () => review_as("olga", inventory, "approve"),
      () => {
        wait(20ms)
        set_disk_fault(:ok)
      },
    )

    expect reply.status() == 200
  })
}
