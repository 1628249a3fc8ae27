import server/scenarios { day, move_clock, start, kill }
import ./scene { client, link, new_file, new_orphan, with_server }

with scenarios

test "orphans are listed, and become purgeable when their grace period ends" {
  with_server(() => {
    link("billing", "kept", new_file())
    older = new_orphan()
    move_clock(day * 10)
    newer = new_orphan()
    listed = client("olga").get("/orphans")
    expect listed.int_at("items.size") == 2
    expect listed.text_at("items.0.id") == older and listed.text_at("items.1.id") == newer
    expect listed.is_time_near("items.1.orphan.grace_ends", day * 30)
    expect client("olga").get("/orphans?only_purgeable=true").int_at("items.size") == 0

    move_clock(day * 20)
    purgeable = client("olga").get("/orphans?only_purgeable=true")
    expect purgeable.int_at("items.size") == 1 and purgeable.text_at("items.0.id") == older
    for name in ["ann", "billing"] { expect client(name).get("/orphans").status() == 403 }
  })
}

test "a new grace period applies to the files that are set aside from then on" {
  with_server(() => {
    _ = new_orphan()
    kill()
    start(["GRACE=2d"])
    _ = new_orphan()
    listed = client("olga").get("/orphans")
    expect listed.is_time_near("items.0.orphan.grace_ends", day * 2)
    expect listed.is_time_near("items.1.orphan.grace_ends", day * 30)
  })
}
