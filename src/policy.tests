import server/scenarios { kill, run_command, start }
import ./main
import ./scene { begin_inventory, finish, link_ballast, send_page, token_settings, with_server }

fn holding(hold_percent: HoldPercent) -> Policy { Policy { grace: 1h, hold_percent } }

expect not holding(10).is_suspicious(missing: 10, total: 100)
expect holding(10).is_suspicious(missing: 11, total: 100)
expect holding(10).is_suspicious(missing: 1, total: 9)
expect holding(0).is_suspicious(missing: 1, total: 1_000_000)
expect holding(99).is_suspicious(missing: 1, total: 1)
expect not holding(0).is_suspicious(missing: 0, total: 0)

// Billing has 100 links, and leaves some of them out of an inventory.
test "an inventory is held once it misses more than HOLD_PERCENT of the links" with scenarios {
  (setting, percent) = each(("", 10), ("0", 0), ("25", 25), ("99", 99))
  is_over = each(false, true)
  with_server(() => {
    references = link_ballast("billing", 100)
    inventory = begin_inventory("billing")
    _ = send_page(inventory, 1, references[percent + Int(is_over)..])

    // The limit is the one in force when the inventory is finished.
    if setting != "" {
      kill()
      start(["HOLD_PERCENT={setting}"])
    }

    reply = finish(inventory, 1)
    expect reply.int_at("finish.hold_percent") == percent
    expect reply.text_at("status") == if is_over { "held" } else { "applying" }
  })
}

test "the server won't start with a setting that would turn a safeguard off" with scenarios {
  bad = each(
    "HOLD_PERCENT=100",
    "HOLD_PERCENT=-1",
    "HOLD_PERCENT=ten",
    "GRACE=0s",
    "GRACE=999ms",
    "GRACE=36501d",
    "GRACE=30",
  )

  scenarios.run(main.main, autostart: false, settings: token_settings() + [bad], () => {
    expect run_command("").exit_code == 2
  })
}
