// What retention.tests and upgrades.tests share: the checks on billing's old inventories.
import json
import server/scenarios { Reply, start, wait }
import ./scene { Begun, begin_inventory, client }

pub fn begin_more(count: Int) {
  for _ in 0..count { _ = begin_inventory("billing") }
}

pub fn report(inventory: Begun, name: Str) -> Reply {
  client("billing").get("{inventory.path}/{name}")
}

pub fn expect_in_brief(inventory: Begun, dropped: Int) {
  for name in ["dangling", "adopted"] {
    for reader in ["billing", "olga"] {
      reply = client(reader).get("{inventory.path}/{name}")
      expect reply.status() == 410 and reply.text_at("error") == "report_expired"
    }
  }

  for reader in ["billing", "olga"] {
    expect client(reader).get(inventory.path).int_at("dropped") == dropped
    expect client(reader).get("{inventory.path}/dropped").int_at("items.size") == dropped
  }

  for part in ["", "/dangling", "/adopted", "/dropped", "/missing"] {
    expect client("crm").get("{inventory.path}{part}").status() == 403
  }
}

fn listed_numbers() -> List<Int> {
  list = client("billing").get("/apps/billing/inventories")
  List.filled_by(list.int_at("items.size"), i => list.int_at("items.{i}.number"))
}

// Goes on from retention.tests' `send_thirty`, or from the data that it left.
pub fn expect_first_outlasts_second(first: Begun, dropped: Text) {
  details = client("billing").get(first.path)
  expect details.text_at("status") == "applied" and details.int_at("references") == 21
  for count in ["pages", "dangling", "adopted", "dropped"] { expect details.int_at(count) == 1 }
  for name in ["dangling", "adopted", "dropped"] {
    expect report(first, name).int_at("items.size") == 1
  }

  begin_more(1)
  expect_in_brief(first, dropped: 1)
  expect client("billing").get(first.path).body == details.body

  begin_more(1)
  wait(5s)
  for is_restarted in [false, true] {
    if is_restarted { start([]) }
    expect_in_brief(first, dropped: 1)
    for reader in ["billing", "olga"] {
      expect client(reader).get(first.path).body == details.body
      expect client(reader).get("{first.path}/dropped").json_at("items.0")
        == json.object().put("record", "r0").put("file", dropped).finish()
    }

    expect client("billing").get("/apps/billing/inventories/2").status() == 404
    expect listed_numbers() == List.filled_by(30, i => 32 - i) + [1]
    expect client("billing").get("/apps/billing/inventories").json_at("items.30") == details.body
  }
}
