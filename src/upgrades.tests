// Each sample in test/ was saved by the last release that lacked what its name says. The files'
// contents and the store's reserves are left out.
import json
import settings
import time
import server/scenarios { move_clock, start, write_file }
import ./driver { Real, real_policy }
import ./history_steps { Use, Uses }
import ./inventories { Counts, Finish, Review }
import ./main
import ./retention_scene { begin_more, expect_first_outlasts_second, expect_in_brief }
import ./scene {
  Begun, begin_inventory, begin_with, client, expect_held_for, finish, link, own_list, purge_as,
  purge_without, reasons, references_to, token_settings, unconfirmed_by, unlink, unlink_all,
  waits_of,
}

with scenarios

data Sample { files: [(Str, [u8])], saved_at: Str? = none, settings: List<Text> = [] }

// Puts the sample in the data folder, and sets the clock to a minute after any `saved_at`. The
// scene has to start the server.
fn with_sample(sample: Sample, scene: fn()) {
  scenarios.run(main.main, autostart: false, settings: token_settings() + sample.settings, () => {
    for (name, bytes) in sample.files { write_file("data/{name}", bytes) }
    if sample.saved_at is some(text) {
      saved_at = time.parse(text) else panic("that's a time")
      move_clock(saved_at + 1m - Clock.now())
    }

    scene()
  })
}

// This is what retention.tests' `send_thirty` left.
const protections_files = embed "../test/data_without_protections/"
const dropped_file = "066467a34adb298a039038883b5ad5aa"
const inventory_1 = Begun { app: "billing", path: "/apps/billing/inventories/1" }
const inventory_1_finished = "2027-01-06T14:35:44.341Z"

fn without_protections() -> Sample {
  Sample { files: protections_files, saved_at: inventory_1_finished }
}

test "without protections, an inventory that was applied is kept in brief" {
  with_sample(without_protections(), () => {
    start(["GRACE=1h"])
    expect client("billing").get(inventory_1.path).text_at("finish.at") == inventory_1_finished
    expect_first_outlasts_second(inventory_1, dropped_file)
  })
}

test "without protections, a drop is protected by the GRACE of the first start" {
  with_sample(without_protections(), () => {
    start(["GRACE=1h"])
    start(["GRACE={each("1s", "30d")}"])
    move_clock(1h + 58m)
    begin_more(1)
    expect_in_brief(inventory_1, dropped: 1)
    move_clock(2m)
    begin_more(1)
    expect client("billing").get(inventory_1.path).status() == 404
  })
}

test "without protections, drops count from the approval, or else from the finish" {
  begun_at = Moment.epoch()
  finished = Inventory {
    begun_at,
    status: each(inventories.Status.applied, :applying(begun_at + 9h)),
    finish: Finish { at: begun_at + 1h, pages: 0, compared: 1, missing: 1, hold_percent: 10 },
  }

  approved = Inventory { ..finished, review: Review { at: begun_at + 5h, by: "olga" } }
  discarded = Inventory { ..finished, discard_at: begun_at + 9h }
  var state = State {}
  for at, inventory in [finished, approved, discarded, approved] {
    state.inventories.put(("billing", at + 1), inventory)
  }

  // The last of them has dropped nothing, since its missing link was attached again.
  for number in 1..=3 {
    inventories.report(edit state, number, :dropped, ("billing", "r", "f"))
  }

  expect unprotected_drops(state)
    == [(("billing", 1), begun_at + 1h), (("billing", 2), begun_at + 5h)]
}

// Billing had let go of three files, and crm had then let go of one of them too. Billing had its
// empty inventory 1 accepted, and began inventory 2. An operator then set aside an upload that was
// never attached, and purged one of billing's files.
const waits_files = embed "../test/data_without_waits/"
const inventory_1_begun = "2027-01-07T05:03:47.660Z"

fn without_waits() -> Sample {
  Sample { files: waits_files, saved_at: inventory_1_begun, settings: ["GRACE=1s"] }
}

const detached = "066473c3b42a4981ae1decb175fee42d"
const never_attached = "066473c3b43600f25ee29d72facb0108"
const detached_by_both = "066473c3b43dd025ed20e8f7ab0127fa"
const purged_earlier = "066473c3b445a0851b00c35a813375bb"

fn expect_waits_upgraded() {
  expect waits_of(detached) == `["billing"]` and waits_of(detached_by_both) == `["crm"]`
  expect waits_of(never_attached) == "[]" and unconfirmed_by(purged_earlier) == "[]"
  shown = client("olga").get("/apps")
  expect shown.json_at("items.0.last_accepted")
    == json.object().put("number", 1).put("begun_at", inventory_1_begun).finish()
  for at in 0..2 {
    expect shown.json_at("items.{at}.waiting") == `{"files":1,"bytes":3}`
  }
}

test "without waits, an orphan waits on its last link, as if that were lost at the upgrade" {
  with_sample(without_waits(), () => {
    start([])
    expect_waits_upgraded()
    expect reasons(purge_as("olga", [detached])) == ["unconfirmed"]

    second = Begun { app: "billing", path: "/apps/billing/inventories/2" }
    expect finish(second, 0).text_at("status") == "applying"
    expect waits_of(detached) == `["billing"]`

    // A later start doesn't count as another loss.
    third = begin_inventory("billing")
    start([])
    _ = finish(third, 0)
    expect waits_of(detached) == "[]"
    start([])
    expect waits_of(detached) == "[]"
  })
}

test "an assumed wait outlasts another application's rescue" {
  with_sample(without_waits(), () => {
    start([])
    link("crm", "r", detached)
    expect client("olga").get("/apps").int_at("items.0.waiting.files") == 0
    unlink("crm", "r", detached)
    expect waits_of(detached) == `["billing","crm"]`

    _ = purge_without([detached_by_both], ["crm"])
    expect unconfirmed_by(detached_by_both) == `["crm"]`
    start([])
    shown = client("olga").get("/apps")
    for at in 0..2 {
      expect shown.json_at("items.{at}.waiting") == `{"files":1,"bytes":3}`
    }
  })
}

test "an assumed wait isn't in the application's list, whatever another does" {
  with_sample(without_waits(), () => {
    start([])
    expect own_list("billing").is_empty() and own_list("crm").is_empty()
    link("crm", "r", detached)
    expect own_list("billing").is_empty()
    unlink("crm", "r", detached)
    start([])
    expect own_list("billing").is_empty() and own_list("crm") == [detached]

    link("billing", "r", detached)
    unlink("billing", "r", detached)
    expect own_list("billing") == [detached]
  })
}

// This started from the data without waits. Billing let go of three new files, one of which crm had
// linked, and attached the third again. Crm then rescued `detached`.
const lists_files = embed "../test/data_without_lists/"
const orphaned = "0664758daf8ee0de20ad5bfeb1f595ad"
const kept_by_crm = "0664758daf96b0d0f56e9b28ff4967d8"

test "without lists, the waits that had begun are listed" {
  with_sample(Sample { files: lists_files }, () => {
    start([])
    expect own_list("billing") == [detached, orphaned, kept_by_crm] and own_list("crm").is_empty()
    expect waits_of(orphaned) == `["billing"]` and waits_of(detached_by_both) == `["crm"]`
  })
}

test "whatever fails during the upgrade, a later start finishes it" {
  with_sample(without_waits(), () => {
    simulate(() => start([]))
    start([])
    expect_waits_upgraded()
  })
}

test "the last accepted inventory starts from those that are still kept" {
  begun_at = Moment.epoch()
  applied = Inventory { begun_at, status: :applied }
  in_brief = Inventory { ..applied, brief: Counts { pages: 0, dangling: 0, adopted: 0 } }
  var state = State {}
  for (key, inventory) in [
    (("billing", 1), applied),
    (("billing", 2), Inventory { begun_at, status: :applying(begun_at) }),
    (("billing", 3), Inventory { begun_at, status: each(:open, :held, :rejected, :superseded) }),
    (("crm", 1), in_brief),
    (("crm", 2), Inventory { ..applied, discard_at: begun_at }),
    (("hr", 1), Inventory { begun_at, status: :abandoned }),
  ] {
    state.inventories.put(key, inventory)
  }

  expect unnoted_acceptances(state) == [("billing", 2), ("crm", 1)]
  waits.note_accepted(edit state, ("billing", 2), begun_at)
  expect unnoted_acceptances(state) == [("crm", 1)]
}

// Billing had attached one file to r0 to r9, and its inventory 1 listed that under r0 to r19 and
// was applied. Inventory 2 listed only another file, under j0 to j19, and is held.
const backings_files = embed "../test/data_without_backings/"
const real_id = "066479a289b879bd34fc839415529ac1"
const junk_id = "066479a289c81833b433ffdead58dbaf"

test "without backings, links are vouched for if they're no newer than an accepted inventory" {
  with_sample(Sample { files: backings_files }, () => {
    start([])
    held = client("olga").get("/reviews")
    expect held.int_at("items.0.finish.missing") == 20 and not held.contains("vouched")

    real = references_to(real_id, "r", 20)
    junk = references_to(junk_id, "j", 20)
    unlink_all(real[..5])
    third = begin_with([real[7..] + junk])
    expect_held_for(third, real[5..7])
    expect client("olga").get(third.path).int_at("finish.vouched") == 15
  })
}

test "without backings, good links take no more room for being listed after a broken export"
    with settings.Given = settings.give(real_policy) {
  var real = Real.with_files()
  good: Uses = [Use { record: :first, file: 0 }, Use { record: :first, file: 1 }]
  real.apply(:whole_inventory(:billing, good))
  real.forget_backings()
  real.apply(:whole_inventory(:billing, [Use { record: :second, file: 2 }]))
  real.apply(:review(:billing, :reject))
  real.apply(:whole_inventory(:billing, good))
  expect real.state.links.all().to_list().count(((_, link)) => link.backing is none) == 2
}

test "without backings, a link that was made during the open inventory isn't vouched for"
    with settings.Given = settings.give(real_policy) {
  var real = Real.with_files()
  real.apply(:attach(:billing, Use { record: :first, file: 0 }))
  real.apply(:begin(:billing))
  real.apply(:attach(:billing, Use { record: :first, file: 1 }))
  real.forget_backings()
  real.apply(:finish(:billing, 0))
  expect inventories.find(real.state, ("billing", 1)).finish?.vouched == 1
}
