// These tests break each rule on purpose. The routes never do, so nothing else would notice if a
// rule were weakened or removed.
import settings
import server/attachments
import server/saved_state
import ./access { application_role }
import ./files { File, LastLink, Orphan, Purge, Status }
import ./inventories { Counts, Finish, Inventory, Page }
import ./links { Link, LinkKey }
import ./waits { Accepted }

const start_time = Moment.epoch()

with settings.Given = settings.give(Policy { grace: 1h, hold_percent: 10 })

fn file_with(status: Status) -> File {
  File {
    name: "a",
    media_type: "text/plain",
    size: 0,
    sha256: "",
    uploaded_by: "ann",
    uploaded_at: start_time,
    contents: attachments.fake_file(),
    status,
  }
}

fn orphan_until(grace_ends: Moment) -> Status {
  :orphan(Orphan { since: start_time, grace_ends, last_link: none })
}

fn any_link() -> Link {
  Link { attached_at: start_time, made_during: 0, confirmed_during: 0 }
}

fn key_of(application: Str) -> LinkKey { (application, "r", "f") }

// A state with one file, "f", which these applications have linked.
fn linked_by(applications: [Str]) -> State {
  var state = State {}
  state.files.put("f", file_with(if applications.is_empty() { :unattached } else { :attached }))
  for application in applications { state.links.put(key_of(application), any_link()) }
  state
}

fn by_application(name: Str) -> Tx { saved_state.fake_tx(name, start_time, application_role) }

fn by_operator(now: Moment) -> Tx { saved_state.fake_tx("olga", now, operator_role) }
fn by_job() -> Tx { saved_state.fake_tx("", start_time) }

fn is_allowed(before: State, take tx: Tx, change: fn(edit State)) -> Bool {
  var after = copy before
  change(edit after)
  saved_state.run_rules(before, after, edit tx)
  tx.broken_rule is none
}

fn let_go(edit state: State, app: Str) {
  state.links.remove(key_of(app))
  loss = Loss { app, during: latest(state, app) }
  _ = state.files.update("f", file => file.losses.push(loss))
}

fn drop_and_set_aside(edit state: State, application: Str) {
  let_go(edit state, application)
  _ = state.files.update("f", file => { file.status = orphan_until(start_time + 1h) })
}

test "a file is an orphan exactly when its last link has gone" {
  (only, both) = (linked_by(["billing"]), linked_by(["billing", "crm"]))
  expect is_allowed(
    only,
    by_application("billing"),
    state => drop_and_set_aside(edit state, "billing"),
  )
  expect not is_allowed(
    both,
    by_application("billing"),
    state => drop_and_set_aside(edit state, "billing"),
  )
  expect not is_allowed(only, by_application("billing"), state => let_go(edit state, "billing"))
  expect not is_allowed(
    linked_by([]),
    by_application("crm"),
    state => state.links.put(key_of("crm"), any_link()),
  )
}

test "an application can't make or drop another's links" {
  before = linked_by(["billing", "crm"])
  expect is_allowed(before, by_application("crm"), state => let_go(edit state, "crm"))
  expect not is_allowed(before, by_application("billing"), state => let_go(edit state, "crm"))
  expect not is_allowed(
    before,
    by_application("billing"),
    state => state.links.put(key_of("hr"), any_link()),
  )
}

fn orphaned_until(grace_ends: Moment) -> State {
  var state = State {}
  state.files.put("f", file_with(orphan_until(grace_ends)))
  state
}

fn purge_file(edit state: State) {
  purged = file_with(:purged(Purge { at: start_time, by: "olga" }))
  state.files.put("f", File { ..purged, contents: none })
}

test "only an operator deletes a file, and only an orphan whose grace period has ended" {
  end = start_time + 1h
  expect is_allowed(orphaned_until(end), by_operator(end), purge_file)
  expect not is_allowed(orphaned_until(end), by_operator(end - 1ms), purge_file)
  expect not is_allowed(orphaned_until(start_time), by_application("crm"), purge_file)
  expect not is_allowed(linked_by([]), by_operator(end), purge_file)
  expect not is_allowed(orphaned_until(end), by_operator(end), state => state.files.remove("f"))
}

test "a file is attached only by a link, and never becomes a new upload again" {
  before = each(linked_by([]), orphaned_until(start_time + 1h))
  expect is_allowed(before, by_application("crm"), state => attach_file(edit state, "crm"))
  expect not is_allowed(
    before,
    by_application("crm"),
    state => state.files.put("f", file_with(:attached)),
  )
  expect not is_allowed(
    orphaned_until(start_time + 1h),
    by_operator(start_time),
    state => state.files.put("f", file_with(:unattached)),
  )
}

fn attach_file(edit state: State, application: Str) {
  _ = state.files.update("f", file => { file.status = :attached })
  state.links.put(key_of(application), any_link())
}

fn set_file_aside(edit state: State) {
  state.files.put("f", file_with(orphan_until(start_time + 1h)))
}

test "only an operator sets aside a file that was never linked" {
  expect is_allowed(linked_by([]), by_operator(start_time), set_file_aside)
  expect not is_allowed(linked_by([]), each(by_job(), by_application("crm")), set_file_aside)
}

test "a purged file stays purged" {
  var before = State {}
  purge_file(edit before)
  expect not is_allowed(before, by_application("crm"), state => attach_file(edit state, "crm"))
  expect not is_allowed(before, by_operator(start_time), state => {
    _ = state.files.update("f", file => { file.status = orphan_until(start_time + 1h) })
  })
}

test "a file loses its contents exactly when it's purged" {
  before = orphaned_until(start_time)
  purged = file_with(:purged(Purge { at: start_time, by: "olga" }))
  expect not is_allowed(before, by_operator(start_time), state => state.files.put("f", purged))
  expect not is_allowed(before, by_operator(start_time), state => {
    _ = state.files.update("f", file => { file.contents = none })
  })
}

test "a file is always in its uploader's name" {
  for name in ["ann", "bo"] {
    expect (name == "ann") == is_allowed(State {}, saved_state.fake_tx(name, start_time), state => {
      state.files.put("f", file_with(:unattached))
    })
  }

  expect not is_allowed(linked_by([]), saved_state.fake_tx("bo", start_time), state => {
    _ = state.files.update("f", file => { file.uploaded_by = "bo" })
  })
}

test "a grace period is never cut short" {
  before = each(orphaned_until(start_time + 1h), linked_by([]))
  expect not is_allowed(before, by_operator(start_time), state => {
    state.files.put("f", file_with(orphan_until(start_time)))
  })
}

test "a grace period is as long as the policy says" {
  grace = each(1ms, 1h - 1ms, 1h, 1h + 1ms)
  expect (grace == 1h) == is_allowed(linked_by([]), by_operator(start_time), state => {
    state.files.put("f", file_with(orphan_until(start_time + grace)))
  })
}

// Billing and the CRM have linked the file, and billing's link was last confirmed during its
// inventory `stamp`. Its inventory 2 has this status.
fn with_inventory(status: inventories.Status, stamp: Int = 1) -> State {
  var state = linked_by(["billing", "crm"])
  state.links.put(key_of("billing"), Link { ..any_link(), confirmed_during: stamp })
  state.latest_inventory.put("billing", 2)
  state.inventories.put(("billing", 2), Inventory { begun_at: start_time, baseline: 10, status })
  state
}

fn may_sweep(before: State, take tx: Tx, application: Str) -> Bool {
  is_allowed(before, tx, state => {
    let_go(edit state, application)
    report_drop(edit state, application)
    touch_inventory(edit state)
  })
}

fn report_drop(edit state: State, application: Str, number: Int = 2) {
  inventories.report(edit state, number, :dropped, key_of(application))
  set_protection(edit state, start_time + 2h)
}

fn set_protection(edit state: State, until: Moment?) {
  _ = state.inventories.update(("billing", 2), inventory => { inventory.protected_until = until })
}

fn touch_inventory(edit state: State) {
  _ = state.inventories.update(("billing", 2), inventory => { inventory.references += 1 })
}

test "an inventory drops a link only once it's accepted, and only an older one of its own" {
  expect may_sweep(with_inventory(:applying(start_time)), by_job(), "billing")
  expect not may_sweep(with_inventory(:applying(start_time)), by_job(), "crm")
  expect not may_sweep(with_inventory(:applying(start_time), stamp: 2), by_job(), "billing")
  expect not may_sweep(with_inventory(each(:open, :abandoned, :held)), by_job(), "billing")
  expect not may_sweep(with_inventory(:open), by_application("billing"), "billing")
  expect not is_allowed(with_inventory(:open), by_application("billing"), state => {
    let_go(edit state, "billing")
    touch_inventory(edit state)
  })
}

test "a dropped link is in the report of the inventory that missed it, and no other link is" {
  before = with_inventory(:applying(start_time))
  expect not is_allowed(before, by_job(), state => report_drop(edit state, "billing"))
  expect not is_allowed(before, by_job(), state => {
    let_go(edit state, "billing")
    touch_inventory(edit state)
  })

  expect not is_allowed(before, by_job(), state => {
    let_go(edit state, "billing")
    for number in 1..=2 { report_drop(edit state, "billing", number) }
    touch_inventory(edit state)
  })
}

test "stamps tell whether a link or an inventory came first" {
  before = with_inventory(:open)
  for stamp in 0..=3 {
    link = Link { ..any_link(), made_during: stamp, confirmed_during: stamp }
    expect (stamp == 2) == is_allowed(before, by_application("billing"), state => {
      state.links.put(("billing", "other", "f"), link)
    })

    // A new link can't pass for an old one, which would dilute the share that's missing, nor an old
    // one for a new one.
    confirmed = Link { ..link, confirmed_during: 2 }
    expect (stamp == 2) == is_allowed(before, by_application("billing"), state => {
      state.links.put(("billing", "other", "f"), confirmed)
    })

    expect (stamp == 0) == is_allowed(before, by_application("billing"), state => {
      state.links.put(key_of("billing"), confirmed)
    })
  }

  expect not is_allowed(
    before,
    by_application("billing"),
    state => state.latest_inventory.put("billing", 1),
  )
  expect not is_allowed(before, by_application("billing"), state => {
    state.inventories.put(("billing", 3), Inventory { begun_at: start_time, baseline: 1 })
  })
}

// Billing's inventory 2 has these pages. It has missed this many of the 10 links that it began
// with, and one more has been made since.
fn with_pages(status: inventories.Status, pages: [Int], missing: Int) -> State {
  var state = with_inventory(status)
  state.links.put(key_of("billing"), Link { ..any_link(), made_during: 2, confirmed_during: 2 })
  for at in 0..10 {
    link = Link { ..any_link(), confirmed_during: if at < missing { at % 2 } else { 2 } }
    state.links.put(("billing", "r{at}", "f"), link)
  }

  for page in pages {
    state.pages.put(("billing", 2, page), Page { sha256: [0; 32] })
  }

  state
}

fn two_pages(missing: Int) -> Finish {
  Finish { at: start_time, pages: 2, compared: 10, missing, hold_percent: 10, vouched: 10 }
}

fn set_last_accepted(edit state: State, number: Int) {
  state.last_accepted.put("billing", Accepted { number, begun_at: start_time })
}

fn set_inventory(edit state: State, status: inventories.Status, finish: Finish?) {
  _ = state.inventories.update(("billing", 2), inventory => {
    inventory.status = status
    inventory.finish = finish
  })

  if status is :applying(_) { set_last_accepted(edit state, 2) }
}

// Returns whether such an inventory can be accepted as one of two pages.
fn may_accept(status: inventories.Status, take tx: Tx, pages: [Int], missing: Int) -> Bool {
  is_allowed(with_pages(status, pages, missing), tx, state => {
    set_inventory(edit state, :applying(start_time), two_pages(missing))
  })
}

test "an unfinished inventory is never accepted" {
  expect may_accept(:open, by_application("billing"), [1, 2], missing: 0)
  expect not may_accept(:open, by_application("billing"), [1], missing: 0)
  expect not may_accept(:open, by_application("billing"), [1, 3], missing: 0)
  expect not may_accept(:open, by_application("billing"), [1, 2, 3], missing: 0)
  expect not may_accept(
    each(:abandoned, :rejected, :superseded),
    by_operator(start_time),
    [1, 2],
    missing: 0,
  )
}

fn put_page(edit state: State, page: Int) {
  state.pages.put(("billing", 2, page), Page { sha256: [1; 32] })
}

test "only its application adds a page to an open inventory, and the page then stands" {
  open = with_pages(:open, [1], missing: 0)
  expect is_allowed(open, by_application("billing"), state => put_page(edit state, 2))
  expect not is_allowed(open, by_application("crm"), state => put_page(edit state, 2))
  expect not is_allowed(open, by_application("billing"), state => put_page(edit state, 1))
  expect not is_allowed(
    open,
    by_application("billing"),
    state => state.pages.remove(("billing", 2, 1)),
  )

  closed = with_pages(each(:abandoned, :held, :applied), [1], missing: 0)
  expect not is_allowed(closed, by_application("billing"), state => put_page(edit state, 2))
}

test "only an operator accepts a suspicious inventory" {
  expect may_accept(:open, by_application("billing"), [1, 2], missing: 1)
  expect not may_accept(each(:open, :held), by_application("billing"), [1, 2], missing: 2)
  expect may_accept(:held, by_operator(start_time), [1, 2], missing: 2)
}

test "an inventory can't choose its own counts or limit" {
  finish = each(
    two_pages(missing: 2),
    two_pages(missing: 1),
    Finish { ..two_pages(missing: 2), compared: each(11, 20) },
    Finish { ..two_pages(missing: 2), hold_percent: 50 },
  )

  before = with_pages(:open, [1, 2], missing: 2)
  expect not is_allowed(before, by_application("billing"), state => {
    set_inventory(edit state, :applying(start_time), finish)
  })

  expect (finish == two_pages(missing: 2))
    == is_allowed(before, by_application("billing"), state => {
      set_inventory(edit state, :held, finish)
    })
}

test "a held inventory's counts never change" {
  var before = with_pages(:held, [1, 2], missing: 2)
  set_inventory(edit before, :held, two_pages(missing: 5))
  expect not is_allowed(before, by_operator(start_time), state => {
    set_inventory(edit state, :held, each(none, some(two_pages(missing: 2))))
  })
}

fn may_begin(before: State, name: Str, baseline: Size) -> Bool {
  is_allowed(before, by_application(name), state => {
    state.latest_inventory.put("billing", 3)
    state.inventories.put(("billing", 3), Inventory { begun_at: start_time, baseline })
  })
}

fn set_baseline(edit state: State, baseline: Size) {
  _ = state.inventories.update(("billing", 2), inventory => { inventory.baseline = baseline })
}

test "links are counted afresh only after an accepted inventory, and a baseline never changes" {
  for baseline in [0, 1, 10, 11] {
    accepted = with_inventory(:applied)
    expect may_begin(accepted, "billing", baseline) == (baseline == 1)
    expect is_allowed(
      accepted,
      by_application("billing"),
      state => set_baseline(edit state, baseline),
    ) == (baseline == 10)

    for status in [inventories.Status.open, :held, :rejected] {
      var unaccepted = with_inventory(status)
      expect may_begin(unaccepted, "billing", baseline) == (baseline == 1)
      set_baseline(edit unaccepted, 0)
      expect may_begin(unaccepted, "billing", baseline) == (baseline == 0)
    }
  }
}

test "only an operator accepts an inventory that's over the limit for its baseline" {
  baseline = each(9, 10)
  var before = with_pages(:open, [1, 2], missing: 1)
  set_baseline(edit before, baseline)
  expect (baseline == 10) == is_allowed(before, by_application("billing"), state => {
    set_inventory(edit state, :applying(start_time), two_pages(missing: 1))
  })
}

test "only an operator accepts an inventory that's over the limit for the links vouched for" {
  vouched = each(none, some(9), some(10))
  before = with_pages(:open, [1, 2], missing: 1)
  expect (vouched == 10) == is_allowed(before, by_application("billing"), state => {
    set_inventory(edit state, :applying(start_time), Finish { ..two_pages(missing: 1), vouched })
  })
}

test "only its application begins or finishes an inventory" {
  name = each("billing", "crm")
  expect (name == "billing") == may_accept(:open, by_application(name), [1, 2], missing: 0)
  expect (name == "billing") == may_begin(with_inventory(:applied), name, baseline: 1)
}

fn may_move(from: inventories.Status, to: inventories.Status, take tx: Tx) -> Bool {
  is_allowed(with_inventory(from), tx, state => set_inventory(edit state, to, none))
}

test "a held inventory waits for an operator or a newer inventory" {
  expect may_move(:held, :rejected, by_operator(start_time))
  expect may_move(:held, :superseded, by_application("billing"))
  expect not may_move(:held, :superseded, by_application("crm"))
  expect not may_move(:held, each(:rejected, :applied, :abandoned), by_application("billing"))
  expect not may_move(:rejected, :applied, by_operator(start_time))
}

fn hide(edit inventory: Inventory) { inventory.discard_at = start_time }

fn put_in_brief(edit inventory: Inventory) {
  inventory.brief = Counts { pages: 0, dangling: 0, adopted: 0 }
}

// Whether billing's inventory 2 may be changed in this way, as its latest number rises to `newest`.
fn may_expire(before: State, take tx: Tx, expire: fn(edit Inventory), newest: Int = 32) -> Bool {
  is_allowed(before, tx, state => {
    state.latest_inventory.put("billing", newest)
    _ = state.inventories.update(("billing", 2), inventory => expire(edit inventory))
  })
}

test "an inventory is discarded only once it has ended" {
  status = each(inventories.Status.open, :held, :applying(start_time), :applied)
  before = with_inventory(status)
  expect not is_allowed(before, by_job(), state => state.inventories.remove(("billing", 2)))
  expect (status is :applied) == may_expire(before, by_application("billing"), hide)
  expect (status is :applied) == may_expire(before, by_application("billing"), put_in_brief)
}

test "only an old inventory expires, and only as its own application begins another" {
  (name, previous, newest) = (each("billing", "crm"), each(30, 32), each(31, 32))
  var before = with_inventory(:applied)
  before.latest_inventory.put("billing", previous)
  is_due = (name, previous, newest) == ("billing", 30, 32)
  expect is_due == may_expire(before, by_application(name), hide, newest)
  expect is_due == may_expire(before, by_application(name), put_in_brief, newest)
  expect not is_allowed(before, by_application(name), state => {
    _ = state.inventories.update(("billing", 2), hide)
  })
}

test "a drop protects its inventory for twice the grace period" {
  until = each(none, some(start_time + 2h - 1ms), some(start_time + 2h))
  before = with_inventory(:applying(start_time))
  expect (until == start_time + 2h) == is_allowed(before, by_job(), state => {
    let_go(edit state, "billing")
    report_drop(edit state, "billing")
    set_protection(edit state, until)
  })
}

test "a protection is never cut short" {
  end = start_time + 2h
  var before = with_inventory(:applied)
  set_protection(edit before, end)
  expect is_allowed(before, by_job(), state => set_protection(edit state, end + 1ms))
  expect not is_allowed(before, by_job(), state => set_protection(edit state, end - 1ms))
  expect not is_allowed(before, by_job(), state => set_protection(edit state, none))
  for now in [end - 1ms, end] {
    tx = saved_state.fake_tx("billing", now, application_role)
    expect (now == end) == may_expire(before, tx, hide)
  }
}

fn may_remove_item(before: State, report: Report) -> Bool {
  is_allowed(before, by_job(), state => {
    state.findings.remove(("billing", 2, report.name, "r", "f"))
  })
}

test "a report stays whole for as long as it can be read" {
  report = each(Report.all)
  var state = with_inventory(:applied)
  inventories.report(edit state, 2, report, key_of("billing"))
  expect not may_remove_item(state, report)
  _ = state.inventories.update(("billing", 2), put_in_brief)
  expect may_remove_item(state, report) == (report != :dropped)
  _ = state.inventories.update(("billing", 2), hide)
  expect may_remove_item(state, report)
}

fn set_losses(edit state: State, losses: List<Loss>) {
  _ = state.files.update("f", file => { file.losses = losses })
}

fn loss(app: Str, during: Int) -> Loss { Loss { app, during } }

test "a file waits on an application that lets go of it, from that one's latest inventory" {
  var before = with_inventory(:open)
  for losses in [List<Loss>(), [loss("billing", 1)], [loss("crm", 2)], [loss("billing", 2)]] {
    expect losses.has(loss("billing", 2))
      == is_allowed(before, by_application("billing"), state => {
        state.links.remove(key_of("billing"))
        set_losses(edit state, losses)
      })
  }

  before.links.put(("billing", "other", "f"), any_link())
  expect is_allowed(
    before,
    by_application("billing"),
    state => state.links.remove(key_of("billing")),
  )
}

// The file is an orphan that billing lost during its inventory 1, and that's past its grace period.
// One from data without waits has that loss only as its last link.
fn waiting_on_billing(is_upgraded: Bool) -> State {
  last_link = LastLink { app: "billing", record: "r", inventory: none }
  var state = State {}
  state.files.put("f", file_with(:orphan(Orphan {
    since: start_time,
    grace_ends: start_time,
    last_link,
  })))

  state.latest_inventory.put("billing", 2)
  if is_upgraded {
    state.latest_at_upgrade.put("billing", 1)
  } else {
    set_losses(edit state, [loss("billing", 1)])
  }

  state
}

test "a loss outlasts another application's rescue of the file" {
  is_upgraded = each(false, true)
  before = waiting_on_billing(is_upgraded)
  kept = Loss { app: "billing", during: 1, is_from_upgrade: is_upgraded }
  for losses in [
    List<Loss>(),
    [Loss { ..kept, during: 0 }],
    [Loss { ..kept, app: "crm" }],
    [Loss { ..kept, is_from_upgrade: not is_upgraded }],
    [kept],
  ] {
    expect losses.has(kept) == is_allowed(before, by_application("crm"), state => {
      attach_file(edit state, "crm")
      set_losses(edit state, losses)
    })
  }
}

test "assumed losses are stamped once, with the latest number" {
  before = waiting_on_billing(is_upgraded: each(false, true))
  for number in [0, 2] {
    expect (number == 2 and not before.latest_at_upgrade.has("billing"))
      == is_allowed(before, by_job(), state => state.latest_at_upgrade.put("billing", number))
  }
}

test "an application's word is just its latest accepted inventory" {
  status = each(inventories.Status.open, :abandoned, :held, :rejected, :superseded, :applied)
  var before = with_inventory(status)
  expect (status is :applied)
    == is_allowed(before, by_job(), state => set_last_accepted(edit state, 2))
  expect not is_allowed(before, by_job(), state => set_last_accepted(edit state, 3))

  set_last_accepted(edit before, 3)
  expect not is_allowed(before, by_job(), state => set_last_accepted(edit state, 2))
  expect not is_allowed(before, by_job(), state => state.last_accepted.remove("billing"))

  expect not is_allowed(with_inventory(:held), by_operator(start_time), state => {
    set_inventory(edit state, :applying(start_time), none)
    state.last_accepted.remove("billing")
  })
}

test "a purge records just the applications that the file still waited on" {
  var before = waiting_on_billing(is_upgraded: each(false, true))
  accepted = each(0..=2)
  if accepted > 0 { set_last_accepted(edit before, accepted) }
  waiting: List<Text> = if accepted == 2 { [] } else { ["billing"] }
  for unconfirmed_by in [List<Text>(), ["billing"], ["crm"], ["billing", "crm"]] {
    purged = file_with(:purged(Purge { at: start_time, by: "olga", unconfirmed_by }))
    expect (unconfirmed_by == waiting) == is_allowed(before, by_operator(start_time), state => {
      state.files.put("f", File { ..purged, contents: none })
    })
  }
}
