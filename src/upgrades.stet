// What makes data from older releases work. Each kind of data is named for what it lacks, and so is
// its sample in test/. From oldest to newest, they are:
//
// - Data without baselines needs no step. `Inventory.baseline` is 0, so any drop is reviewed until
//   an inventory is accepted. It has no sample.
// - Data without protections doesn't say how long a drop's record is kept. `run` adds that.
// - Data without waits has no `last_accepted`, and its orphans have no `losses`. `run` adds the
//   first, and `assumed_loss` stands in for the second whenever such an orphan is read.
// - Data without lists needs no step. Its losses don't say which came from `assumed_loss`, so they
//   all count as an application's own, and show in its `waiting` list.
// - Data without backings has no `Link.backing` or `Finish.vouched`. Such a link counts as vouched
//   for until it's next attached or listed, and `assumed_backing` then stands in.
//
// Each kind also lacks whatever the kinds below it do.
import server/store
import ./files { File }
import ./inventories { Inventory, InventoryKey, Report }
import ./links { Link }
import ./policy { Grace }
import ./reserve
import ./retention
import ./state { database, State }
import ./vouching { Backing, Numbers }
import ./waits { Loss, Waiting }

// Call this before the server takes requests or runs its jobs. It saves nothing if the data is up
// to date, and goes on from wherever a start that failed had got to.
pub fn run(grace: Grace) {
  protect_drops(grace)
  note_acceptances()
  note_losses()
}

// Data without protections: each inventory that has dropped links is given one, once, so that no
// later GRACE changes it.
fn protect_drops(grace: Grace) {
  drops = store.read_state(database.state(), state => unprotected_drops(state))
  if drops.is_empty() { return }
  reserve.save_upgrade((state, _) => { protect_all(edit state, drops, grace) })
}

fn protect_all(edit state: State, drops: [(InventoryKey, Moment)], grace: Grace) {
  claim every other: InventoryKey { is_same_or_protected(old state, state, other) }

  for (key, dropped_at) in drops {
    _ = state.inventories.update(
      key,
      inventory => retention.protect(edit inventory, dropped_at, grace),
    )
  }
}

// The inventory is as it was, or else all that differs is its protection, which is no shorter.
spec fn is_same_or_protected(before: State, after: State, key: InventoryKey) -> Bool {
  identical(after.inventories.row(key), before.inventories.row(key))
    or (before.inventories.row(key) is some(was)
      and after.inventories.row(key) is some(inventory)
      and inventory.protected_until is some(until)
      and (was.protected_until else until) <= until
      and inventory == Inventory { ..was, protected_until: until })
}

// The inventories that have dropped links and have no protection, and when those count as dropped.
fn unprotected_drops(state: State) -> List<(InventoryKey, Moment)> {
  state.inventories.all().to_list().filter_map(((key, inventory)) => {
    finish = try inventory.finish
    if inventory.protected_until is not none or inventory.discard_at is not none { return none }

    // Ruling these out first spares an ordinary start any read of the disk.
    if finish.missing == 0 or inventory.status is not :applying(_) | :applied { return none }
    (application, number) = key
    if state.findings.count_under((application, number, Report.dropped.name)) == 0 { return none }
    (key, inventory.review?.at else finish.at)
  })
}

// Data without waits: `last_accepted` starts from the inventories that are still kept.
fn note_acceptances() {
  for key in unnoted_acceptances(database.state()) {
    reserve.save_upgrade((state, _) => {
      inventory = inventories.find(state, key)
      if inventory.status is not :applying(_) | :applied { panic("the inventory was accepted") }
      waits.note_accepted(edit state, key, inventory.begun_at)
    })
  }
}

// Each application's latest accepted inventory that's still kept, unless it has been noted.
fn unnoted_acceptances(state: State) -> List<InventoryKey> {
  var latest = Map<Text, Int>()
  for ((application, number), inventory) in state.inventories.all().to_list() {
    is_kept = inventory.discard_at is none
    if is_kept and inventory.status is :applying(_) | :applied { latest[application] = number }
  }

  latest
    .filter((application, number) => not waits.has_accepted_after(state, application, number - 1))
    .map((application, number) => (application, number))
}

// Data without waits: this fixes when its orphans' last links count as lost, and adds up those
// orphans. Their own rows are left alone, so that this fits even when memory is full.
fn note_losses() {
  for application, waiting in unnoted_losses(database.state()) {
    reserve.save_upgrade((state, _) => {
      during = inventories.latest_number(state, application)
      state.latest_at_upgrade.insert(application, during)
      state.orphan_totals.insert((application, during), waiting)
    })
  }
}

fn unnoted_losses(state: State) -> Map<Text, Waiting> {
  var found = Map<Text, Waiting>()
  for row in state.files.all_by(it => it.grace_ends) {
    orphan = row.value()
    application = last_app_without_loss(orphan) else continue
    if state.latest_at_upgrade.has(application) { continue }
    edit total = found.get_or_insert(application, Waiting {})
    total.files += 1
    total.bytes += orphan.size
  }

  found
}

// The application whose link the file lost last, if it's an orphan from data without waits.
fn last_app_without_loss(file: File) -> Text? {
  :orphan(orphan) = file.status else return none
  if file.losses.is_empty() { orphan.last_link?.app } else { none }
}

// Data without waits: an orphan waits on its last link, as if that were lost at the upgrade.
// Returns none for any other file.
pub fn assumed_loss(state: State, file: File) -> Loss? {
  app = try last_app_without_loss(file)
  during = state.latest_at_upgrade.get(app) else panic("the first start noted this")
  Loss { app, during, is_from_upgrade: true }
}

// Data without backings doesn't say how a link was made. So this goes by when it was, and by
// whether the last accepted inventory missed it.
fn is_taken_as_vouched(link: Link, now: Numbers) -> Bool {
  link.made_during <= now.accepted <= link.confirmed_during
}

pub fn assumed_backing(link: Link, now: Numbers) -> Backing {
  if is_taken_as_vouched(link, now) { Backing.of(now.accepted, held: none) } else { Backing {} }
}

// Data without backings: a link that's vouched for needs none, unless the held inventory missed it.
// Leaving its row the same size lets an inventory list it while memory is full.
pub fn stays_without_backing(link: Link, now: Numbers) -> Bool {
  is_missed_by_held = now.held is some(held) and link.confirmed_during < held
  link.backing is none and is_taken_as_vouched(link, now) and not is_missed_by_held
}
