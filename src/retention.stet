// Discards old inventories. Each one reports the same dangling references again, so keeping them
// all would fill the store. One that has dropped a link lately is first kept in brief, as the
// record of that drop.
import server/http
import server/jobs
import server/saved_state { Tx }
import ./batches
import ./inventories { Inventory, InventoryKey, Report }
import ./policy { Grace }
import ./state { database, State }

const inventories_kept = 30
const rows_per_change = 1_000

pub fn add_jobs(edit router: http.Router<Text>) {
  router.background(() => {
    jobs.when_due(database, state => state.inventories.times(it => it.trim_at), trim_batch)
  })

  router.background(() => {
    jobs.when_due(database, state => state.inventories.times(it => it.discard_at), discard_batch)
  })
}

// The second grace period is the operator's time to decide on the purge. An earlier drop's
// protection may be the longer one, if GRACE has been lowered or the clock set back since.
pub fn protect(edit inventory: Inventory, dropped_at: Moment, grace: Grace) {
  until = dropped_at + grace * 2
  inventory.protected_until = max(until, inventory.protected_until else until)
}

// Hides each of the application's old inventories at once, or puts it in brief if it's protected,
// and leaves its rows for the jobs to remove. One that's held or being applied stays whole until a
// later call.
pub fn expire_old(edit state: State, tx: Tx, application: Str, latest: Int) {
  claim every other: InventoryKey { is_same_or_expired(old state, state, other) }

  claim every other: InventoryKey {
    (other.0 == application and other.1 <= latest - inventories_kept)
      or identical(state.inventories.row(other), (old state).inventories.row(other))
  }

  for key in state.inventories.all()
      .under(application)
      .through((application, latest - inventories_kept))
      .keys() {
    inventory = state.inventories.get(key) else panic("a row in a walk is there")
    has_ended = inventory.status is :abandoned | :rejected | :superseded | :applied
    if not has_ended or inventory.discard_at is not none { continue }
    is_protected = inventory.protected_until is some(until) and tx.now < until
    if not is_protected {
      state.inventories.put(key, Inventory { ..inventory, discard_at: tx.now })
    } else if inventory.brief is none {
      brief = inventories.counts(state, key, inventory)
      state.inventories.put(key, Inventory { ..inventory, brief, trim_at: tx.now })
    }
  }
}

// The inventory is as it was, or else it had ended and all that differs is that it's hidden or in
// brief.
spec fn is_same_or_expired(before: State, after: State, key: InventoryKey) -> Bool {
  identical(after.inventories.row(key), before.inventories.row(key))
    or (before.inventories.row(key) is some(was)
      and was.status is :abandoned | :rejected | :superseded | :applied
      and after.inventories.row(key) is some(inventory)
      and (inventory.discard_at is not none or inventory.brief is not none)
      and inventory == Inventory {
        ..was,
        brief: inventory.brief,
        trim_at: inventory.trim_at,
        discard_at: inventory.discard_at,
      })
}

pub fn trim_batch(edit state: State, edit tx: Tx, key: InventoryKey) {
  if state.inventories.get(key)?.brief is none { panic("only an inventory in brief is due") }
  due = state.inventories.get(key)?.trim_at else panic("a row that's due has a time")
  batch = batches.plan(rows_per_change, due, tx.now)
  (application, number) = key
  dangling =
    state.findings.remove_range(:under((application, number, Report.dangling.name)), batch.size)
  adopted =
    state.findings.remove_range(:under((application, number, Report.adopted.name)), batch.size)
  pages = state.pages.remove_range(:under(key), batch.size)
  is_done = [dangling.size, adopted.size, pages.size].all(size => size < batch.size)
  _ = state.inventories.update(key, inventory => {
    inventory.trim_at = if is_done { none } else { batch.next_due }
  })
}

pub fn discard_batch(edit state: State, edit tx: Tx, key: InventoryKey) {
  due = state.inventories.get(key)?.discard_at else panic("only a hidden inventory is due")
  batch = batches.plan(rows_per_change, due, tx.now)
  _ = state.findings.remove_range(:under(key), batch.size)
  _ = state.pages.remove_range(:under(key), batch.size)
  if state.findings.count_under(key) == 0 and state.pages.count_under(key) == 0 {
    state.inventories.remove(key)
    return
  }

  _ = state.inventories.update(key, inventory => { inventory.discard_at = batch.next_due })
}
