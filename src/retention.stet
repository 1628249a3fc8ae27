// Discards old inventories. Each one reports the same dangling references again, so keeping them
// all would fill the store.
import server/http
import server/jobs
import server/saved_state { Tx }
import ./inventories { Inventory, InventoryKey }
import ./policy { Grace }
import ./state { database, State }

const inventories_kept = 30
const rows_per_change = 1_000

pub fn add_job(edit router: http.Router<Text>) {
  router.background(() => {
    jobs.when_due(database, state => state.inventories.times(it => it.discard_at), discard_batch)
  })
}

// The second grace period is the operator's time to decide on the purge. An earlier drop's
// protection may be the longer one, if GRACE has been lowered or the clock set back since.
pub fn protect(edit inventory: Inventory, dropped_at: Moment, grace: Grace) {
  until = dropped_at + grace * 2
  inventory.protected_until = max(until, inventory.protected_until else until)
}

// Hides the application's old inventories at once, and leaves their rows for the job to remove.
// One that's held, being applied or protected stays until a later call.
pub fn expire_old(edit state: State, tx: Tx, application: Str, latest: Int) {
  claim every other: InventoryKey { is_same_or_expired(old state, state, other) }

  for key in state.inventories.all()
      .under(application)
      .through((application, latest - inventories_kept))
      .keys() {
    _ = state.inventories.update(key, inventory => {
      is_protected = inventory.protected_until is some(until) and tx.now < until
      if inventory.status is :abandoned | :rejected | :superseded | :applied and not is_protected {
        inventory.discard_at = inventory.discard_at else tx.now
      }
    })
  }
}

// The inventory is as it was, or else it had ended and all that differs is that it's hidden.
spec fn is_same_or_expired(before: State, after: State, key: InventoryKey) -> Bool {
  identical(after.inventories.row(key), before.inventories.row(key))
    or (before.inventories.row(key) is some(was)
      and was.status is :abandoned | :rejected | :superseded | :applied
      and after.inventories.row(key) is some(inventory)
      and inventory.discard_at is not none
      and inventory == Inventory { ..was, discard_at: inventory.discard_at })
}

fn discard_batch(edit state: State, edit _tx: Tx, key: InventoryKey) {
  if state.inventories.get(key)?.discard_at is none { panic("only a hidden inventory is due") }
  _ = state.findings.remove_range(:under(key), rows_per_change)
  _ = state.pages.remove_range(:under(key), rows_per_change)
  if state.findings.count_under(key) == 0 and state.pages.count_under(key) == 0 {
    state.inventories.remove(key)
    return
  }

  _ = state.inventories.update(key, inventory => {
    inventory.discard_at = inventory.discard_at.map(due => due + 1ms)
  })
}
