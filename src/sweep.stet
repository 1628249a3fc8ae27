// Applies accepted inventories in the background. Each change drops only a batch of links, so that
// uploads and attachments go on meanwhile, and a crash loses no progress.
import server/http
import server/jobs
import server/saved_state { Tx }
import ./inventories { InventoryKey }
import ./links
import ./policy { Grace }
import ./state { database, State }

const links_per_change = 1_000

pub fn add_job(edit router: http.Router<Text>) {
  router.background(() => {
    grace = policy.current().grace
    jobs.when_due(
      database,
      state => state.inventories.times(it => it.next_batch),
      (state, tx, key) => { drop_batch(edit state, tx, key, grace, links_per_change) },
    )
  })
}

// The missing links are looked up again for each batch, so one that has been attached or listed
// since the inventory was accepted is kept.
pub fn drop_batch(edit state: State, tx: Tx, key: InventoryKey, grace: Grace, batch_size: Int) {
  var inventory = state.inventories.get(key) else panic("a row that's due is there")
  :applying(due) = inventory.status else panic("only an inventory that's being applied is due")
  (application, number) = key
  batch = links.unconfirmed(state, application, number).limit(batch_size).keys()
  for link_key in batch {
    links.remove(edit state, tx, link_key, grace, number)
    inventories.report(edit state, number, :dropped, link_key)
  }

  inventory.status = if batch.size < batch_size { :applied } else { :applying(due + 1ms) }
  state.inventories.put(key, inventory)
}
