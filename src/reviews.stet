// An operator's review of an inventory that's held.
import error
import server/saved_state { Tx }
import ./access
import ./inventories { Inventory, InventoryKey, Review }
import ./state { State }

pub type Decision = approve | reject

pub fn decide(edit state: State, tx: Tx, key: InventoryKey, decision: Decision) {
  access.check_operator(tx)
  var inventory = inventories.find(state, key)
  if inventory.status is not :held {
    fail error.conflict("The inventory isn't held for review.", code: "not_held")
  }

  inventory.review = Review { at: tx.now, by: tx.user_id }
  match decision {
    :approve => inventories.accept(edit state, tx, key, inventory)
    :reject => state.inventories.put(key, Inventory { ..inventory, status: :rejected })
  }
}
