// Proofs that a reply can't give away another's data, even by how it refuses. Nothing calls this
// code. Most lists have claims of their own, and privacy.tests compares every route's replies.
import error
import server/http { SignedIn }
import ./access
import ./file_routes
import ./inventories { Finding, FindingKey, Inventory, InventoryKey, Page, PageKey }
import ./inventory_routes
import ./links { Link, LinkKey }
import ./state { State }

type Outcome<T> = replied(T) | refused(error.Error)

fn outcome<T>(reply: fn() -> T fails error.Error) -> Outcome<T> {
  :replied(reply() catch refusal { return :refused(refusal) })
}

// Asking for the details or the contents of a file that the caller may not see is just like asking
// a store that has nothing in it.
pub fn hidden_file_looks_missing(state: State, caller: SignedIn<Text>, id: Text) -> ProofOnly<Bool>
    fails nothing {
  claim result

  details = outcome(() => file_routes.details(state, caller, id))
  no_details = outcome(() => file_routes.details(State {}, caller, id))
  download = outcome(() => access.visible_file(state, caller, id))
  no_download = outcome(() => access.visible_file(State {}, caller, id))
  proof_only(
    access.may_see(state, caller, id)
      or (identical(details, no_details) and identical(download, no_download))
  )
}

// A row of an application's to put, or with none to remove.
pub type Edit =
  | link(LinkKey, Link?)
  | inventory(InventoryKey, Inventory?)
  | page(PageKey, Page?)
  | finding(FindingKey, Finding?)

// Makes the edit, and returns the application whose row it was.
fn make_edit(edit state: State, change: Edit) -> Text {
  match change {
    :link(key, row) => {
      if row is some(link) { state.links.put(key, link) } else { state.links.remove(key) }
      key.0
    }
    :inventory(key, row) => {
      if row is some(inventory) {
        state.inventories.put(key, inventory)
      } else {
        state.inventories.remove(key)
      }

      key.0
    }
    :page(key, row) => {
      if row is some(page) { state.pages.put(key, page) } else { state.pages.remove(key) }
      key.0
    }
    :finding(key, row) => {
      if row is some(finding) {
        state.findings.put(key, finding)
      } else {
        state.findings.remove(key)
      }

      key.0
    }
  }
}

// No row of another application's makes a difference to how an inventory is shown, counts and all.
pub fn inventory_ignores_others(
  edit state: State,
  key: InventoryKey,
  change: Edit,
) -> ProofOnly<Bool> fails nothing {
  claim result

  before = outcome(() => inventory_routes.details(state, key))
  owner = make_edit(edit state, change)
  after = outcome(() => inventory_routes.details(state, key))
  proof_only(owner == key.0 or identical(before, after))
}
