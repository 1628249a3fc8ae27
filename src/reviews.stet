// An operator's review of the inventories that are held.
import error
import json { Json }
import server/http { Request, Response }
import server/saved_state { Tx }
import server/verbs { Verbs }
import ./access { ApplicationOrOperator, Operator }
import ./inventories { InventoryKey, Review }
import ./inventory_routes { InventoryView }
import ./link_routes { LinkView }
import ./links
import ./paging { Listing, Wanted }
import ./reserve
import ./state { database, State }
import ./waits

pub fn add_routes(edit router: http.Router<Text>) {
  router.read("GET /reviews", list_held)
  router.read("GET /apps/:app/inventories/:number/missing", list_missing)
  router.write("POST /apps/:app/inventories/:number/review", review)
}

pub type Decision = approve | reject

pub fn decide(edit state: State, tx: Tx, key: InventoryKey, decision: Decision) {
  access.check_operator(tx)
  var inventory = inventories.find(state, key)
  if inventory.status is not :held {
    fail error.conflict("The inventory isn't held for review.", code: "not_held")
  }

  inventory.review = Review { at: tx.now, by: tx.user_id }
  inventory.status = match decision {
    :approve => :applying(tx.now)
    :reject => :rejected
  }

  if decision is :approve { waits.note_accepted(edit state, key, inventory.begun_at) }
  state.inventories.put(key, inventory)
}

fn list_held(_: Operator, request: Request, wanted: Wanted) -> Listing<InventoryView> {
  database.read(request, state => {
    rows = state.inventories.all_by(it => it.held)
    paging.listing(rows.page(wanted.from, wanted.limit, (key, inventory) => {
      inventory_routes.view(state, key, inventory)
    }))
  })
}

// These are the links that an approval would drop. The list can only get shorter.
fn list_missing(
  reader: ApplicationOrOperator,
  request: Request,
  number: Int,
  wanted: Wanted,
) -> Listing<LinkView> {
  database.read(request, state => {
    _ = inventories.find(state, (reader.application, number))
    rows = links.unconfirmed(state, reader.application, number)
    paging.listing(rows.page(wanted.from, wanted.limit, (key, link) => link_routes.view(key, link)))
  })
}

data NewReview is Json { decision: Decision }

fn review(operator: Operator, request: Request, app: Str, number: Int, new: NewReview) -> Response {
  reserve.write_review(request, operator.caller, (state, tx) => {
    decide(edit state, tx, (app, number), new.decision)
    inventory_routes.respond(200, state, (app, number))
  })
}
