// The routes with which an operator reviews the inventories that are held.
import json { Json }
import server/http { Request, Response }
import server/verbs { Verbs }
import ./access { ApplicationOrOperator, Operator }
import ./inventories
import ./inventory_routes { InventoryView }
import ./link_routes { LinkView }
import ./links
import ./paging { Listing, Wanted }
import ./reserve
import ./reviews { Decision }
import ./state { database }

pub fn add_routes(edit router: http.Router<Text>) {
  router.read("GET /reviews", list_held)
  router.read("GET /apps/:app/inventories/:number/missing", list_missing)
  router.write("POST /apps/:app/inventories/:number/review", review)
}

fn list_held(_: Operator<Wanted>, request: Request, wanted: Wanted) -> Listing<InventoryView> {
  database.read(request, state => {
    rows = state.inventories.all_by(it => it.held)
    paging.listing(rows.page(wanted.from, wanted.limit, (key, inventory) => {
      inventory_routes.view(state, key, inventory)
    }))
  })
}

// These are the links that an approval would drop. The list can only get shorter.
fn list_missing(
  reader: ApplicationOrOperator<Wanted>,
  request: Request,
  number: Int,
  wanted: Wanted,
) -> Listing<LinkView> {
  database.read(request, state => {
    _ = inventories.find(state, (reader.application, number))
    rows = links.unconfirmed(state, reader.application, number)
    paging.listing(rows.page(wanted.from, wanted.limit, (key, link) => link_routes.view(key, link)))
  })
}

data NewReview is Json { decision: Decision }

fn review(operator: Operator, request: Request, app: Str, number: Int, new: NewReview) -> Response {
  reserve.write_review(request, operator.caller, (state, tx) => {
    reviews.decide(edit state, tx, (app, number), new.decision)
    inventory_routes.respond(200, state, (app, number))
  })
}
