// The list from which an operator can tell that an application has gone silent.
import json { Json }
import server/http { Request }
import server/store
import server/verbs { Verbs }
import ./access { Operator }
import ./links
import ./paging { Listing, Wanted }
import ./state { database, State }
import ./waits { Accepted, Waiting }

pub fn add_routes(edit router: http.Router<Text>) { router.read("GET /apps", list) }

pub data AppView is Json { app: Text, links: Int, last_accepted: Accepted?, waiting: Waiting }

fn list(_: Operator, request: Request, wanted: Wanted) -> Listing<AppView> {
  database.read(request, state => applications(state, wanted))
}

// The names come from the data and not the settings, since one may no longer have a token. They're
// gathered in a table, so that this is paged like any other list.
pub fn applications(state: State, wanted: Wanted) -> Listing<AppView> {
  var totals: store.Table<Text, Waiting> = store.Table()
  for app in state.latest_inventory.all().keys() + links.owners(state) {
    // allow(lost-edit): this table is only for paging
    totals.put(app, Waiting {})
  }

  for app, waiting in waits.totals(state) { totals.put(app, waiting) }
  paging.listing(totals.all().page(wanted.from, wanted.limit, (app, waiting) => AppView {
    app,
    links: links.count_owned(state, app),
    last_accepted: state.last_accepted.get(app),
    waiting,
  }))
}
