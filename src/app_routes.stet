// The lists from which an operator can tell that an application has gone silent, and an application
// can tell what it's holding up.
import json { Json }
import system
import server/http { Request }
import server/store
import server/verbs { Verbs }
import ./access { ApplicationOrOperator, Operator }
import ./links
import ./paging { Listing, Wanted }
import ./state { database, State }
import ./waits { Accepted, Waiting }

pub fn add_routes(edit router: http.Router<Text>) {
  router.read("GET /apps", list)
  router.read("GET /apps/:app/waiting", list_waiting)
}

pub data AppView is Json { app: Text, links: Int, last_accepted: Accepted?, waiting: Waiting }

fn list(_: Operator<Wanted>, request: Request, wanted: Wanted) -> Listing<AppView> {
  database.read(request, state => applications(state, wanted))
}

// The names come from the data and not the settings, since one may no longer have a token. They're
// gathered in a table, so that this is paged like any other list.
pub fn applications(state: State, wanted: Wanted) -> Listing<AppView> {
  var totals: store.Table<Text, Waiting> = store.Table()
  for app in state.latest_inventory.all().keys() + links.owners(state) {
    // allow(lost-edit): this table is only for paging
    totals.put(app, Waiting {})
  }

  for app, waiting in waits.totals(state) { totals.put(app, waiting) }
  paging.listing(totals.all().page(wanted.from, wanted.limit, (app, waiting) => AppView {
    app,
    links: links.count_owned(state, app),
    last_accepted: state.last_accepted.get(app),
    waiting,
  }))
}

pub data WaitingFile is Json { id: Text, name: Text, size: Int }

fn list_waiting(
  reader: ApplicationOrOperator<Wanted>,
  request: Request,
  wanted: Wanted,
) -> Listing<WaitingFile> {
  database.read(request, state => waiting_files(state, reader.application, wanted))
}

// This reads past the files that it leaves out. An index of losses would spare it that, but would
// grow with each file that an approval drops, and that has to work when memory is full. Only the
// last page is short, however large its items.
pub fn waiting_files(state: State, application: Text, wanted: Wanted) -> Listing<WaitingFile> {
  // `is_waiting` is what a purge goes by, so no listed file can be purged without this name.
  claim every item in result.items {
    state.files.row(item.id) is some(file)
      and item.name == file.name
      and item.size == file.size
      and waits.is_waiting(state, file, application)
  }

  paging.listing(
    state.files.all().page(wanted.from, wanted.limit, (id, file) => {
      if not waits.is_listed(state, application, id, file) { return none }
      some(WaitingFile { id, name: file.name, size: file.size })
    }, max_bytes: system.no_limit)
  )
}
