// The routes with which an operator deals with abandoned files.
import error
import json { Json }
import system
import server/http { Request, Response }
import server/verbs { Verbs }
import ./access { Operator }
import ./file_routes { FileView, operator_view }
import ./files
import ./paging { Listing, Wanted }
import ./policy
import ./queries { Both }
import ./reserve
import ./state { database, State }
import ./waits

pub fn add_routes(edit router: http.Router<Text>) {
  router.read("GET /unattached", list_unattached)
  router.write("POST /unattached/:id/set-aside", set_aside)
  router.read("GET /orphans", list_orphans)
  router.write("POST /purges", purge)
}

fn list_unattached(_: Operator<Wanted>, request: Request, wanted: Wanted) -> Listing<FileView> {
  database.read(request, state => {
    rows = state.files.all_by(it => it.unattached_since)
    paging.listing(
      rows.page(wanted.from, wanted.limit, (id, file) => operator_view(state, id, file))
    )
  })
}

fn set_aside(operator: Operator, request: Request, id: Str) -> Response {
  database.write(request, operator.caller, (state, tx) => {
    files.set_aside_unattached(edit state, tx, id, policy.current().grace)
    http.json_of(200, operator_view(state, id, error.found(state.files.get(id))))
  })
}

pub data OrphanFilter { only_purgeable: Bool = false, waiting_on: Text? = none }

// An empty name mustn't list every orphan, since the list may be what's purged without that name.
pub OrphanFilter is http.Query { null_is_none = false }

fn list_orphans(
  _: Operator<Both<OrphanFilter, Wanted>>,
  request: Request,
  filter: OrphanFilter,
  wanted: Wanted,
) -> Listing<FileView> {
  now = Clock.now()
  database.read(request, state => orphans(state, filter, now, wanted))
}

// No index can hold who an orphan waits on, since that changes while its row stays as it is. So
// this reads past the orphans that it leaves out. Only the last page is short, however large its
// items.
pub fn orphans(
  state: State,
  filter: OrphanFilter,
  now: Moment,
  wanted: Wanted,
) -> Listing<FileView> {
  all = state.files.all_by(it => it.grace_ends)
  rows = if filter.only_purgeable { all.through(now) } else { all }
  paging.listing(
    rows.page(wanted.from, wanted.limit, (id, file) => {
      waiting_on = waits.waiting_on(state, file)
      if filter.only_purgeable and not waiting_on.is_empty() { return none }
      if filter.waiting_on is some(name) and not waiting_on.has(name) { return none }
      some(operator_view(state, id, file))
    }, max_bytes: system.no_limit)
  )
}

// The operator names each file, so an approval never covers one that they haven't seen.
type FileIds = List<Text> where 1 <= it.size <= 1_000
type Names = List<Text> where it.size <= 100
data Approval is Json { files: FileIds, without: Names = [] }

fn purge(operator: Operator, request: Request, approval: Approval) -> Response {
  reserve.write_purge(request, operator.caller, (state, tx) => {
    http.json_of(200, files.purge(edit state, tx, approval.files, approval.without))
  })
}
