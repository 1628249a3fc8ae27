// The routes with which an operator deals with abandoned files.
import server/http { Request }
import server/verbs { Verbs }
import ./access { Operator }
import ./file_routes { FileView, operator_view }
import ./paging { Listing, Wanted }
import ./state { database }

pub fn add_routes(edit router: http.Router<Text>) { router.read("GET /orphans", list_orphans) }

data OrphanFilter is http.Query { only_purgeable: Bool = false }

fn list_orphans(
  _: Operator,
  request: Request,
  filter: OrphanFilter,
  wanted: Wanted,
) -> Listing<FileView> {
  latest = if filter.only_purgeable { some(Clock.now()) } else { none }
  database.read(request, state => {
    all = state.files.all_by(it => it.grace_ends)
    rows = if latest is some(now) { all.through(now) } else { all }
    paging.listing(rows.page(wanted.from, wanted.limit, (id, file) => operator_view(id, file)))
  })
}
