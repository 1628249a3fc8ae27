// The routes with which applications send inventories, and read what they showed.
import json { Json }
import server/http { Request, Response }
import server/verbs { Verbs }
import ./access { Application, ApplicationOrOperator }
import ./inventories {
  DanglingReason, Finish, Inventory, InventoryKey, PageCount, PageNumber, References, Report,
  Review,
}
import ./paging { Listing, Wanted }
import ./policy
import ./reserve
import ./state { database, State }

// This fits a full page of the longest references, even with every byte escaped.
const max_page_bytes = 4 << 20

pub fn add_routes(edit router: http.Router<Text>) {
  router.write("POST /apps/:app/inventories", begin)
  router.with(http.Options { max_body: max_page_bytes }, group => {
    group.write("PUT /apps/:app/inventories/:number/pages/:page", add_page)
  })

  router.write("POST /apps/:app/inventories/:number/finish", finish)
  router.read("GET /apps/:app/inventories", list)
  router.read("GET /apps/:app/inventories/:number", show)
  router.read("GET /apps/:app/inventories/:number/:report", show_report)
}

pub data InventoryView is Json {
  app: Text,
  number: Int,
  status: Text,
  begun_at: Moment,
  baseline: Int,
  pages: Int,
  references: Int,
  dangling: Int,
  adopted: Int,
  dropped: Int,
  finish: Finish?,
  review: Review?,
}

pub fn view(state: State, key: InventoryKey, inventory: Inventory) -> InventoryView {
  claim result.app == key.0

  (app, number) = key
  counts = inventories.counts(state, key, inventory)
  InventoryView {
    app,
    number,
    status: inventory.status.name,
    begun_at: inventory.begun_at,
    baseline: inventory.baseline,
    pages: counts.pages,
    references: inventory.references,
    dangling: counts.dangling,
    adopted: counts.adopted,
    dropped: state.findings.count_under((app, number, Report.dropped.name)),
    finish: inventory.finish,
    review: inventory.review,
  }
}

pub fn details(state: State, key: InventoryKey) -> InventoryView {
  view(state, key, inventories.find(state, key))
}

pub fn respond(status: u16, state: State, key: InventoryKey) -> Response {
  http.json_of(status, details(state, key))
}

fn begin(application: Application, request: Request) -> Response {
  reserve.write_inventory_step(request, application.caller, (state, tx) => {
    key = inventories.begin(edit state, tx)
    respond(201, state, key)
  })
}

data NewPage is Json { references: References }

fn add_page(
  application: Application,
  request: Request,
  number: Int,
  page: PageNumber,
  new: NewPage,
) -> Response {
  reserve.write_inventory_step(request, application.caller, (state, tx) => {
    inventories.add_page(edit state, tx, number, page, new.references)
    respond(200, state, (tx.user_id, number))
  })
}

data Ending is Json { pages: PageCount }

fn finish(application: Application, request: Request, number: Int, ending: Ending) -> Response {
  reserve.write_inventory_step(request, application.caller, (state, tx) => {
    inventories.finish(edit state, tx, number, ending.pages, policy.current())
    respond(200, state, (tx.user_id, number))
  })
}

fn list(
  reader: ApplicationOrOperator<Wanted>,
  request: Request,
  wanted: Wanted,
) -> Listing<InventoryView> {
  database.read(request, state => own_inventories(state, reader.application, wanted))
}

fn own_inventories(state: State, application: Text, wanted: Wanted) -> Listing<InventoryView> {
  claim every item in result.items { item.app == application }

  rows = state.inventories.all().under(application).reversed()
  page = rows.page(wanted.from, wanted.limit, (key, inventory) => {
    if inventory.discard_at is none { some((key, inventory)) } else { none }
  })

  Listing {
    items: page.items.map(((key, inventory)) => view(state, key, inventory)),
    next: page.next,
  }
}

fn show(reader: ApplicationOrOperator, request: Request, number: Int) -> InventoryView {
  database.read(request, state => details(state, (reader.application, number)))
}

data FindingView is Json { record: Text, file: Text, reason: DanglingReason? }

fn show_report(
  reader: ApplicationOrOperator<Wanted>,
  request: Request,
  number: Int,
  report: Report,
  wanted: Wanted,
) -> Listing<FindingView> {
  database.read(request, state => findings(state, (reader.application, number), report, wanted))
}

fn findings(
  state: State,
  key: InventoryKey,
  report: Report,
  wanted: Wanted,
) -> Listing<FindingView> {
  claim if succeeds {
    every item in result.items {
      state.findings.row((key.0, key.1, report.name, item.record, item.file)) is not none
    }
  }

  inventories.check_report(state, key, report)
  rows = state.findings.all().under((key.0, key.1, report.name))
  paging.listing(rows.page(wanted.from, wanted.limit, ((_, _, _, record, file), finding) => {
    FindingView { record, file, reason: finding.reason }
  }))
}
