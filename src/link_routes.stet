// The routes that make, remove and list links.
import error
import json { Json }
import server/http { Request, Response, WithSlashes }
import server/verbs { Verbs }
import ./access { Application, ApplicationOrOperator, Operator }
import ./links { Link, LinkKey, RecordId }
import ./paging { Listing, Wanted }
import ./policy
import ./state { database, State }

pub fn add_routes(edit router: http.Router<Text>) {
  router.write("PUT /apps/:app/records/:record*/files/:id", attach)
  router.write("DELETE /apps/:app/records/:record*/files/:id", detach)
  router.read("GET /apps/:app/records/:record*/files", list_for_record)
  router.read("GET /files/:id/links", list_for_file)
}

pub data LinkView is Json { app: Text, record: Text, file: Text, attached_at: Moment }

pub fn view(key: LinkKey, link: Link) -> LinkView {
  (app, record, file) = key
  LinkView { app, record, file, attached_at: link.attached_at }
}

fn record_id(record: WithSlashes) -> RecordId {
  RecordId.of(record.text) else fail error.bad_request("A record's id has 1 to 255 bytes.")
}

fn attach(application: Application, request: Request, record: WithSlashes, id: Str) -> Response {
  checked_record = record_id(record)
  database.write(request, application.caller, (state, tx) => {
    key: LinkKey = (tx.user_id, checked_record, id)
    is_new = links.attach(edit state, tx, key, :attached)
    http.json_of(if is_new { 201 } else { 200 }, view(key, error.found(state.links.get(key))))
  })
}

fn detach(application: Application, request: Request, record: WithSlashes, id: Str) -> Response {
  checked_record = record_id(record)
  database.write(request, application.caller, (state, tx) => {
    links.detach(edit state, tx, checked_record, id, policy.current().grace)
    http.empty(204)
  })
}

fn list_for_record(
  reader: ApplicationOrOperator<Wanted>,
  request: Request,
  record: WithSlashes,
  wanted: Wanted,
) -> Listing<LinkView> {
  checked_record = record_id(record)
  database.read(request, state => record_links(state, reader.application, checked_record, wanted))
}

fn record_links(
  state: State,
  application: Text,
  record: Text,
  wanted: Wanted,
) -> Listing<LinkView> {
  claim every item in result.items { item.app == application and item.record == record }

  rows = state.links.all().under((application, record))
  paging.listing(rows.page(wanted.from, wanted.limit, (key, link) => view(key, link)))
}

fn list_for_file(
  _: Operator<Wanted>,
  request: Request,
  id: Str,
  wanted: Wanted,
) -> Listing<LinkView> {
  database.read(request, state => {
    if not state.files.has(id) { fail error.not_found() }
    rows = state.links.all_with_key(it => it.file, id)
    paging.listing(rows.page(wanted.from, wanted.limit, (key, link) => view(key, link)))
  })
}
