// Which writes may use the store's reserve, and why.
//
// Once memory or the disk is full, the store refuses a change that adds data. It keeps a small
// reserve for those that ask for it, and that has to last. So only the writes that an operator
// needs in order to recover ask, and they all do it here. Uploads, attachments and pages with new
// links are refused. The background jobs get by with small batches (batches.stet).
import backoff
import error
import serving
import server/http { Request, Response, SignedIn }
import server/rules
import server/saved_state { Edit }
import ./state { database, State }

// The store refuses additions from 75%, which a write may reach as it's made.
fn is_memory_short() -> Bool { serving.lasts_past(70, 0) }

// Begins an inventory, adds a page to it or finishes it. A correct inventory is the way out when a
// broken export has filled memory, so each of its steps may use the reserve unless it adds a link.
// Asking only while memory is short keeps inventories from using up the disk's reserve too.
pub inline fn write_inventory_step(
  request: Request,
  caller: SignedIn<Text>,
  change: Edit<State, Response>,
) -> Response {
  is_short = is_memory_short()
  database.write(request, caller, (state, tx) => {
    links_before = state.links.size()
    response = change(edit state, edit tx)
    if is_short and state.links.size() == links_before { tx.allow_when_full() }
    response
  })
}

// Reviewing that inventory is the rest of the way out. This waits a little if the export's last
// pages have taken even the reserve for a moment.
pub inline fn write_review(
  request: Request,
  caller: SignedIn<Text>,
  change: Edit<State, Response>,
) -> Response {
  backoff.retry(
    () => database.write(request, caller, (state, tx) => {
      tx.allow_when_full()
      change(edit state, edit tx)
    }),
    should_retry: e => e.status == 507 and e.had_no_effect(),
  )
}

// A purge has to be saved before it can free any of the disk.
pub inline fn write_purge(
  request: Request,
  caller: SignedIn<Text>,
  change: Edit<State, Response>,
) -> Response {
  database.write(request, caller, (state, tx) => {
    tx.allow_when_full()
    change(edit state, edit tx)
  })
}

// A purge is all or nothing, and a large one needs more than a request may hold while memory is
// full. Its handler is then stopped, so the server's `errors` function has to add the advice.
pub fn with_advice(request: Request, take failure: error.Error) -> error.Error {
  is_for_memory = failure.server_kind() is :over_memory or failure.cause is :no_memory
  if not (request.route() == "/purges" and is_for_memory and failure.had_no_effect()) {
    return failure
  }

  advice: Literal =
    "Memory is full, so nothing was purged. Send fewer files, such as 100 at a time."
  error.with_client_message(failure, advice)
}

// The server can't start until its data is upgraded, and so couldn't make room first.
pub inline fn save_upgrade(change: Edit<State>) {
  database.change(rules.no_caller(), (state, tx) => {
    tx.allow_when_full()
    change(edit state, edit tx)
  })
}
