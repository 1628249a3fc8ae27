// Which applications an orphan waits on for a second word.
//
// A file keeps each application's loss of it, stamped as a link is with that application's latest
// inventory number. The wait is over once an inventory with a higher number has been accepted. So
// accepting one writes a single row, however many waits it ends.
import json { Json }
import server/rules
import server/store
import ./files { File }
import ./inventories { InventoryKey }
import ./links
import ./state { database, State }

const files_per_change = 1_000

// The last time that an application lost the last of its own links to a file. A new link needn't
// remove this, since the file can't be an orphan again until a newer loss has replaced it.
pub data Loss { app: Text, during: Int }

// An application's latest accepted inventory. This outlasts the inventory's own row.
pub data Accepted is Json { number: Int, begun_at: Moment }

// Makes the file wait on the application, until it has an inventory accepted that's yet to begin.
pub fn note_loss(edit state: State, application: Text, file_id: Str) {
  var file = state.files.get(file_id) else panic("a file's row is never removed")
  file.losses.retain(loss => loss.app != application)
  file.losses.push(Loss { app: application, during: inventories.latest_number(state, application) })
  state.files.put(file_id, file)
}

// Ends the waits that started before this inventory began.
pub fn note_accepted(edit state: State, key: InventoryKey, begun_at: Moment) {
  (application, number) = key
  if has_accepted_after(state, application, number - 1) { return }
  state.last_accepted.put(application, Accepted { number, begun_at })
}

fn has_accepted_after(state: State, application: Str, number: Int) -> Bool {
  state.last_accepted.get(application) is some(accepted) and accepted.number > number
}

// The applications that an orphan waits on, in order of name.
pub fn waiting_on(state: State, orphan: File) -> List<Text> {
  orphan.losses
    .filter(loss => not has_accepted_after(state, loss.app, loss.during))
    .map(loss => loss.app)
    .sorted()
}

pub data Waiting is Json { files: Int = 0, bytes: Int = 0 }

// The orphans that wait on each application, if any do. The index has a count and a total for each
// application and stamp, so this reads only one entry for each of those.
pub fn totals(state: State) -> Map<Text, Waiting> {
  var found = Map<Text, Waiting>(), previous: (Text, Int)? = none
  loop {
    all = state.files.all_by(it => it.loss)
    rest = if previous is some(done) { all.after(done) } else { all }
    key = rest.limit(1).map(row => row.walk_key()).first() else return found
    (application, during) = key
    if not has_accepted_after(state, application, during) {
      edit total = found.get_or_insert(application, Waiting {})
      total.files += state.files.count_by(it => it.loss, key)
      total.bytes += state.files.sum_by(it => it.loss, key)
    }

    previous = key
  }
}

// An earlier release kept no `last_accepted`, so it starts from the inventories that are still
// kept. Call this before the server takes requests or runs its jobs.
pub fn note_earlier_acceptances() {
  for key in unnoted_acceptances(database.state()) {
    database.change(rules.no_caller(), (state, tx) => {
      tx.allow_when_full()
      inventory = inventories.find(state, key)
      if inventory.status is not :applying(_) | :applied { panic("the inventory was accepted") }
      note_accepted(edit state, key, inventory.begun_at)
    })
  }
}

// Each application's latest accepted inventory that's still kept, unless it has been noted.
fn unnoted_acceptances(state: State) -> List<InventoryKey> {
  var latest = Map<Text, Int>()
  for ((application, number), inventory) in state.inventories.all().to_list() {
    is_kept = inventory.discard_at is none
    if is_kept and inventory.status is :applying(_) | :applied { latest[application] = number }
  }

  latest
    .filter((application, number) => not has_accepted_after(state, application, number - 1))
    .map((application, number) => (application, number))
}

// Makes each orphan that an earlier release saved wait on the application of its last link. Call
// this before the server takes requests or runs its jobs. No inventory can then begin until it's
// done, so it's safe to go on after a crash.
pub fn note_earlier_losses() {
  var from = ""
  loop {
    page = unnoted_losses(database.state(), from)
    if not page.items.is_empty() {
      database.change(rules.no_caller(), (state, tx) => {
        tx.allow_when_full()
        note_losses(edit state, page.items)
      })
    }

    from = page.next else return
  }
}

// Only an earlier release's orphan has no loss for its last link, since a loss stays until the
// purge.
fn unnoted_losses(state: State, from: Str) -> store.Page<(Text, Text)> {
  state.files.all_by(it => it.grace_ends).page(from, files_per_change, (id, file) => {
    :orphan(orphan) = file.status else panic("only an orphan has a grace period")
    last_link = try orphan.last_link
    if file.losses.any(loss => loss.app == last_link.app) { return none }
    some((last_link.app, id))
  })
}

fn note_losses(edit state: State, losses: [(Text, Text)]) {
  for (application, id) in losses {
    if state.files.get(id)?.status is not some(:orphan(_)) { panic("the file is an orphan") }
    if links.has_links(state, id) { panic("an orphan has no links") }
    note_loss(edit state, application, id)
  }
}
