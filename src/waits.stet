// Which applications an orphan waits on for a second word.
//
// A file keeps each application's loss of it, stamped as a link is with that application's latest
// inventory number. The wait is over once an inventory with a higher number has been accepted. So
// accepting one writes a single row, however many waits it ends.
import json { Json }
import ./files { File }
import ./inventories { InventoryKey }
import ./state { State }

// The last time that an application lost the last of its own links to a file. A new link needn't
// remove this, since the file can't be an orphan again until a newer loss has replaced it.
pub data Loss { app: Text, during: Int }

// An application's latest accepted inventory. This outlasts the inventory's own row.
pub data Accepted is Json { number: Int, begun_at: Moment }

// Makes the file wait on the application, until it has an inventory accepted that's yet to begin.
pub fn note_loss(edit state: State, application: Text, file_id: Str) {
  var file = state.files.get(file_id) else panic("a file's row is never removed")
  file.losses.retain(loss => loss.app != application)
  file.losses.push(Loss { app: application, during: inventories.latest_number(state, application) })
  state.files.put(file_id, file)
}

// Ends the waits that started before this inventory began.
pub fn note_accepted(edit state: State, key: InventoryKey, begun_at: Moment) {
  (application, number) = key
  if has_accepted_after(state, application, number - 1) { return }
  state.last_accepted.put(application, Accepted { number, begun_at })
}

fn has_accepted_after(state: State, application: Str, number: Int) -> Bool {
  state.last_accepted.get(application) is some(accepted) and accepted.number > number
}

// The applications that an orphan waits on, in order of name.
pub fn waiting_on(state: State, orphan: File) -> List<Text> {
  orphan.losses
    .filter(loss => not has_accepted_after(state, loss.app, loss.during))
    .map(loss => loss.app)
    .sorted()
}

pub data Waiting is Json { files: Int = 0, bytes: Int = 0 }

// The orphans that wait on each application, if any do. The index has a count and a total for each
// application and stamp, so this reads only one entry for each of those.
pub fn totals(state: State) -> Map<Text, Waiting> {
  var found = Map<Text, Waiting>(), previous: (Text, Int)? = none
  loop {
    all = state.files.all_by(it => it.loss)
    rest = if previous is some(done) { all.after(done) } else { all }
    key = rest.limit(1).map(row => row.walk_key()).first() else return found
    (application, during) = key
    if not has_accepted_after(state, application, during) {
      edit total = found.get_or_insert(application, Waiting {})
      total.files += state.files.count_by(it => it.loss, key)
      total.bytes += state.files.sum_by(it => it.loss, key)
    }

    previous = key
  }
}
