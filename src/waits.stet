// Which applications a file waits on for a second word.
//
// A file keeps each application's loss of it, stamped as a link is with that application's latest
// inventory number. The wait is over once an inventory with a higher number has been accepted. So
// accepting one writes a single row, however many waits it ends.
import json { Json }
import ./files { File }
import ./guarantees
import ./inventories { InventoryKey }
import ./links
import ./state { State }
import ./upgrades

// The last time that an application lost the last of its own links to a file. A new link needn't
// remove this, since the file can't be an orphan again until a newer loss has replaced it.
// `is_from_upgrade` marks the one that `upgrades.assumed_loss` gives.
pub data Loss { app: Text, during: Int, is_from_upgrade: Bool = false }

// An application's latest accepted inventory. This outlasts the inventory's own row.
pub data Accepted is Json { number: Int, begun_at: Moment }

// Makes the file wait on the application, until it has an inventory accepted that's yet to begin.
pub fn note_loss(edit state: State, application: Text, file_id: Text) {
  claim state.files.differs_only_at(old state.files, file_id)
  claim (old state).files.row(file_id) is some(was)
    and was.status is :attached
    and state.files.row(file_id) is some(file)
    and file == File { ..was, losses: file.losses }
    and file.losses.has(Loss { app: application, during: guarantees.latest(state, application) })
    and every loss in was.losses { loss.app == application or file.losses.has(loss) }

  var file = state.files.get(file_id) else panic("a file's row is never removed")
  if file.status is not :attached { panic("a file that had a link is attached") }
  file.losses.retain(loss => loss.app != application)
  file.losses.push(Loss { app: application, during: inventories.latest_number(state, application) })
  state.files.put(file_id, file)
}

// Ends the waits that started before this inventory began.
pub fn note_accepted(edit state: State, key: InventoryKey, begun_at: Moment) {
  (application, number) = key
  if has_accepted_after(state, application, number - 1) { return }
  state.last_accepted.put(application, Accepted { number, begun_at })
}

pub fn has_accepted_after(state: State, application: Str, number: Int) -> Bool {
  state.last_accepted.get(application) is some(accepted) and accepted.number > number
}

// Read a file's losses through this, since an orphan from data without waits has none in its row.
pub fn losses(state: State, file: File) -> List<Loss> {
  claim are_losses(state, file, result)

  assumed = upgrades.assumed_loss(state, file) else return file.losses
  [assumed]
}

pub spec fn are_losses(state: State, file: File, losses: [Loss]) -> Bool {
  if file.losses.is_empty() and file.status is :orphan(orphan) and orphan.last_link is some(last) {
    state.latest_at_upgrade.row(last.app) is some(during)
      and losses == [Loss { app: last.app, during, is_from_upgrade: true }]
  } else {
    losses == file.losses
  }
}

// The applications that an orphan waits on, in order of name.
pub fn waiting_on(state: State, orphan: File) -> List<Text> {
  claim are_waited_on(state, orphan, result)

  losses(state, orphan)
    .filter(loss => not has_accepted_after(state, loss.app, loss.during))
    .map(loss => loss.app)
    .sorted()
}

pub spec fn is_waiting(state: State, orphan: File, application: Text) -> Bool {
  if orphan.losses.is_empty() {
    orphan.status is :orphan(set_aside)
      and set_aside.last_link?.app == some(application)
      and is_unanswered(
        state,
        application,
        state.latest_at_upgrade.row(application) else guarantees.latest(state, application),
      )
  } else {
    any loss in orphan.losses {
      loss.app == application and is_unanswered(state, application, loss.during)
    }
  }
}

spec fn is_unanswered(state: State, application: Text, during: Int) -> Bool {
  (state.last_accepted.row(application)?.number else during) <= during
}

pub spec fn are_waited_on(state: State, orphan: File, names: [Text]) -> Bool {
  every name: Text { names.has(name) == is_waiting(state, orphan, name) }
}

// Whether the file is in the application's own list, which mustn't depend on anyone else's links.
// So it needn't be an orphan, and a wait that came only from having the last link is left out.
pub fn is_listed(state: State, application: Text, id: Text, file: File) -> Bool {
  claim if result { has_unanswered_loss(state, file, application) }
  claim if has_unanswered_loss(state, file, application)
      and not links.is_linked_by(state, application, id) {
    result
  }

  is_owed_a_word = file.losses.any(loss => {
    loss.app == application
      and not loss.is_from_upgrade
      and not has_accepted_after(state, application, loss.during)
  })

  // A new link ends the wait, but leaves the loss in the file's row.
  is_owed_a_word and not links.has_own_link(state, application, id)
}

pub spec fn has_unanswered_loss(state: State, file: File, application: Text) -> Bool {
  any loss in file.losses {
    loss.app == application
      and not loss.is_from_upgrade
      and is_unanswered(state, application, loss.during)
  }
}

pub data Waiting is Json { files: Int = 0, bytes: Int = 0 }

// Call this with 1 as a file becomes an orphan, and with -1 as it stops being one. An index could
// keep these totals, but its entry for each orphan might not fit when memory is full.
pub fn count_orphan(edit state: State, orphan: File, change: Int) {
  for loss in losses(state, orphan) {
    key = (loss.app, loss.during)
    var total = state.orphan_totals.get(key) else Waiting {}
    total.files += change
    total.bytes += change * orphan.size
    if total.files == 0 {
      state.orphan_totals.remove(key)
    } else {
      state.orphan_totals.put(key, total)
    }
  }
}

// The orphans that wait on each application, if any do.
pub fn totals(state: State) -> Map<Text, Waiting> {
  var found = Map<Text, Waiting>()
  for ((application, during), part) in state.orphan_totals.all().to_list() {
    if has_accepted_after(state, application, during) { continue }
    edit total = found.get_or_insert(application, Waiting {})
    total.files += part.files
    total.bytes += part.bytes
  }

  found
}
