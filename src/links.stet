// Links, each of which says that one of an application's records uses a file.
import error
import server/saved_state { Tx }
import server/store
import ./files { LastLink }
import ./policy { Grace }
import ./state { State }

// An application's own name for one of its records.
pub type RecordId = Text where 1 <= it.size <= 255

pub type LinkKey = (Text, Text, Text)  // the application, its record and the file's id

pub data Link { attached_at: Moment }

pub data LinkIndexes { file: store.Index<Text> }

pub LinkIndexes is store.Indexes<LinkKey, Link> {
  fn add_keys(edit self, key: LinkKey, _link: Link) {
    (_, _, file_id) = key
    @file.add(file_id)
  }
}

// Makes the link, unless it's already there, which rescues an orphan. Returns whether it's new.
pub fn attach(edit state: State, tx: Tx, key: LinkKey) -> Bool {
  (_, _, file_id) = key
  var file = error.found(state.files.get(file_id))
  if file.status is :purged(_) { fail files.gone() }
  if state.links.has(key) { return false }
  state.links.insert(key, Link { attached_at: tx.now })
  file.status = :attached
  state.files.put(file_id, file)
  true
}

// Removes the link, and sets its file aside if that was the last one.
pub fn detach(edit state: State, tx: Tx, key: LinkKey, grace: Grace) {
  if not state.links.has(key) { fail error.not_found() }
  (app, record, file_id) = key
  state.links.remove(key)
  if state.links.count_by(it => it.file, file_id) == 0 {
    files.set_aside(edit state, tx, file_id, grace, LastLink { app, record })
  }
}
