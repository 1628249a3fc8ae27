// Links, each of which says that one of an application's records uses a file.
import error
import server/saved_state { Tx }
import server/store
import ./files { LastLink }
import ./inventories
import ./policy { Grace }
import ./state { State }

// An application's own name for one of its records.
pub type RecordId = Text where 1 <= it.size <= 255

pub type LinkKey = (Text, Text, Text)  // the application, its record and the file's id

// `made_during` is the number of the application's latest inventory when the link was made, and
// `confirmed_during` is that number when the link was last attached or listed.
pub data Link { attached_at: Moment, made_during: Int, confirmed_during: Int }

pub data LinkIndexes { file: store.Index<Text> }

pub LinkIndexes is store.Indexes<LinkKey, Link> {
  fn add_keys(edit self, key: LinkKey, _link: Link) {
    (_, _, file_id) = key
    @file.add(file_id)
  }
}

// Makes the link, which rescues an orphan, or confirms it if it's already there. Either way, no
// inventory that has already begun can drop it. Returns whether it's new.
pub fn attach(edit state: State, tx: Tx, key: LinkKey) -> Bool {
  (application, _, file_id) = key
  var file = error.found(state.files.get(file_id))
  if file.status is :purged(_) { fail files.gone() }
  if file.status is not :attached {
    file.status = :attached
    state.files.put(file_id, file)
  }

  latest = inventories.latest_number(state, application)
  if state.links.update(key, link => { link.confirmed_during = latest }) { return false }
  state.links.insert(key, Link {
    attached_at: tx.now,
    made_during: latest,
    confirmed_during: latest,
  })

  true
}

// Removes the link, and sets its file aside if that was the last one.
pub fn detach(edit state: State, tx: Tx, key: LinkKey, grace: Grace) {
  if not state.links.has(key) { fail error.not_found() }
  (app, record, file_id) = key
  state.links.remove(key)
  if state.links.count_by(it => it.file, file_id) == 0 {
    files.set_aside(edit state, tx, file_id, grace, LastLink { app, record })
  }
}
