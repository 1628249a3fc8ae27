// Links, each of which says that one of an application's records uses a file.
import error
import server/saved_state { Tx }
import server/store
import ./files { LastLink }
import ./inventories
import ./policy { Grace }
import ./state { State }

// An application's own name for one of its records.
pub type RecordId = Text where 1 <= it.size <= 255

pub type LinkKey = (Text, Text, Text)  // the application, its record and the file's id

// `made_during` is the number of the application's latest inventory when the link was made, and
// `confirmed_during` is that number when the link was last attached or listed.
pub data Link { attached_at: Moment, made_during: Int, confirmed_during: Int }

pub type Stamp = (Text, Int, Int)  // the application, `confirmed_during` and `made_during`
pub data LinkIndexes { file: store.Index<Text>, stamp: store.Index<Stamp> }

pub LinkIndexes is store.Indexes<LinkKey, Link> {
  fn add_keys(edit self, key: LinkKey, link: Link) {
    (application, _, file_id) = key
    @file.add(file_id)
    @stamp.add((application, link.confirmed_during, link.made_during))
  }
}

// Makes the link, which rescues an orphan, or confirms it if it's already there. Either way, no
// inventory that has already begun can drop it. Returns whether it's new.
pub fn attach(edit state: State, tx: Tx, key: LinkKey) -> Bool {
  (application, _, file_id) = key
  var file = error.found(state.files.get(file_id))
  if file.status is :purged(_) { fail files.gone() }
  if file.status is not :attached {
    file.status = :attached
    state.files.put(file_id, file)
  }

  latest = inventories.latest_number(state, application)
  if state.links.update(key, link => { link.confirmed_during = latest }) { return false }
  state.links.insert(key, Link {
    attached_at: tx.now,
    made_during: latest,
    confirmed_during: latest,
  })

  true
}

// Removes one of the caller's links.
pub fn detach(edit state: State, tx: Tx, record: RecordId, file_id: Str, grace: Grace) {
  key: LinkKey = (tx.user_id, record, file_id)
  if not state.links.has(key) { fail error.not_found() }
  remove(edit state, tx, key, grace, inventory: none)
}

// Removes the link, and sets its file aside if that was the last one.
pub fn remove(edit state: State, tx: Tx, key: LinkKey, grace: Grace, inventory: Int?) {
  (app, record, file_id) = key
  state.links.remove(key)
  if state.links.count_by(it => it.file, file_id) == 0 {
    files.set_aside(edit state, tx, file_id, grace, LastLink { app, record, inventory })
  }
}

pub type Walk = store.Iter<LinkKey, Link, store.InMemory, store.ByIndex<Stamp>>

// The application's links that haven't been attached or listed since inventory `number` began.
pub fn unconfirmed(state: State, application: Str, number: Int) -> Walk {
  state.links.all_by(it => it.stamp).under(application).before((application, number))
}

// Counts the links that are left of those that the application had when its latest inventory began.
pub fn count_older(state: State, application: Str, latest: Int) -> Size {
  state.links
    .all_by(it => it.stamp)
    .under(application)
    .before((application, latest, latest))
    .count()
}
