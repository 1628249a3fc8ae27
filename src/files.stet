// Uploaded files, from their arrival to their purge.
import error
import json { Json }
import server/attachments
import server/saved_state { Tx }
import server/store
import ./access
import ./links
import ./policy { Grace }
import ./state { State }
import ./waits { Loss }

pub type FileName = Text where 1 <= it.size <= 255
pub type MediaType = Text where 1 <= it.size <= 255

pub type Status = unattached | attached | orphan(Orphan) | purged(Purge)

// A file that has been set aside. It can be purged from `grace_ends` on.
pub data Orphan { since: Moment, grace_ends: Moment, last_link: LastLink? }

// The link whose loss made a file an orphan, and the inventory that dropped it, if one did.
pub data LastLink { app: Text, record: Text, inventory: Int? }

// `unconfirmed_by` has the applications that the file was still waiting on, in order of name.
pub data Purge is Json { at: Moment, by: Text, unconfirmed_by: List<Text> = [] }

// A purged file keeps its row, so that a reference to it can be told from one that was never valid.
pub data File {
  name: FileName,
  media_type: MediaType,
  size: Int,
  sha256: Text,
  uploaded_by: Text,
  uploaded_at: Moment,
  contents: attachments.File?,  // none once it's purged, which deletes them from the disk
  status: Status,
  losses: List<Loss> = [],  // At most one for each application. See `waits.losses`.
}

pub data FileIndexes {
  uploader: store.Index<Text>,
  unattached_since: store.Index<Moment>,  // only files that have never been attached
  grace_ends: store.Index<Moment>,        // only orphans
}

pub FileIndexes is store.Indexes<Text, File> {
  fn add_keys(edit self, _id: Text, file: File) {
    @uploader.add(file.uploaded_by)
    if file.status is :unattached { @unattached_since.add(file.uploaded_at) }
    if file.status is :orphan(orphan) { @grace_ends.add(orphan.grace_ends) }
  }
}

// Returns the new file's id.
pub fn add(
  edit state: State,
  edit tx: Tx,
  name: FileName,
  media_type: MediaType,
  contents: attachments.File,
) -> Text {
  id = tx.new_id()
  state.files.insert(id, File {
    name,
    media_type,
    size: contents.blob.size,
    sha256: contents.sha256,
    uploaded_by: tx.user_id,
    uploaded_at: tx.now,
    contents,
    status: :unattached,
  })

  id
}

// Makes the file an orphan, and starts its grace period.
pub fn set_aside(edit state: State, tx: Tx, id: Str, grace: Grace, take last_link: LastLink?) {
  var file = state.files.get(id) else panic("a file's row is never removed")
  if file.status is :orphan(_) | :purged(_) { panic("a file is set aside only once") }
  file.status = :orphan(Orphan { since: tx.now, grace_ends: tx.now + grace, last_link })
  waits.count_orphan(edit state, file, 1)
  state.files.put(id, file)
}

// No application will ever let go of an upload that none has attached, so an operator has to.
pub fn set_aside_unattached(edit state: State, tx: Tx, id: Str, grace: Grace) {
  access.check_operator(tx)
  if error.found(state.files.get(id)).status is not :unattached {
    fail error.conflict(
      "Only an unattached upload can be set aside by hand.",
      code: "not_unattached",
    )
  }

  if links.has_links(state, id) { panic("an unattached file has no links") }
  set_aside(edit state, tx, id, grace, last_link: none)
}

pub type PurgeRefusal =
  | unknown_file
  | not_an_orphan
  | in_grace_period
  | already_purged
  | unconfirmed

fn purge_refusal(status: Status, now: Moment) -> PurgeRefusal? {
  claim (result is none) == (status is :orphan(orphan) and orphan.grace_ends <= now)

  match status {
    :unattached | :attached => :not_an_orphan
    :orphan(orphan) => if now < orphan.grace_ends { :in_grace_period } else { none }
    :purged(_) => :already_purged
  }
}

spec fn is_same_or_purged(
  before: State,
  after: State,
  id: Text,
  now: Moment,
  without: [Text],
) -> Bool {
  identical(after.files.row(id), before.files.row(id))
    or (before.files.row(id) is some(was)
      and was.status is :orphan(orphan)
      and orphan.grace_ends <= now
      and not links.is_linked(before, id)
      and after.files.row(id) is some(file)
      and file.status is :purged(purge)
      and waits.are_waited_on(before, was, purge.unconfirmed_by)
      and (every application in purge.unconfirmed_by { without.has(application) })
      and file.contents is none
      and file.uploaded_by == was.uploaded_by)
}

pub data Refused { file: Text, reason: PurgeRefusal }
pub data PurgeOutcome is Json { purged: List<Text> = [], refused: List<Refused> = [] }

// Deletes the contents of each file that may be purged, and says why the others may not. A wait on
// an application that's named in `without` doesn't stop it.
pub fn purge(edit state: State, tx: Tx, ids: [Text], without: [Text]) -> PurgeOutcome {
  claim every id: Text { is_same_or_purged(old state, state, id, tx.now, without) }

  access.check_operator(tx)
  var outcome = PurgeOutcome {}
  for id in ids {
    invariant every other: Text { is_same_or_purged(old state, state, other, tx.now, without) }

    var file = state.files.get(id) else {
      outcome.refused.push(Refused { file: id, reason: :unknown_file })
      continue
    }

    if purge_refusal(file.status, tx.now) is some(reason) {
      outcome.refused.push(Refused { file: id, reason })
      continue
    }

    unconfirmed_by = waits.waiting_on(state, file)
    if not unconfirmed_by.all(application => without.has(application)) {
      outcome.refused.push(Refused { file: id, reason: :unconfirmed })
      continue
    }

    if links.has_links(state, id) { panic("an orphan has no links") }
    waits.count_orphan(edit state, file, -1)
    file.status = :purged(Purge { at: tx.now, by: tx.user_id, unconfirmed_by })
    file.contents = none
    file.losses = []
    state.files.put(id, file)
    outcome.purged.push(id)
  }

  outcome
}

pub fn gone() -> error.Error { error.new(410, "The file has been purged.", code: "purged") }
