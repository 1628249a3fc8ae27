// Uploaded files.
import json { Json }
import server/attachments
import server/saved_state { Tx }
import server/store
import ./policy { Grace }
import ./state { State }

pub type FileName = Text where 1 <= it.size <= 255
pub type MediaType = Text where 1 <= it.size <= 255

pub type Status = unattached | attached | orphan(Orphan)

// A file that has been set aside. It can be purged from `grace_ends` on.
pub data Orphan is Json { since: Moment, grace_ends: Moment, last_link: LastLink? }

// The link whose loss made a file an orphan.
pub data LastLink { app: Text, record: Text }

pub data File {
  name: FileName,
  media_type: MediaType,
  size: Int,
  sha256: Text,
  uploaded_by: Text,
  uploaded_at: Moment,
  contents: attachments.File?,
  status: Status,
}

pub data FileIndexes {
  uploader: store.Index<Text>,
  grace_ends: store.Index<Moment>,  // only orphans
}

pub FileIndexes is store.Indexes<Text, File> {
  fn add_keys(edit self, _id: Text, file: File) {
    @uploader.add(file.uploaded_by)
    if file.status is :orphan(orphan) { @grace_ends.add(orphan.grace_ends) }
  }
}

// Returns the new file's id.
pub fn add(
  edit state: State,
  edit tx: Tx,
  name: FileName,
  media_type: MediaType,
  contents: attachments.File,
) -> Text {
  id = tx.new_id()
  state.files.insert(id, File {
    name,
    media_type,
    size: contents.blob.size,
    sha256: contents.sha256,
    uploaded_by: tx.user_id,
    uploaded_at: tx.now,
    contents,
    status: :unattached,
  })

  id
}

// Makes the file an orphan, and starts its grace period.
pub fn set_aside(edit state: State, tx: Tx, id: Str, grace: Grace, take last_link: LastLink?) {
  var file = state.files.get(id) else panic("a file's row is never removed")
  file.status = :orphan(Orphan { since: tx.now, grace_ends: tx.now + grace, last_link })
  state.files.put(id, file)
}
