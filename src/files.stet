// Uploaded files.
import server/attachments
import server/saved_state { Tx }
import server/store
import ./state { State }

pub type FileName = Text where 1 <= it.size <= 255
pub type MediaType = Text where 1 <= it.size <= 255

pub type Status = unattached | attached

pub data File {
  name: FileName,
  media_type: MediaType,
  size: Int,
  sha256: Text,
  uploaded_by: Text,
  uploaded_at: Moment,
  contents: attachments.File?,
  status: Status,
}

pub data FileIndexes { uploader: store.Index<Text> }

pub FileIndexes is store.Indexes<Text, File> {
  fn add_keys(edit self, _id: Text, file: File) { @uploader.add(file.uploaded_by) }
}

// Returns the new file's id.
pub fn add(
  edit state: State,
  edit tx: Tx,
  name: FileName,
  media_type: MediaType,
  contents: attachments.File,
) -> Text {
  id = tx.new_id()
  state.files.insert(id, File {
    name,
    media_type,
    size: contents.blob.size,
    sha256: contents.sha256,
    uploaded_by: tx.user_id,
    uploaded_at: tx.now,
    contents,
    status: :unattached,
  })

  id
}
