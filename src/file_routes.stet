// The routes under /files.
import error
import json { Json }
import server/attachments
import server/http { Created, Reply, Request }
import server/rules
import server/verbs { Verbs }
import ./access { User }
import ./files { File, FileName, MediaType }
import ./state { database }

const max_file_bytes = 1 << 30

pub fn add_routes(edit router: http.Router<Text>) {
  router.with(http.Options { max_body: max_file_bytes, stream_body: true }, group => {
    group.write_stream("POST /files", upload)
  })
}

data FileView is Json {
  id: Text,
  name: Text,
  media_type: Text,
  size: Int,
  sha256: Text,
  uploaded_by: Text,
  uploaded_at: Moment,
}

fn view(id: Str, file: File) -> FileView {
  FileView {
    id,
    name: file.name,
    media_type: file.media_type,
    size: file.size,
    sha256: file.sha256,
    uploaded_by: file.uploaded_by,
    uploaded_at: file.uploaded_at,
  }
}

data Upload is http.Query { name: FileName, media_type: MediaType = "application/octet-stream" }

fn upload(user: User, edit out: http.Stream, request: Request, given: Upload) {
  attachments.receive(
    request,
    rules.caller(user.caller),
    database.upload_folder(),
    max_file_bytes,
    edit out,
    database,
    (_, tx) => tx.user_id,
    (state, tx, contents) => {
      id = files.add(edit state, edit tx, given.name, given.media_type, contents)
      Created(view(id, error.found(state.files.get(id)))).respond()
    },
  )
}
