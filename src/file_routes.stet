// The routes under /files.
import error
import json { Json }
import server/attachments
import server/http { Created, Reply, Request, SignedIn }
import server/rules
import server/verbs { Verbs }
import ./access { User, Viewer }
import ./files { File, FileName, LastLink, MediaType, Purge }
import ./paging { Listing, Wanted }
import ./state { database, State }
import ./waits

const max_file_bytes = 100 << 20

pub fn add_routes(edit router: http.Router<Text>) {
  router.with(http.Options { max_body: max_file_bytes, stream_body: true }, group => {
    group.write_stream("POST /files", upload)
  })

  router.read("GET /files", list_own)
  router.read("GET /files/:id", show)
  router.stream("GET /files/:id/contents", download)
}

pub data OrphanView {
  since: Moment,
  grace_ends: Moment,
  last_link: LastLink?,
  waiting_on: List<Text>,
}

pub data FileView is Json {
  id: Text,
  name: Text,
  media_type: Text,
  size: Int,
  sha256: Text,
  uploaded_by: Text,
  uploaded_at: Moment,
  status: Text,
  orphan: OrphanView? = none,
  purged: Purge? = none,
}

fn view(id: Str, file: File) -> FileView {
  FileView {
    id,
    name: file.name,
    media_type: file.media_type,
    size: file.size,
    sha256: file.sha256,
    uploaded_by: file.uploaded_by,
    uploaded_at: file.uploaded_at,
    status: file.status.name,
  }
}

// Only operators are shown this, since it names applications and their records.
pub fn operator_view(state: State, id: Str, file: File) -> FileView {
  match file.status {
    :unattached | :attached => view(id, file)
    :orphan(orphan) => FileView {
      ..view(id, file),
      orphan: OrphanView {
        since: orphan.since,
        grace_ends: orphan.grace_ends,
        last_link: orphan.last_link,
        waiting_on: waits.waiting_on(state, file),
      },
    }
    :purged(purged) => FileView { ..view(id, file), purged }
  }
}

data Upload is http.Query { name: FileName, media_type: MediaType = "application/octet-stream" }

fn upload(user: User<Upload>, edit out: http.Stream, request: Request, given: Upload) {
  attachments.receive(
    request,
    rules.caller(user.caller),
    database.upload_folder(),
    max_file_bytes,
    edit out,
    database,
    (_, tx) => tx.user_id,
    (state, tx, contents) => {
      id = files.add(edit state, edit tx, given.name, given.media_type, contents)
      Created(view(id, error.found(state.files.get(id)))).respond()
    },
  )
}

fn list_own(user: User<Wanted>, request: Request, wanted: Wanted) -> Listing<FileView> {
  database.read(request, state => own_files(state, user.caller.id, wanted))
}

fn own_files(state: State, user: Text, wanted: Wanted) -> Listing<FileView> {
  claim every item in result.items {
    state.files.row(item.id)?.uploaded_by == some(user)
      and item.orphan is none
      and item.purged is none
  }

  own = state.files.all_with_key(it => it.uploader, user)
  paging.listing(own.page(wanted.from, wanted.limit, (id, file) => view(id, file)))
}

fn show(viewer: Viewer, request: Request, id: Str) -> FileView {
  database.read(request, state => details(state, viewer.caller, id))
}

pub fn details(state: State, caller: SignedIn<Text>, id: Text) -> FileView {
  // Only an operator learns which application let go of a file, who it waits on, or who purged it.
  claim if succeeds and caller.role != access.operator_role {
    result.orphan is none and result.purged is none
  }

  file = access.visible_file(state, caller, id)
  if caller.role == access.operator_role { operator_view(state, id, file) } else { view(id, file) }
}

fn download(viewer: Viewer, edit out: http.Stream, request: Request, id: Str) {
  file = database.read(request, state => access.visible_file(state, viewer.caller, id))
  contents = file.contents else fail files.gone()
  attachments.send(
    request,
    database.upload_folder(),
    contents,
    file.media_type,
    file.name,
    edit out,
  )
}
