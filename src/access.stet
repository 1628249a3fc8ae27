// Who is calling, and what each kind of caller may do.
import error
import settings
import server/auth
import server/config
import server/http { SignedIn }
import server/saved_state { Tx }
import server/verbs { NoDatabase }
import ./files { File }
import ./links { LinkKey }
import ./queries { Names, NoQuery, Stray }
import ./state { State }

// Roles aren't ranks: an operator can't upload, or speak for an application.
pub const user_role = 0
pub const application_role = 1
pub const operator_role = 2

pub type Credentials { users: config.Tokens, applications: config.Tokens, operators: config.Tokens }

pub fn Credentials.from_settings() -> Credentials {
  users = config.tokens_from_env("USER_TOKENS")
  applications = config.tokens_from_env("APP_TOKENS")
  operators = config.tokens_from_env("OPERATOR_TOKENS")
  if have_a_caller_in_common(applications, users) {
    fail settings.invalid("APP_TOKENS", "it shares a name or a token with USER_TOKENS")
  }

  if have_a_caller_in_common(operators, users) or have_a_caller_in_common(operators, applications) {
    fail settings.invalid("OPERATOR_TOKENS", "it shares a name or a token with another list")
  }

  Credentials { users, applications, operators }
}

// The library takes callers with the same name for one caller, whichever list they're in.
fn have_a_caller_in_common(a: config.Tokens, b: config.Tokens) -> Bool {
  a.overlaps(b) or a.names().any(name => b.has(name))
}

pub fn Credentials.sign_in(self, request: http.SignInRequest) -> auth.SignIn<Text> {
  if auth.verify_token(request.bearer(), @operators) is some(proof) {
    return auth.by_proof(proof, operator_role)
  }

  if auth.verify_token(request.bearer(), @applications) is some(proof) {
    return auth.by_proof(proof, application_role)
  }

  auth.by_proof(auth.verify_token(request.bearer(), @users), user_role)
}

// A handler's first parameter is one of the callers below, whose Q is what the route takes in its
// query (queries.stet). Each `admit` looks at that last, so that a caller who may not use a route
// is told so.
pub data Asked<Q> { stray: Stray<Q> }

// Anyone who's signed in. The route then asks `visible_file` what they may see.
pub check Viewer<Q = NoQuery> { pub caller: SignedIn<Text> }

pub Viewer<Q: Names> is verbs.Caller<Text> {
  checks = []
  may_write = false

  fn admit(take by: SignedIn<Text>, given: Asked<Q>, edit _tx: NoDatabase) -> Viewer<Q> {
    claim succeeds == (given.stray.name is none)

    given.stray.refuse()
    Viewer { caller: by }
  }
}

pub check User<Q = NoQuery> { pub caller: SignedIn<Text> }

pub User<Q: Names> is verbs.Caller<Text> {
  checks = ["user"]

  fn admit(take by: SignedIn<Text>, given: Asked<Q>, edit _tx: NoDatabase) -> User<Q> {
    claim succeeds == (old by.role == user_role and given.stray.name is none)

    if by.role != user_role { fail error.forbidden() }
    given.stray.refuse()
    User { caller: by }
  }
}

pub check Operator<Q = NoQuery> { pub caller: SignedIn<Text> }

pub Operator<Q: Names> is verbs.Caller<Text> {
  checks = ["operator"]

  fn admit(take by: SignedIn<Text>, given: Asked<Q>, edit _tx: NoDatabase) -> Operator<Q> {
    claim succeeds == (old by.role == operator_role and given.stray.name is none)

    if by.role != operator_role { fail error.forbidden() }
    given.stray.refuse()
    Operator { caller: by }
  }
}

// A proof of the rules doesn't know which route a change came from, so the change asks again.
pub fn check_operator(tx: Tx) {
  if tx.role != operator_role { fail error.forbidden() }
}

pub data InApplication<Q> { app: Text, stray: Stray<Q> }  // `app` is the path's :app

fn is_application(caller: SignedIn<Text>, name: Str) -> Bool {
  caller.role == application_role and caller.id == name
}

// The application that the path names.
pub check Application<Q = NoQuery> { pub caller: SignedIn<Text> }

pub Application<Q: Names> is verbs.Caller<Text> {
  checks = ["application"]

  fn admit(
    take by: SignedIn<Text>,
    given: InApplication<Q>,
    edit _tx: NoDatabase,
  ) -> Application<Q> {
    claim succeeds
      == (old by.role == application_role and old by.id == given.app and given.stray.name is none)

    if not is_application(by, given.app) { fail error.forbidden() }
    given.stray.refuse()
    Application { caller: by }
  }
}

// Someone who may read about the application that the path names.
pub check ApplicationOrOperator<Q = NoQuery> { pub application: Text }

pub ApplicationOrOperator<Q: Names> is verbs.Caller<Text> {
  checks = ["application or operator"]
  may_write = false

  fn admit(
    take by: SignedIn<Text>,
    given: InApplication<Q>,
    edit _tx: NoDatabase,
  ) -> ApplicationOrOperator<Q> {
    claim succeeds
      == ((old by.role == operator_role
          or (old by.role == application_role and old by.id == given.app))
        and given.stray.name is none)
    claim if succeeds { result.application == given.app }

    if not (is_application(by, given.app) or by.role == operator_role) { fail error.forbidden() }
    given.stray.refuse()
    ApplicationOrOperator { application: given.app }
  }
}

pub spec fn may_see(state: State, caller: SignedIn<Text>, id: Text) -> Bool {
  state.files.row(id) is some(file)
    and (caller.role == operator_role
      or (caller.role == user_role and file.uploaded_by == caller.id)
      or (caller.role == application_role and any key: LinkKey {
        key.0 == caller.id and key.2 == id and state.links.row(key) is not none
      }))
}

// A file that the caller may not see gets 404, as if it didn't exist.
pub fn visible_file(state: State, caller: SignedIn<Text>, id: Text) -> File {
  claim if succeeds {
    may_see(state, caller, id) and identical(state.files.row(id), some(result))
  }

  claim if may_see(state, caller, id) and caller.role != application_role { succeeds }
  claim if succeeds and caller.role == user_role { result.uploaded_by == caller.id }

  file = error.found(state.files.get(id))
  is_uploader = caller.role == user_role and file.uploaded_by == caller.id
  has_linked = caller.role == application_role and links.has_own_link(state, caller.id, id)
  if not (is_uploader or has_linked or caller.role == operator_role) { fail error.not_found() }
  file
}
