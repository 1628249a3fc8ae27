// The names that each route takes in its query. The library ignores any other, so a misspelt filter
// would list files that an operator didn't mean to purge. Each caller's `admit` refuses one.
import error
import url
import server/http { Request }

// The first name in the request's query that its route doesn't take.
pub data Stray { name: Text? }

pub Stray is http.Input {
  source = :request

  fn read(request: Request, _name: Str) -> Stray {
    (_, some(query)) = request.target().cut('?') else return Stray { name: none }
    taken = names_taken(request)
    Stray {
      name: url.parse_query(query)
        .map(param => param.name)
        .first_where(name => not taken.has(name)),
    }
  }
}

pub fn Stray.refuse(self) {
  claim succeeds == (@name is none)

  if @name is some(name) {
    fail error.with_field(error.bad_request("this route doesn't take that name in its query"), name)
  }
}

// A route that isn't here takes none.
fn names_taken(request: Request) -> List<Text> {
  method = if request.method == "HEAD" { "GET" } else { request.method }
  match "{method} {request.route()}" {
    "POST /files" => ["name", "media_type"]
    "GET /orphans" => ["from", "limit", "only_purgeable", "waiting_on"]
    "GET /files" | "GET /files/:id/links" | "GET /unattached" | "GET /reviews" | "GET /apps"
      | "GET /apps/:app/waiting" | "GET /apps/:app/records/:record*/files"
      | "GET /apps/:app/inventories" | "GET /apps/:app/inventories/:number/missing"
      | "GET /apps/:app/inventories/:number/:report" => ["from", "limit"]
    _ => []
  }
}
