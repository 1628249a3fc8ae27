// Refuses a name in the query that the route doesn't take. The library ignores one, so a misspelt
// filter would list files that an operator didn't mean to purge.
//
// A handler's caller says which names those are, by the record that the handler reads them into.
// `Operator<Wanted>` takes the fields of `Wanted`, and a plain `Operator` takes none.
import error
import format
import url
import server/http { Request }

// What a route takes in its query.
pub trait Names { const names: List<Str> }

// A record of the query takes the names of its fields.
every http.Query is Names {
  names = format.names_of<Self, http.InQuery>()
}

pub data NoQuery {}
pub NoQuery is Names { names = [] }

// For a handler that reads its query into two records.
pub data Both<A, B> {}
pub Both<A: Names, B: Names> is Names { names = A.names + B.names }

// The first name in the request's query that isn't one of Q's.
pub data Stray<Q> { name: Text? }

pub Stray<Q: Names> is http.Input {
  source = :request

  fn read(request: Request, _name: Str) -> Stray<Q> {
    (_, some(query)) = request.target().cut('?') else return Stray { name: none }
    Stray {
      name: url.parse_query(query)
        .map(param => param.name)
        .first_where(name => not Q.names.has(name)),
    }
  }
}

pub fn Stray.refuse<Q>(self) {
  claim succeeds == (@name is none)

  if @name is some(name) {
    fail error.with_field(error.bad_request("this route doesn't take that name in its query"), name)
  }
}
