// Inputs that refuse whatever their route doesn't take. The library does that for a record that's
// the body, but it ignores a body that no input reads, and any unknown parameter.
//
// Each handler has one of these ahead of its query and its body, so that a misspelled parameter is
// named before the one that's then missing.
import error
import format
import json { Json }
import url
import server/http { InQuery, Input, Query }

pub data NoParameters is Query {}
pub data NoFields is Json {}

// For a route that takes no field, and reads these records from its query as other inputs.
pub data Only<A, B = NoParameters> {}

pub Only<A: Query, B: Query> is Input {
  source = :request
  fn read(request: http.Request, _name: Str) -> Only<A, B> {
    refuse_parameters(request, except: names_in<A> + names_in<B>)
    _ = read_body<NoFields>(request)
    Only {}
  }
}

// For a route that takes only its path.
pub type Nothing = Only<NoParameters>

// For a route that takes no parameter, and reads its body as another input.
pub data NoQuery {}

pub NoQuery is Input {
  source = :request
  fn read(request: http.Request, _name: Str) -> NoQuery {
    refuse_parameters(request, except: [])
    NoQuery {}
  }
}

// For a route that takes no parameter, and a body whose fields are all optional.
pub data Fields<B> { value: B }

pub Fields<B: Json + Input + Owned> is Input {
  source = :request
  fn read(request: http.Request, _name: Str) -> Fields<B> {
    refuse_parameters(request, except: [])
    Fields { value: read_body<B>(request) }
  }
}

const names_in<Q: Query>: List<Str> = format.names_of<Q, InQuery>()

fn refuse_parameters(request: http.Request, except: [Str]) {
  (_, some(query)) = request.target().cut('?') else return
  if url.parse_query(query).first_where(param => not except.has(param.name)) is some(unknown) {
    problem = error.bad_request("isn't a known parameter", code: "unknown_name")
    fail error.with_field(problem, unknown.name)
  }
}

// Having no body is the same as `{}`.
fn read_body<B: Input>(request: http.Request) -> B {
  if request.any_sent().body().is_empty() { return request.with_body(`{}`).any_sent().read<B>() }
  request.any_sent().read<B>()
}
