// Inputs that refuse whatever their route doesn't take. The library does that for a record that's
// the body, but it ignores a body that no input reads, and any unknown parameter.
//
// A handler has the one that's named for what its route takes, besides its path. That goes ahead of
// its query and its body, so that a misspelled parameter is named before the one that's then
// missing. It refuses before the handler begins, unless it's `Later`.
import error
import format
import json { Json }
import url
import server/http { InQuery, Input, Later, Query }

// The route takes no parameter and no field.
pub type PathOnly = QueryOnly<EmptyQuery>

// The route takes the parameters of these records, which the handler has as other inputs.
pub data QueryOnly<A, B = EmptyQuery> {}

pub QueryOnly<A: Query, B: Query> is Input {
  source = :request
  fn read(request: http.Request, _name: Str) -> QueryOnly<A, B> {
    refuse_parameters(request, except: names_in<A> + names_in<B>)
    _ = read_body<EmptyBody>(request)
    QueryOnly {}
  }
}

// The route takes a body, which the handler has as another input.
pub data BodyOnly {}

pub BodyOnly is Input {
  source = :request
  fn read(request: http.Request, _name: Str) -> BodyOnly {
    refuse_parameters(request, except: [])
    BodyOnly {}
  }
}

// The route takes this body, whose fields are all optional, or none at all.
pub data OptionalBody<B> { value: B }

pub OptionalBody<B: Json + Input + Owned> is Input {
  source = :request
  fn read(request: http.Request, _name: Str) -> OptionalBody<B> {
    refuse_parameters(request, except: [])
    OptionalBody { value: read_body<B>(request) }
  }
}

// Fails with 400 if the request has something that the route doesn't take. A handler calls this
// after the refusals that come first.
pub fn refuse_stray_input<T: Input>(takes: Later<T>) { _ = takes.read() }

// What a request's body says, and the 400 that it's still owed if it has any stray input.
pub type LenientBody<B> { pub readonly value: B, refusal: error.Error? }

// Takes the place of `BodyOnly` where the refusal that comes first depends on the body. It only
// fails if the body can't be read even with its unknown fields skipped.
pub fn read_leniently<B: Json + Input + Owned>(
  request: http.Request,
  body: Later<B>,
) -> LenientBody<B> {
  {
    refuse_parameters(request, except: [])
    LenientBody { value: body.read(), refusal: none }
  } catch refusal {
    value = json.try_decode<B>(request.any_sent().body().utf8_lossy()) else fail refusal
    LenientBody { value, refusal }
  }
}

pub fn LenientBody.refuse_stray_input(self) {
  if @refusal is some(refusal) { fail refusal }
}

pub data EmptyQuery is Query {}
data EmptyBody is Json {}

const names_in<Q: Query>: List<Str> = format.names_of<Q, InQuery>()

fn refuse_parameters(request: http.Request, except: [Str]) {
  (_, some(query)) = request.target().cut('?') else return
  if url.parse_query(query).first_where(param => not except.has(param.name)) is some(unknown) {
    problem = error.bad_request("isn't a known parameter", code: "unknown_name")
    fail error.with_field(problem, unknown.name)
  }
}

// Having no body is the same as `{}`.
fn read_body<B: Input>(request: http.Request) -> B {
  if request.any_sent().body().is_empty() { return request.with_body(`{}`).any_sent().read<B>() }
  request.any_sent().read<B>()
}
