// Inputs that refuse whatever their route doesn't take. The library does that for a record that's
// the body, but it ignores a body that no input reads.
import json { Json }
import server/http { Input }

// A body whose fields are all optional, so that having none is the same as `{}`.
pub data Fields<B> { value: B }

pub Fields<B: Json + Input + Owned> is Input {
  source = :request
  fn read(request: http.Request, _name: Str) -> Fields<B> {
    Fields { value: read_body<B>(request) }
  }
}

pub data NoFields is Json {}

// For a route that takes only its path.
pub type Nothing = Fields<NoFields>

fn read_body<B: Input>(request: http.Request) -> B {
  if request.any_sent().body().is_empty() { return request.with_body(`{}`).any_sent().read<B>() }
  request.any_sent().read<B>()
}
