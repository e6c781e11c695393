// A write never goes ahead while ignoring something that it was sent, since that may have been
// meant to narrow it. The library refuses an unknown field, but only in a body that's read.
import error
import json { Json }
import server/http

// No write reads the query string. access.stet calls this for every route.
pub fn check_query(request: http.Request) {
  (_, query) = request.target().cut('?')
  if request.may_write() and (query else "").split('&').any(parameter => not parameter.is_empty()) {
    fail error.bad_request("a write takes no query parameters", code: "unknown_name")
  }
}

// A JSON body that may be left out, which is the same as sending `{}`. It's only judged when the
// handler asks for its `fields`, so a handler has to do that even if it takes none.
pub type OptionalBody<T> { is_missing: Bool, later: http.Later<T> }

// The library has no such input. An input of our own can only read itself through `any_sent`, which
// doesn't check the names of a path or a query. This reads neither.
pub OptionalBody<T: http.Input> is http.Input {
  source = :body
  fn read(request: http.Request, _name: Str) -> OptionalBody<T> {
    sent = request.any_sent()
    OptionalBody { is_missing: sent.body().is_empty(), later: sent.read<http.Later<T>>() }
  }
}

// Fails with 400 if the body isn't an object, or has a field that T doesn't take.
pub fn OptionalBody.fields<T: http.Input + Json + Owned>(self) -> T {
  if @is_missing { json.decode<T>(`{}`) } else { @later.read() }
}

// The body of a write that takes no fields.
pub data NoFields is Json {}
