// A write never goes ahead while ignoring something that it was sent, since that may have been
// meant to narrow it. The library refuses an unknown field, but only in a body that's read.
import error
import json { Json }
import server/http

// No write reads the query string. access.stet calls this for every route.
pub fn check_query(request: http.Request) {
  (_, query) = request.target().cut('?')
  if request.may_write() and (query else "").split('&').any(parameter => not parameter.is_empty()) {
    fail error.bad_request("a write takes no query parameters", code: "unknown_name")
  }
}

// The body of a write that takes no fields.
pub data NoFields is Json {}

// Fails with 400 unless the body is left out, or is an empty object.
pub fn check_empty(body: http.Body, no_fields: http.Later<NoFields>) {
  if not body.bytes.is_empty() { _ = no_fields.read() }
}
