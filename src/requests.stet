// A write never goes ahead while ignoring something that it was sent, since that may have been
// meant to narrow it. The library refuses an unknown field, but only in a body that's read.
import error
import server/http

// No write reads the query string. access.stet calls this for every route.
pub fn check_query(request: http.Request) {
  (_, query) = request.target().cut('?')
  if request.may_write() and (query else "").split('&').any(parameter => not parameter.is_empty()) {
    fail error.bad_request("a write takes no query parameters", code: "unknown_name")
  }
}
