// What handlers share in replying.
import error
import json { Json }
import server/db
import server/http

// What a `change_then` handler returns: the key of what it saved. The reply is read from that key
// after the commit, so a repeated request is shown the register as it is now.
pub type Saved<Key> = http.Noted<db.NoNote, Key>

pub fn saved<Key>(take key: Key) -> Saved<Key> { http.Noted { note: (), reply: key } }

// Adds a list for the client, such as every reason for a refusal. It isn't logged.
pub fn with_details<T: Json>(take problem: error.Error, details: List<T>) -> error.Error {
  error.with_attachment(problem, "details", json.encode(details).into_bytes())
}

// The library's usual JSON, with any details beside it.
pub fn error_response(request: http.Request, problem: error.Error) -> http.Response {
  (_, details) = problem.attachments().first() else return http.json_errors(request, problem)
  body = json.object()
    .put("error", problem.public_message())
    .put("code", problem.client_code())
    .put("details", json.decode<json.RawJson>(details) catch _ { panic("with_details wrote JSON") })
  http.json(problem.status, body.finish())
}
