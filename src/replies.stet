// What handlers share in replying.
import server/db
import server/http

// What a `change_then` handler returns: the key of what it saved. The reply is read from that key
// after the commit, so a repeated request is shown the register as it is now.
pub type Saved<Key> = http.Noted<db.NoNote, Key>

pub fn saved<Key>(take key: Key) -> Saved<Key> { http.Noted { note: (), reply: key } }
