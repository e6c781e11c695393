// The curator releases a condition, wholly or for some parts. The condition and what it covers stay
// as they are. The entry in the record is the release, so there's none without one.
import error
import json { Json }
import server/db { Tx }
import server/http
import server/verbs { Verbs }
import ./access { Curator }
import ./bindings
import ./changes
import ./clearance
import ./conditions
import ./fields { Wording }
import ./numbers { NumberList }
import ./replies { Saved, saved }

pub fn add_routes(edit router: http.Router<access.Token>) {
  router.change_then("POST /conditions/:id/release", release_condition, changes.new_entry)
}

data Release { reason: Wording, numbers: NumberList? = none }

// A whole release can't be undone, so a null isn't taken to ask for one.
Release is Json { null_is_none = false }

fn release_condition(curator: Curator, edit tx: Tx, id: Int, new: Release) -> Saved<Int> {
  // The database can't know what the curator asked for, so these say that no more is released.
  claim before changes.record_release(_, _, reason, condition_id, extent) {
    reason == new.reason and condition_id == id and (extent is :whole) == (new.numbers is none)
  }

  claim before changes.record_release(_, _, _, _, extent) {
    extent is :whole or any clearance.select(_, asked) returned found {
      new.numbers is some(given)
        and asked == given
        and extent is :parts(listed)
        and listed.all(part => found.has(part))
    }
  }

  condition = error.found(conditions.find(edit tx, id))
  wanted = new.numbers else {
    if condition.is_released { fail changes.unchanged() }
    return saved(changes.record_release(curator, edit tx, new.reason, id, :whole))
  }

  named = clearance.select(edit tx, wanted)
  bound = bindings.parts_bound_by(edit tx, id)
  freed = named.filter(part => bound.has(part.id))
  if freed.is_empty() { fail changes.unchanged() }
  saved(changes.record_release(curator, edit tx, new.reason, id, :parts(freed)))
}
