// The curator corrects what was typed. No number changes, and neither do a part's gift and
// conditions. The database refuses a new value that has no entry in the record.
import error
import json { Json }
import sql { Row }
import time { Date }
import server/db { Tx }
import server/http
import server/row
import server/verbs { Verbs }
import ./access { Curator }
import ./changes { Change, Field }
import ./conditions
import ./fields { Day, Description, Name, Wording }
import ./intake
import ./numbers { Number }
import ./replies { Saved, saved }

pub fn add_routes(edit router: http.Router<access.Token>) {
  router.change_then("POST /numbers/:number/corrections", make_correction, changes.new_entry)
}

data Correction {
  reason: Wording,
  donor: Name? = none,
  credit_line: Wording? = none,
  received_on: Day? = none,
  description: Description? = none,
}

Correction is Json { null_is_none = false }

fn make_correction(curator: Curator, edit tx: Tx, number: Number, new: Correction) -> Saved<Int> {
  numbers.must_exist(edit tx, number, :gift)
  made = correct_gift(curator, edit tx, number, new)
  if made.is_empty() {
    fail error.conflict("that would change nothing", code: "unchanged")
  }

  saved(changes.record_correction(curator, edit tx, new.reason, number, made))
}

// Returns the one change that `wanted` makes, or none if it's left out or is the same.
fn change_of(number: Number, field: Field, current: Str, wanted: Str?) -> List<Change> {
  to = wanted else return []
  if to == current { [] } else { [Change { number, field, from: current, to }] }
}

data Gift is Row { donor: Text, credit_line: Text, received_on: Date, description: Text }

fn correct_gift(curator: Curator, edit tx: Tx, number: Number, new: Correction) -> List<Change> {
  if new.received_on is some(day) {
    intake.check_received(day)
    conditions.check_until(conditions.earliest_until(edit tx, number), day)
  }

  gift = row.required(tx.one<Gift>("select * from {access.gifts()} where number = {number}"))
  tx.execute("""
    update {access.gifts_to_correct(curator)}
    set donor = {new.donor else gift.donor}, credit_line = {new.credit_line else gift.credit_line},
      received_on = {new.received_on else gift.received_on},
      description = {new.description else gift.description}
    where number = {number}
    """)

  received_on: Text? = new.received_on.map(day => "{day}")
  change_of(number, :donor, gift.donor, new.donor)
    + change_of(number, :credit_line, gift.credit_line, new.credit_line)
    + change_of(number, :received_on, "{gift.received_on}", received_on)
    + change_of(number, :description, gift.description, new.description)
}
