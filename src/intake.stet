// Volunteers record what the museum is given.
import error
import json { Json }
import sql { Row }
import server/db { Tx }
import server/http { Created }
import server/row
import server/verbs { Verbs }
import ./access { Volunteer }
import ./fields { Day, Description, Name, Wording }

pub fn add_routes(edit router: http.Router<Text>) { router.change("POST /gifts", record_gift) }

data NewGift is Json {
  donor: Name,
  credit_line: Wording,
  received_on: Day,
  description: Description = "",
}

data Recorded is Json, Row { id: Int }

fn record_gift(volunteer: Volunteer, edit tx: Tx, new: NewGift) -> Created<Recorded> {
  // East of Greenwich, the museum's day can be one ahead of ours.
  is_received = new.received_on.day_number() <= fields.today().day_number() + 1
  error.check(is_received, "received_on is in the future", code: "future_date")

  Created(row.required(tx.execute_one<Recorded>("""
    insert into {access.gifts_to_record(volunteer)} (donor, credit_line, received_on, description)
    values ({new.donor}, {new.credit_line}, {new.received_on}, {new.description}) returning id
    """)))
}
