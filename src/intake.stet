// Volunteers record what the museum is given.
import error
import json { Json }
import server/db { Tx }
import server/http { Created }
import server/verbs { Verbs }
import ./access { Volunteer }
import ./catalog
import ./replies { Saved, saved }
import ./numbers { Number }
import ./fields { Day, Description, Name, Wording }

pub fn add_routes(edit router: http.Router<Text>) {
  router.change_then("POST /gifts", record_gift, catalog.new_entry<Volunteer>)
}

data NewGift is Json {
  donor: Name,
  credit_line: Wording,
  received_on: Day,
  description: Description = "",
}

fn record_gift(volunteer: Volunteer, edit tx: Tx, new: NewGift) -> Saved<Number> {
  // East of Greenwich, the museum's day can be one ahead of ours.
  is_received = new.received_on.day_number() <= fields.today().day_number() + 1
  error.check(is_received, "received_on is in the future", code: "future_date")

  number = numbers.issue_one(edit tx, :gift, "{new.received_on.year}")
  tx.execute("""
    insert into {access.gifts_to_record(volunteer)}
      (number, donor, credit_line, received_on, description)
    values ({number}, {new.donor}, {new.credit_line}, {new.received_on}, {new.description})
    """)
  saved(number)
}
