// Reading the register.
import error
import json { Json }
import sql { Row }
import time { Date }
import server/db { Page, Tx }
import server/http { Created }
import server/verbs { Verbs }
import ./access { Volunteer }
import ./fields { Name, Paging }
import ./numbers { Level, Number }

pub fn add_routes(edit router: http.Router<Text>) {
  router.query("GET /numbers/:number", look_up)
  router.query("GET /gifts", list_gifts)
}

data Gift is Row {
  id: Int = 0,  // Only for paging, in the order that gifts were recorded.
  number: Number,
  donor: Text,
  credit_line: Text,
  received_on: Date,
  description: Text,
}

Gift is Json { skip id }

// All that a number leads to.
pub data Entry is Json { number: Number, level: Level, gifts: List<Gift> }

fn find_entry(edit tx: Tx, number: Number) -> Entry? {
  level = try numbers.level_of(edit tx, number)
  gifts = tx.all<Gift>("select * from {access.gifts()} where number = {number}")
  Entry { number, level, gifts }
}

fn look_up(_: Volunteer, edit tx: Tx, number: Number) -> Entry {
  error.found(find_entry(edit tx, number))
}

// The reply to a change that has issued `number`.
pub fn new_entry<Caller>(_: Caller, edit tx: Tx, number: Number) -> Created<Entry>? {
  Created(try find_entry(edit tx, number))
}

data GiftSearch is http.Query { donor: Name? = none }

fn list_gifts(_: Volunteer, edit tx: Tx, search: GiftSearch, paging: Paging) -> Page<Gift> {
  var rows = access.gifts()
  if search.donor is some(word) {
    rows = rows.where("donor ilike '%' || {db.escape_like(word)} || '%'")
  }

  tx.page<Gift>(rows, "id", paging.page())
}
