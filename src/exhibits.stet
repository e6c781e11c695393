// The curator puts things on show. They stay there until the exhibit is closed.
import error
import json { Json }
import sql { Row }
import time { Date }
import server/db { Page, Tx }
import server/http { Created }
import server/verbs { Verbs }
import ./access { Curator, Volunteer }
import ./clearance
import ./fields { Name, Paging }
import ./holds { Filter, State, WithParts }
import ./numbers { NumberList }
import ./replies { Saved, saved }
import ./requests { NoFields, OptionalBody }

pub fn add_routes(edit router: http.Router<access.Token>) {
  router.query("GET /exhibits", list)
  router.query("GET /exhibits/:id", show)
  router.change_then("POST /exhibits", open_exhibit, (_, tx, id) => Created(try find(edit tx, id)))
  router.change_then("POST /exhibits/:id/close", close, (_, tx, id) => find(edit tx, id))
}

data Exhibit is Json, Row { id: Int, title: Text, state: State, opened_on: Date, closed_on: Date? }

fn all_exhibits() -> sql.Rows<Exhibit> {
  "select * from {access.exhibits()} join {access.holds()} using (id)"
}

fn find(edit tx: Tx, id: Int) -> WithParts<Exhibit>? {
  exhibit = try tx.find<Exhibit>(all_exhibits(), id)
  holds.with_parts(edit tx, id, exhibit)
}

fn show(_: Volunteer, edit tx: Tx, id: Int) -> WithParts<Exhibit> { error.found(find(edit tx, id)) }

fn list(_: Volunteer, edit tx: Tx, filter: Filter, paging: Paging) -> Page<Exhibit> {
  holds.list(edit tx, all_exhibits(), filter, paging)
}

data NewExhibit is Json { title: Name, numbers: NumberList }

fn open_exhibit(curator: Curator, edit tx: Tx, new: NewExhibit) -> Saved<Int> {
  parts = clearance.select(edit tx, new.numbers)
  id = holds.place(curator, edit tx, clearance.check_action(edit tx, :exhibit, parts))
  tx.execute(
    "insert into {access.exhibits_to_manage(curator)} (id, title) values ({id}, {new.title})"
  )

  saved(id)
}

fn close(curator: Curator, edit tx: Tx, id: Int, body: OptionalBody<NoFields>) -> Saved<Int> {
  _ = body.fields()
  holds.bring_back(curator, edit tx, id, :exhibit)
  saved(id)
}
