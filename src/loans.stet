// The curator lends things out. They're away until their return is recorded, even if it's overdue.
import error
import json { Json }
import sql { Row }
import time { Date }
import server/db { Page, Tx }
import server/http { Created }
import server/verbs { Verbs }
import ./access { Curator, Volunteer }
import ./clearance
import ./fields { Day, Name, Paging }
import ./holds { Filter, State, WithParts }
import ./numbers { NumberList }
import ./replies { Saved, saved }

pub fn add_routes(edit router: http.Router<access.Token>) {
  router.query("GET /loans", list)
  router.query("GET /loans/:id", show)
  router.change_then("POST /loans", open_loan, (_, tx, id) => Created(try find(edit tx, id)))
  router.change_then("POST /loans/:id/return", take_back, (_, tx, id) => find(edit tx, id))
}

data Loan is Json, Row {
  id: Int,
  borrower: Text,
  due_on: Date,
  state: State,
  opened_on: Date,
  closed_on: Date?,
}

fn all_loans() -> sql.Rows<Loan> {
  "select * from {access.loans()} join {access.holds()} using (id)"
}

fn find(edit tx: Tx, id: Int) -> WithParts<Loan>? {
  loan = try tx.find<Loan>(all_loans(), id)
  holds.with_parts(edit tx, id, loan)
}

fn show(_: Volunteer, edit tx: Tx, id: Int) -> WithParts<Loan> { error.found(find(edit tx, id)) }

fn list(_: Volunteer, edit tx: Tx, filter: Filter, paging: Paging) -> Page<Loan> {
  var rows = all_loans()
  if filter.state is some(state) { rows = rows.where("state = {state}") }
  tx.page<Loan>(rows, "id", paging.page())
}

data NewLoan is Json { borrower: Name, due_on: Day, numbers: NumberList }

fn open_loan(curator: Curator, edit tx: Tx, new: NewLoan) -> Saved<Int> {
  // West of Greenwich, the museum's day can be one behind ours.
  is_ahead = new.due_on.day_number() >= fields.today().day_number() - 1
  error.check(is_ahead, "due_on has passed", code: "past_date")

  parts = clearance.select(edit tx, new.numbers)
  id = holds.place(curator, edit tx, clearance.check_action(edit tx, :lend, parts))
  tx.execute("""
    insert into {access.loans_to_manage(curator)} (id, borrower, due_on)
    values ({id}, {new.borrower}, {new.due_on})
    """)

  saved(id)
}

fn take_back(curator: Curator, edit tx: Tx, id: Int) -> Saved<Int> {
  _ = error.found(tx.find<Loan>(all_loans(), id))
  holds.release(curator, edit tx, id, from: :on_loan, to: :returned)
  saved(id)
}
