// The curator lends things out. They're away until their return is recorded, even if it's overdue.
import error
import format
import json { Json }
import sql { Row }
import time { Date }
import server/db { Page, Tx }
import server/http { Created }
import server/verbs { Verbs }
import ./access { Curator, Volunteer }
import ./clearance
import ./fields { Day, Name, Paging }
import ./holds { Filter, State, WithParts }
import ./numbers { Number, NumberList }
import ./replies { Saved, saved }
import ./requests { OptionalBody }

pub fn add_routes(edit router: http.Router<access.Token>) {
  router.query("GET /loans", list)
  router.query("GET /loans/:id", show)
  router.change_then("POST /loans", open_loan, (_, tx, id) => Created(try find(edit tx, id)))
  router.change_then("POST /loans/:id/return", take_back, (_, tx, id) => find(edit tx, id))
}

data Loan is Json, Row {
  id: Int,
  borrower: Text,
  due_on: Date,
  state: State,
  opened_on: Date,
  closed_on: Date?,
}

data Return is Json, Row { on: Date, parts: List<Number> }

// A loan as it's shown singly.
data InFull is Json { loan: format.Flat<Loan>, still_out: List<Number>, returns: List<Return> }

fn all_loans() -> sql.Rows<Loan> {
  "select * from {access.loans()} join {access.holds()} using (id)"
}

fn find(edit tx: Tx, id: Int) -> WithParts<InFull>? {
  loan = try tx.find<Loan>(all_loans(), id)
  still_out = tx.all<Number>(
    "select number from {access.held_parts()} where hold_id = {id} and is_active order by id"
  )

  // What came back in no early return did so as the loan closed, and a null sorts last.
  returns = tx.all<Return>("""
    select coalesce(early_return.made_on, hold.closed_on) as "on",
      array_agg(held_part.number order by held_part.id) as parts
    from {access.held_parts()}
    join {access.holds()} on hold.id = held_part.hold_id
    left join {access.early_returns()} on early_return.id = held_part.return_id
    where hold.id = {id} and not held_part.is_active
      and coalesce(early_return.made_on, hold.closed_on) is not null
    group by early_return.id, "on" order by early_return.id
    """)

  holds.with_parts(edit tx, id, InFull { loan: format.Flat(loan), still_out, returns })
}

fn show(_: Volunteer, edit tx: Tx, id: Int) -> WithParts<InFull> { error.found(find(edit tx, id)) }

fn list(_: Volunteer, edit tx: Tx, filter: Filter, paging: Paging) -> Page<Loan> {
  holds.list(edit tx, all_loans(), filter, paging)
}

data NewLoan is Json { borrower: Name, due_on: Day, numbers: NumberList }

fn open_loan(curator: Curator, edit tx: Tx, new: NewLoan) -> Saved<Int> {
  // West of Greenwich, the museum's day can be one behind ours.
  is_ahead = new.due_on.day_number() >= fields.today().day_number() - 1
  error.check(is_ahead, "due_on has passed", code: "past_date")

  parts = clearance.select(edit tx, new.numbers)
  id = holds.place(curator, edit tx, clearance.check_action(edit tx, :lend, parts))
  tx.execute("""
    insert into {access.loans_to_manage(curator)} (id, borrower, due_on)
    values ({id}, {new.borrower}, {new.due_on})
    """)

  saved(id)
}

data Returning { numbers: NumberList? = none }

// A return can't be undone, so a null isn't taken to ask for everything.
Returning is Json { null_is_none = false }

fn take_back(curator: Curator, edit tx: Tx, id: Int, body: OptionalBody<Returning>) -> Saved<Int> {
  if body.fields().numbers is some(wanted) {
    holds.take_back(curator, edit tx, id, wanted)
  } else {
    holds.bring_back(curator, edit tx, id, :loan)
  }

  saved(id)
}
