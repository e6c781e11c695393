// A loan, an exhibit and a disposal each put a hold on their parts. A unique index allows a part
// only one active hold, and a completed disposal's stays active for good.
import error
import format
import json { Json }
import sql { Row }
import time { Date }
import server/db { Page, Tx }
import server/http
import server/row
import ./access { Curator }
import ./clearance
import ./fields { Paging }
import ./numbers { Number }
import ./rules { Cleared, ClearedReturn }

// The states of an active hold have the names of the statuses that they give its parts.
pub type State =
  | on_loan
  | returned
  | on_exhibit
  | closed
  | proposed_for_disposal
  | withdrawn
  | disposed

pub State is Json
pub State is Row

// What a hold is for, with its state while it's open and once its parts are back in store.
pub table Purpose | open: State            | brought_back: State {
  loan            | :on_loan               | :returned
  exhibit         | :on_exhibit            | :closed
  disposal        | :proposed_for_disposal | :withdrawn
}

fn State.purpose(self) -> Purpose {
  match self {
    :on_loan | :returned => :loan
    :on_exhibit | :closed => :exhibit
    :proposed_for_disposal | :withdrawn | :disposed => :disposal
  }
}

pub data Filter is http.Query { state: State? = none }

// Returns a page of the loans, exhibits or disposals in `rows`, oldest first.
pub fn list<R: Row + sql.Named + Owned>(
  edit tx: Tx,
  take rows: sql.Rows<R>,
  filter: Filter,
  paging: Paging,
) -> Page<R> {
  if filter.state is some(state) { rows = rows.where("state = {state}") }
  tx.page<R>(rows, "id", paging.page())
}

// Returns the new hold's id, which is also that of its loan, exhibit or disposal.
pub fn place(curator: Curator, edit tx: Tx, cleared: Cleared) -> Int {
  state: State = match cleared.action {
    :lend => :on_loan
    :exhibit => :on_exhibit
    :propose_disposal => :proposed_for_disposal
    :regroup | :complete_disposal => panic("this action places no hold")
  }

  id = row.required(tx.execute_one<Int>("""
    insert into {access.holds_to_manage(curator)} (state, opened_on)
    values ({state}, {cleared.day}) returning id
    """))

  held = cleared.parts.map(part => HeldPart { hold_id: id, part_id: part.id, number: part.number })
  _ = tx.insert_all(access.held_parts_to_manage(curator), held)
  id
}

data HeldPart is Row { hold_id: Int, part_id: Int, number: Number }

// Puts all that a hold still has back in store.
pub fn bring_back(curator: Curator, edit tx: Tx, id: Int, purpose: Purpose) {
  must_be_open(edit tx, id, purpose)
  close(curator, edit tx, id, purpose.brought_back, fields.today(), confirmed: [])
  tx.execute("""
    update {access.held_parts_to_manage(curator)} set is_active = false
    where hold_id = {id} and is_active
    """)
}

// Brings back those of a loan's parts that `wanted` names. That ends the loan if it leaves none
// out.
pub fn take_back(curator: Curator, edit tx: Tx, id: Int, wanted: [Number]) {
  // The database can't know what the curator asked for, so these say that no more comes back.
  claim before bring_back(_, _, hold_id, _) {
    hold_id == id and any clearance.select_lent(_, asked, lent) returned found {
      asked == wanted and found.has_all(lent)
    }
  }

  claim before bring_back_early(_, _, hold_id, cleared) {
    hold_id == id and any clearance.select_lent(_, asked, _) returned found {
      asked == wanted and cleared.part_ids == found
    }
  }

  must_be_open(edit tx, id, :loan)
  out = Set.of(
    tx.all<Int>("select part_id from {access.held_parts()} where hold_id = {id} and is_active")
  )

  back = clearance.select_lent(edit tx, wanted, out)
  if back.has_all(out) { return bring_back(curator, edit tx, id, :loan) }

  bring_back_early(curator, edit tx, id, clearance.check_return(edit tx, back, out))
}

fn bring_back_early(curator: Curator, edit tx: Tx, id: Int, cleared: ClearedReturn) {
  return_id = row.required(tx.execute_one<Int>("""
    insert into {access.early_returns_to_record(curator)} (loan_id, made_on)
    values ({id}, {cleared.day}) returning id
    """))

  tx.execute("""
    update {access.held_parts_to_manage(curator)} set is_active = false, return_id = {return_id}
    where hold_id = {id} and part_id = any({cleared.part_ids})
    """)
}

// This asks the rules again, since a condition or a part may have been recorded after the proposal.
pub fn complete_disposal(curator: Curator, edit tx: Tx, id: Int, confirmed: [Int]) {
  must_be_open(edit tx, id, :disposal)
  part_ids = tx.all<Int>("select part_id from {access.held_parts()} where hold_id = {id}")
  parts = clearance.load(edit tx, part_ids)
  cleared = clearance.check_action(edit tx, :complete_disposal, parts)
  needed = clearance.check_confirmed(edit tx, id, cleared.day, confirmed)
  close(curator, edit tx, id, :disposed, cleared.day, needed)
}

// Loans, exhibits and disposals share their ids, so a route for one may be sent the id of another.
// That gets 404, as an id that was never given out does. One that has ended gets 409.
fn must_be_open(edit tx: Tx, id: Int, purpose: Purpose) {
  state = error.found(tx.one<State>("select state from {access.holds()} where id = {id}"))
  if state.purpose() != purpose { fail error.not_found() }
  if state != purpose.open { fail error.conflict("it's already closed", code: "closed") }
}

fn close(curator: Curator, edit tx: Tx, id: Int, state: State, day: Date, confirmed: [Int]) {
  tx.must_change("""
    update {access.holds_to_manage(curator)}
    set state = {state}, closed_on = {day}, confirmed = {confirmed}::bigint[] where id = {id}
    """)
}

// A loan, an exhibit or a disposal, with the numbers that its parts had at the time.
pub data WithParts<T> { record: format.Flat<T>, parts: List<Number> }
pub WithParts<T: Json> is Json

pub fn with_parts<T>(edit tx: Tx, id: Int, take record: T) -> WithParts<T> {
  parts =
    tx.all<Number>("select number from {access.held_parts()} where hold_id = {id} order by id")
  WithParts { record: format.Flat(record), parts }
}
