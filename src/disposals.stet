// The curator proposes a disposal, and later completes or withdraws it. The rows of what's disposed
// of stay in the register.
import error
import format
import json { Json }
import sql { Row }
import time { Date }
import server/db { Page, Tx }
import server/http { Created }
import server/verbs { Verbs }
import ./access { Curator, Volunteer }
import ./clearance { ToConfirm }
import ./fields { Paging, Wording }
import ./holds { Filter, State, WithParts }
import ./numbers { NumberList }
import ./replies { Saved, saved }
import ./requests { NoFields, OptionalBody }

pub fn add_routes(edit router: http.Router<access.Token>) {
  router.query("GET /disposals", list)
  router.query("GET /disposals/:id", show)
  router.change_then(
    "POST /disposals",
    open_proposal,
    (_, tx, id) => Created(try find(edit tx, id)),
  )
  router.change_then("POST /disposals/:id/complete", complete, (_, tx, id) => find(edit tx, id))
  router.change_then("POST /disposals/:id/withdraw", withdraw, (_, tx, id) => find(edit tx, id))
}

data Disposal is Json, Row {
  id: Int,
  reason: Text,
  state: State,
  opened_on: Date,
  closed_on: Date?,
  confirmed: List<Int>,  // The conditions that its completion needed confirmed.
}

// A disposal as it's shown singly.
data InFull is Json { disposal: format.Flat<Disposal>, to_confirm: List<ToConfirm> }

fn all_disposals() -> sql.Rows<Disposal> {
  "select * from {access.disposals()} join {access.holds()} using (id)"
}

fn find(edit tx: Tx, id: Int) -> WithParts<InFull>? {
  disposal = try tx.find<Disposal>(all_disposals(), id)
  to_confirm: List<ToConfirm> = if disposal.state is :proposed_for_disposal {
    clearance.find_to_confirm(edit tx, id, fields.today())
  } else {
    []
  }

  holds.with_parts(edit tx, id, InFull { disposal: format.Flat(disposal), to_confirm })
}

fn show(_: Volunteer, edit tx: Tx, id: Int) -> WithParts<InFull> { error.found(find(edit tx, id)) }

fn list(_: Volunteer, edit tx: Tx, filter: Filter, paging: Paging) -> Page<Disposal> {
  holds.list(edit tx, all_disposals(), filter, paging)
}

data Proposal is Json { reason: Wording, numbers: NumberList }

fn open_proposal(curator: Curator, edit tx: Tx, new: Proposal) -> Saved<Int> {
  parts = clearance.select(edit tx, new.numbers)
  id = holds.place(curator, edit tx, clearance.check_action(edit tx, :propose_disposal, parts))
  tx.execute(
    "insert into {access.disposals_to_manage(curator)} (id, reason) values ({id}, {new.reason})"
  )

  saved(id)
}

data Completion is Json { confirmed: List<Int> = [] }

fn complete(curator: Curator, edit tx: Tx, id: Int, body: OptionalBody<Completion>) -> Saved<Int> {
  holds.complete_disposal(curator, edit tx, id, body.fields().confirmed)
  saved(id)
}

fn withdraw(curator: Curator, edit tx: Tx, id: Int, body: OptionalBody<NoFields>) -> Saved<Int> {
  _ = body.fields()
  holds.bring_back(curator, edit tx, id, :disposal)
  saved(id)
}
