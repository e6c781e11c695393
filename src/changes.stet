// The record of corrections. Each entry says who, when and why, and is never changed.
import json { Json }
import sql { Row }
import time { Date }
import server/db { Page, Tx }
import server/http { Created }
import server/row
import server/verbs { Verbs }
import ./access { Curator, Volunteer }
import ./fields { Paging, Wording }
import ./labels
import ./numbers { Number }

pub fn add_routes(edit router: http.Router<access.Token>) { router.query("GET /changes", list) }

// In the order that an entry lists them.
pub type Field = donor | credit_line | received_on | title | description | name
pub Field is Json
pub Field is Row

// One value that a correction changed.
pub data Change { number: Number, field: Field, from: Text, to: Text }
pub Change is Json

pub Change is Row {
  from as "old_value"
  to as "new_value"
}

type Action = corrected
Action is Json
Action is Row

data Author is Json, Row { id: Int, name: Text }

pub data Entry is Json {
  id: Int,
  on: Date,
  by: Author,
  reason: Text,
  action: Action,
  changes: List<Change>,
}

// An entry's own row. Each of its changes is a line, which has a row in another table.
data Heading is Row {
  id: Int,
  made_on: Date,
  account_id: Int,
  account_name: Text,
  reason: Text,
  action: Action,
  number: Number?,
  line_count: Int,
}

data ChangeLine is Row { entry_id: Int, position: Int, change: Change }

// Returns the new entry's id. `number` is the thing that was corrected.
pub fn record_correction(
  curator: Curator,
  edit tx: Tx,
  reason: Wording,
  number: Number,
  changes: [Change],
) -> Int {
  // A sequence could commit its ids out of order, and then a reader who pages would miss an entry.
  id = row.required(tx.one<Int>("select coalesce(max(id), 0) + 1 from {access.entries()}"))
  author = row.required(tx.one<Author>("select id, name from {access.own_account(curator)}"))
  tx.insert(access.entries_to_record(curator), Heading {
    id,
    made_on: fields.today(),
    account_id: author.id,
    account_name: author.name,
    reason,
    action: :corrected,
    number,
    line_count: changes.size,
  })

  lines = List.filled_by(changes.size, position => {
    ChangeLine { entry_id: id, position, change: changes[position] }
  })

  _ = tx.insert_all(access.corrected_values_to_record(curator), lines)
  id
}

fn read_entry(edit tx: Tx, heading: Heading) -> Entry {
  Entry {
    id: heading.id,
    on: heading.made_on,
    by: Author { id: heading.account_id, name: heading.account_name },
    reason: heading.reason,
    action: heading.action,
    changes: tx.all<Change>(
      "select * from {access.corrected_values()} where entry_id = {heading.id} order by position"
    ),
  }
}

// The reply to a change that has added this entry.
pub fn new_entry(_: Curator, edit tx: Tx, id: Int) -> Created<Entry>? {
  heading = try tx.find<Heading>(access.entries(), id)
  Created(read_entry(edit tx, heading))
}

data Filter is http.Query { number: Number? = none }

fn list(_: Volunteer, edit tx: Tx, filter: Filter, paging: Paging) -> Page<Entry> {
  rows = if filter.number is some(number) { about(edit tx, number) } else { access.entries() }
  page = tx.page<Heading>(rows, "id", paging.page())
  Page { items: page.items.map(heading => read_entry(edit tx, heading)), next: page.next }
}

// The entries for `number` itself, and for all that a part which it leads to has ever been under.
fn about(edit tx: Tx, number: Number) -> sql.Rows<access.Entries> {
  _ = numbers.levels_of(edit tx, [number])
  part_ids = labels.links(edit tx, [number]).map(link => link.part_id)
  access.entries().where("""
    number = {number} or number in (
      select unnest(array[label.number, label.object, part.gift])
      from {access.labels()} join {access.parts()} on part.id = label.part_id
      where part.id = any({part_ids}))
    """)
}
