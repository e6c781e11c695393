// The record of corrections and releases. Each entry says who, when and why, and is never changed.
import error
import json { Json }
import sql { Row }
import time { Date }
import server/db { Page, Tx }
import server/http { Created }
import server/row
import server/verbs { Verbs }
import ./access { Curator, Volunteer }
import ./bindings
import ./fields { Paging, Wording }
import ./labels
import ./numbers { Number }
import ./rules { Part }

pub fn add_routes(edit router: http.Router<access.Token>) { router.query("GET /changes", list) }

// In the order that an entry lists them.
pub type Field = donor | credit_line | received_on | title | description | name
pub Field is Json
pub Field is Row

// One value that a correction changed.
pub data Change { number: Number, field: Field, from: Text, to: Text }
pub Change is Json

pub Change is Row {
  from as "old_value"
  to as "new_value"
}

// What a release frees.
pub type Freed = whole | parts(List<Part>)

type Action = corrected | released
Action is Json
Action is Row

data Author is Json, Row { id: Int, name: Text }

pub data Entry is Json {
  id: Int,
  on: Date,
  by: Author,
  reason: Text,
  action: Action,
  changes: List<Change>?,
  condition_id: Int?,
  parts: List<Number>?,  // A whole release has none.
}

// What an entry did. Each of its changes or freed parts is a line, with a row in another table.
data Deed is Row {
  action: Action,
  number: Number? = none,  // The thing that was corrected.
  condition_id: Int? = none,
  is_whole: Bool = false,
  line_count: Int,
}

// An entry's own row.
data Heading is Row {
  id: Int,
  made_on: Date,
  account_id: Int,
  account_name: Text,
  reason: Text,
  deed: Deed,
}

data ChangeLine is Row { entry_id: Int, position: Int, change: Change }

data PartLine is Row {
  entry_id: Int,
  position: Int,
  condition_id: Int,
  part_id: Int,
  number: Number,
}

pub fn unchanged() -> error.Error {
  error.conflict("that would change nothing", code: "unchanged")
}

// Returns the new entry's id.
pub fn record_correction(
  curator: Curator,
  edit tx: Tx,
  reason: Wording,
  number: Number,
  changes: [Change],
) -> Int {
  deed = Deed { action: :corrected, number, line_count: changes.size }
  entry_id = add_heading(curator, edit tx, reason, deed)
  lines = List.filled_by(changes.size, position => {
    ChangeLine { entry_id, position, change: changes[position] }
  })

  _ = tx.insert_all(access.corrected_values_to_record(curator), lines)
  entry_id
}

// Returns the new entry's id.
pub fn record_release(
  curator: Curator,
  edit tx: Tx,
  reason: Wording,
  condition_id: Int,
  freed: Freed,
) -> Int {
  parts: List<Part> = if freed is :parts(listed) { listed } else { [] }
  deed = Deed { action: :released, condition_id, is_whole: freed is :whole, line_count: parts.size }
  entry_id = add_heading(curator, edit tx, reason, deed)
  lines = List.filled_by(parts.size, position => {
    part = parts[position]
    PartLine { entry_id, position, condition_id, part_id: part.id, number: part.number }
  })

  _ = tx.insert_all(access.released_parts_to_record(curator), lines)
  entry_id
}

fn add_heading(curator: Curator, edit tx: Tx, reason: Wording, take deed: Deed) -> Int {
  // A sequence could commit its ids out of order, and then a reader who pages would miss an entry.
  id = row.required(tx.one<Int>("select coalesce(max(id), 0) + 1 from {access.entries()}"))
  author = row.required(tx.one<Author>("select id, name from {access.own_account(curator)}"))
  tx.insert(access.entries_to_record(curator), Heading {
    id,
    made_on: fields.today(),
    account_id: author.id,
    account_name: author.name,
    reason,
    deed,
  })

  id
}

fn read_entry(edit tx: Tx, heading: Heading) -> Entry {
  var entry = Entry {
    id: heading.id,
    on: heading.made_on,
    by: Author { id: heading.account_id, name: heading.account_name },
    reason: heading.reason,
    action: heading.deed.action,
    changes: none,
    condition_id: heading.deed.condition_id,
    parts: none,
  }

  if entry.action is :corrected {
    entry.changes = tx.all<Change>(
      "select * from {access.corrected_values()} where entry_id = {entry.id} order by position"
    )
  } else if not heading.deed.is_whole {
    entry.parts = tx.all<Number>(
      "select number from {access.released_parts()} where entry_id = {entry.id} order by position"
    )
  }

  entry
}

// The reply to a change that has added this entry.
pub fn new_entry(_: Curator, edit tx: Tx, id: Int) -> Created<Entry>? {
  heading = try tx.find<Heading>(access.entries(), id)
  Created(read_entry(edit tx, heading))
}

data Filter is http.Query { number: Number? = none }

fn list(_: Volunteer, edit tx: Tx, filter: Filter, paging: Paging) -> Page<Entry> {
  rows = if filter.number is some(number) { about(edit tx, number) } else { access.entries() }
  page = tx.page<Heading>(rows, "id", paging.page())
  Page { items: page.items.map(heading => read_entry(edit tx, heading)), next: page.next }
}

// The corrections of `number` itself, and of all that a part which it leads to has ever been under.
// Then the releases that freed such a part, by name or wholly, and a gift's other releases.
fn about(edit tx: Tx, number: Number) -> sql.Rows<access.Entries> {
  levels = numbers.levels_of(edit tx, [number])
  part_ids = labels.links(edit tx, [number], levels.values()).map(link => link.part_id)
  access.entries().where("""
    id in (
      select id from {access.entries()} where number = {number}
      union
      select id from {access.entries()} where number in (
        select unnest(array[label.number, label.object, part.gift])
        from {access.labels()} join {access.parts()} on part.id = label.part_id
        where part.id = any({part_ids}))
      union
      select freeing.entry_id from {bindings.releases_of(part_ids)} freeing
      union
      select entry.id from {access.entries()} join {access.conditions()} on condition.id = condition_id
      where condition.gift = {number})
    """)
}
