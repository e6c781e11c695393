// The curator corrects what was typed. No number changes, and neither do a part's gift and
// conditions. The database refuses a new value that has no entry in the record.
import error
import json { Json }
import sql { Row }
import time { Date }
import server/db { Tx }
import server/http
import server/row
import server/verbs { Verbs }
import ./access { Curator }
import ./changes { Change, Field }
import ./conditions
import ./fields { Day, Description, Name, Wording }
import ./intake
import ./numbers { Level, Number }
import ./replies { Saved, saved }

pub fn add_routes(edit router: http.Router<access.Token>) {
  router.change_then("POST /numbers/:number/corrections", make_correction, changes.new_entry)
}

data Correction {
  reason: Wording,
  donor: Name? = none,
  credit_line: Wording? = none,
  received_on: Day? = none,
  title: Name? = none,
  description: Description? = none,
  name: Name? = none,
}

Correction is Json { null_is_none = false }

// Whether it only has fields that a thing of this level has.
fn Correction.suits(self, level: Level) -> Bool {
  has_gifts_field = @donor is not none or @credit_line is not none or @received_on is not none
  match level {
    :gift => @title is none and @name is none
    :object => not has_gifts_field and @name is none
    :part => not has_gifts_field and @title is none and @description is none
  }
}

fn make_correction(curator: Curator, edit tx: Tx, number: Number, new: Correction) -> Saved<Int> {
  level = error.found(numbers.level_of(edit tx, number))
  if not new.suits(level) {
    fail error.bad_request("one of these fields is another level's")
  }

  made = match level {
    :gift => correct_gift(curator, edit tx, number, new)
    :object => correct_object(curator, edit tx, number, new)
    :part => correct_part(curator, edit tx, number, new)
  }

  if made.is_empty() { fail changes.unchanged() }

  saved(changes.record_correction(curator, edit tx, new.reason, number, made))
}

// Returns the one change that `wanted` makes, or none if it's left out or is the same.
fn change_of(number: Number, field: Field, current: Str, wanted: Str?) -> List<Change> {
  to = wanted else return []
  if to == current { [] } else { [Change { number, field, from: current, to }] }
}

data Gift is Row { donor: Text, credit_line: Text, received_on: Date, description: Text }

fn correct_gift(curator: Curator, edit tx: Tx, number: Number, new: Correction) -> List<Change> {
  if new.received_on is some(day) {
    intake.check_received(day)
    conditions.check_until(conditions.earliest_until(edit tx, number), day)
  }

  gift = row.required(tx.one<Gift>("select * from {access.gifts()} where number = {number}"))
  tx.execute("""
    update {access.gifts_to_correct(curator)}
    set donor = {new.donor else gift.donor}, credit_line = {new.credit_line else gift.credit_line},
      received_on = {new.received_on else gift.received_on},
      description = {new.description else gift.description}
    where number = {number}
    """)

  received_on: Text? = new.received_on.map(day => "{day}")
  change_of(number, :donor, gift.donor, new.donor)
    + change_of(number, :credit_line, gift.credit_line, new.credit_line)
    + change_of(number, :received_on, "{gift.received_on}", received_on)
    + change_of(number, :description, gift.description, new.description)
}

data Object is Row { title: Text, description: Text }

// `number` is its current one.
data Part is Row { id: Int, number: Number, name: Text }

fn correct_object(curator: Curator, edit tx: Tx, number: Number, new: Correction) -> List<Change> {
  object = row.required(tx.one<Object>("select * from {access.objects()} where number = {number}"))
  tx.execute("""
    update {access.objects_to_correct(curator)}
    set title = {new.title else object.title},
      description = {new.description else object.description}
    where number = {number}
    """)

  // An object's labels were added in order of number.
  namesakes = tx.all<Part>("""
    select part.id, label.number, part.name
    from {access.labels()} join {access.parts()} on part.id = label.part_id
    where label.object = {number} and label.is_current and part.name = {object.title}
    order by label.id
    """)

  change_of(number, :title, object.title, new.title)
    + change_of(number, :description, object.description, new.description)
    + rename(curator, edit tx, namesakes, new.title)
}

fn correct_part(curator: Curator, edit tx: Tx, number: Number, new: Correction) -> List<Change> {
  part = row.required(tx.one<Part>("""
    select part.id, label.number, part.name
    from {access.labels()} given
    join {access.labels()} on label.part_id = given.part_id and label.is_current
    join {access.parts()} on part.id = label.part_id
    where given.number = {number}
    """))

  rename(curator, edit tx, [part], new.name)
}

fn rename(curator: Curator, edit tx: Tx, parts: [Part], wanted: Name?) -> List<Change> {
  name = wanted else return []
  tx.execute("""
    update {access.parts_to_correct(curator)} set name = {name}
    where id = any({parts.map(part => part.id)}) and name <> {name}
    """)

  parts.flat_map(part => change_of(part.number, :name, part.name, name))
}
