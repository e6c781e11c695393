// Volunteers record what the museum is given.
import error
import json { Json }
import server/db { Tx }
import server/http { Created }
import server/row
import server/verbs { Verbs }
import ./access { Volunteer }
import ./catalog
import ./replies { Saved, saved }
import ./clearance
import ./conditions { Terms }
import ./labels
import ./numbers { Number }
import ./fields { Day, Description, Name, Wording }

pub fn add_routes(edit router: http.Router<access.Token>) {
  router.change_then("POST /gifts", record_gift, catalog.look_up_issued<Volunteer>)
  router.change_then("POST /gifts/:gift/objects", record_object, catalog.look_up_issued<Volunteer>)
  router.change_then("POST /objects/:object/parts", record_part, catalog.look_up_issued<Volunteer>)
}

type TermsList = List<Terms> where it.size <= 50, "can have at most 50 conditions"

data NewGift is Json {
  donor: Name,
  credit_line: Wording,
  received_on: Day,
  description: Description = "",
  conditions: TermsList = [],
}

pub fn check_received(received_on: Day) {
  // East of Greenwich, the museum's day can be one ahead of ours.
  is_received = received_on.day_number() <= fields.today().day_number() + 1
  error.check(is_received, "received_on is in the future", code: "future_date")
}

fn record_gift(volunteer: Volunteer, edit tx: Tx, new: NewGift) -> Saved<Number> {
  check_received(new.received_on)
  for terms in new.conditions { conditions.check_until(terms.until, new.received_on) }

  number = numbers.issue_one(edit tx, :gift, "{new.received_on.year}")
  tx.execute("""
    insert into {access.gifts_to_record(volunteer)}
      (number, donor, credit_line, received_on, description)
    values ({number}, {new.donor}, {new.credit_line}, {new.received_on}, {new.description})
    """)
  conditions.record_with_gift(volunteer, edit tx, number, new.conditions)
  saved(number)
}

type PartNames = List<Name> where it.size <= 1000, "can have at most 1000 names"

data NewObject is Json { title: Name, description: Description = "", parts: PartNames = [] }

fn record_object(volunteer: Volunteer, edit tx: Tx, gift: Number, new: NewObject) -> Saved<Number> {
  numbers.must_exist(edit tx, gift, :gift)
  object = numbers.issue_one(edit tx, :object, gift)
  tx.execute("""
    insert into {access.objects_to_record(volunteer)} (number, title, description)
    values ({object}, {new.title}, {new.description})
    """)

  // An object that's all of a piece is its own one part, so that it can join a set as any part can.
  names: List<Name> = if new.parts.is_empty() { [new.title] } else { new.parts }
  _ = add_parts(volunteer, edit tx, gift, object, names)
  saved(object)
}

data NewPart is Json { name: Name, belongs_with: Number? = none }

// A found part takes the gift and the conditions of a companion, which is in the same object. If
// `belongs_with` named that, the part also follows it, and takes each condition that it gets later.
fn record_part(volunteer: Volunteer, edit tx: Tx, object: Number, new: NewPart) -> Saved<Number> {
  numbers.must_exist(edit tx, object, :object)
  companion_id = if new.belongs_with is some(number) {
    named_companion(edit tx, object, number)
  } else {
    any_companion(edit tx, object)
  }

  gift = row.required(tx.one<Number>("select gift from {access.parts()} where id = {companion_id}"))
  follows_companion = new.belongs_with is not none
  saved(add_parts(volunteer, edit tx, gift, object, [new.name], companion_id, follows_companion)[0])
}

fn named_companion(edit tx: Tx, object: Number, number: Number) -> Int {
  if numbers.levels_of(edit tx, [number])[number] is :part {
    part = clearance.select(edit tx, [number])[0]
    if numbers.parent_of(part.number) == object and part.status != :disposed { return part.id }
  }

  fail error.conflict("belongs_with isn't a part that's still in this object", code: "other_object")
}

// Only the volunteer knows what a part belongs with, so this fails unless it makes no difference.
fn any_companion(edit tx: Tx, object: Number) -> Int {
  if numbers.parent_of(object) == numbers.mixed_sets {
    fail error.conflict(
      "this set was formed from several gifts, so give belongs_with, the part that this one goes with",
      code: "mixed_set",
    )
  }

  part_ids = clearance.select(edit tx, [object]).map(part => part.id)
  if conditions.differ_among(edit tx, part_ids) {
    fail error.conflict(
      "its parts have different conditions, so give belongs_with, the part that this one goes with",
      code: "unclear_conditions",
    )
  }

  part_ids[0]
}

// Returns the new parts' numbers. A new object's parts have no companion.
fn add_parts(
  volunteer: Volunteer,
  edit tx: Tx,
  gift: Number,
  object: Number,
  names: [Name],
  companion_id: Int? = none,
  follows_companion: Bool = false,
) -> List<Number> {
  inherited = conditions.inherited(edit tx, gift, companion_id)
  ids = tx.execute_all<Int>("""
    insert into {access.parts_to_record(volunteer)} (gift, name, companion_id, follows_companion)
    select {gift}, name, {companion_id}::bigint, {follows_companion}
    from unnest({names}::text[]) with ordinality as given (name, position)
    order by position returning id
    """)
  conditions.cover(volunteer, edit tx, gift, inherited, ids)
  labels.attach(edit tx, object, ids.sorted())
}
