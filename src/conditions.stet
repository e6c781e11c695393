// Donors' conditions. They're tied to parts and not to numbers, so no regrouping touches them.
import error
import json { Json }
import sql { Row }
import time { Date }
import server/db { Tx }
import server/http { Created }
import server/row
import server/verbs { Verbs }
import ./access { Volunteer }
import ./bindings
import ./fields { Day, Wording }
import ./labels
import ./numbers { Number, NumberList }
import ./replies { Saved, saved }
import ./rules { Kind }

pub fn add_routes(edit router: http.Router<access.Token>) {
  router.change_then("POST /gifts/:gift/conditions", record_condition, new_condition)
}

// `until` is the condition's last day. Without one, it holds for good.
pub data Terms is Json { kind: Kind, wording: Wording, until: Day? = none }

pub data Condition is Json, Row {
  id: Int,
  gift: Number,
  kind: Kind,
  wording: Text,
  until: Date?,
  is_on_whole_gift: Bool,
  is_released: Bool,  // Wholly, and not only for some parts.
}

fn all_conditions() -> sql.Rows<Condition> {
  """
    select condition.*, exists (
      select 1 from {bindings.whole_releases()} where entry.condition_id = condition.id
    ) as is_released
    from {access.conditions()}
    """
}

pub fn find(edit tx: Tx, id: Int) -> Condition? { tx.find<Condition>(all_conditions(), id) }

data NewCondition is Json { kind: Kind, wording: Wording, until: Day? = none, covers: NumberList }

// A deed of gift describes things as they were given. So an object's number covers every part
// that has been in that object, even one that has been moved out since.
fn record_condition(
  volunteer: Volunteer,
  edit tx: Tx,
  gift: Number,
  new: NewCondition,
) -> Saved<Int> {
  received_on =
    error.found(tx.one<Date>("select received_on from {access.gifts()} where number = {gift}"))
  check_until(new.until, received_on)

  levels = numbers.levels_of(edit tx, new.covers)
  part_ids = Set.of(labels.links(edit tx, new.covers, levels.values()).map(link => link.part_id))
  stranger = tx.one<Int>(
    "select id from {access.parts()} where id = any({part_ids}) and gift <> {gift} limit 1"
  )

  if stranger is not none or levels.any((number, level) => level is :gift and number != gift) {
    fail error.conflict("a condition can only cover its own gift", code: "other_gift")
  }

  terms = Terms { kind: new.kind, wording: new.wording, until: new.until }
  id = insert(volunteer, edit tx, gift, terms, new.covers)
  cover(volunteer, edit tx, gift, [id], with_followers(edit tx, gift, part_ids).keys())
  saved(id)
}

data Follower is Row { id: Int, companion_id: Int }

// Adds each part whose `belongs_with` named one of these, and so on down the chain. A part comes
// after the one that it follows and has the same gift, so one pass over the gift finds them all.
fn with_followers(edit tx: Tx, gift: Number, take part_ids: Set<Int>) -> Set<Int> {
  followers = tx.all<Follower>("""
    select id, companion_id from {access.parts()}
    where gift = {gift} and follows_companion and companion_id is not null order by id
    """)

  for follower in followers {
    if part_ids.has(follower.companion_id) { part_ids.add(follower.id) }
  }

  part_ids
}

// A last day that has passed may be from an old deed. One from before the gift came is a slip.
pub fn check_until(until: Day?, received_on: Date) {
  if until is some(last_day) {
    error.check(last_day >= received_on, "until is before the gift was received", code: "past_date")
  }
}

// Returns the first of the last days of a gift's conditions, apart from those wholly released.
pub fn earliest_until(edit tx: Tx, gift: Number) -> Day? {
  tx.one<Day>("""
    select until from {bindings.unreleased()}
    where gift = {gift} and until is not null order by until limit 1
    """)
}

fn new_condition(_: Volunteer, edit tx: Tx, id: Int) -> Created<Condition>? {
  Created(try find(edit tx, id))
}

// For a gift that has no parts yet.
pub fn record_with_gift(volunteer: Volunteer, edit tx: Tx, gift: Number, all_terms: [Terms]) {
  for terms in all_terms { _ = insert(volunteer, edit tx, gift, terms, covers: [gift]) }
}

fn insert(volunteer: Volunteer, edit tx: Tx, gift: Number, terms: Terms, covers: [Number]) -> Int {
  row.required(tx.execute_one<Int>("""
    insert into {access.conditions_to_record(volunteer)}
      (gift, kind, wording, until, covers, is_on_whole_gift)
    values ({gift}, {terms.kind}, {terms.wording}, {terms.until}, {covers}::text[], {covers.has(gift)})
    returning id
    """))
}

// Returns the conditions that a new part takes on: those on its whole gift, and all of those on the
// part that it belongs with.
pub fn inherited(edit tx: Tx, gift: Number, companion_id: Int?) -> List<Int> {
  tx.all<Int>("""
    select id from {access.conditions()} where gift = {gift} and is_on_whole_gift
    union
    select condition_id from {access.coverage()} where part_id = {companion_id}
    """)
}

// Returns whether a condition, even one that has ended, is on some of these parts and not on all.
pub fn differ_among(edit tx: Tx, part_ids: [Int]) -> Bool {
  uneven = tx.one<Int>("""
    select condition_id from {access.coverage()} where part_id = any({part_ids})
    group by condition_id having count(*) < {part_ids.size} limit 1
    """)

  uneven is not none
}

// Puts each of these conditions on each of these parts.
pub fn cover(volunteer: Volunteer, edit tx: Tx, gift: Number, ids: [Int], part_ids: [Int]) {
  tx.execute("""
    insert into {access.coverage_to_record(volunteer)} (gift, condition_id, part_id)
    select {gift}, condition_id, part_id
    from unnest({ids}::bigint[]) as condition_id, unnest({part_ids}::bigint[]) as part_id
    """)
}

// Returns the conditions with these ids, and those that are on the whole of one of these gifts.
pub fn find_all(edit tx: Tx, ids: Set<Int>, gifts: Set<Number>) -> List<Condition> {
  tx.all<Condition>("""
    select * from {all_conditions()} condition
    where id = any({ids}) or (gift = any({gifts}) and is_on_whole_gift) order by id
    """)
}
