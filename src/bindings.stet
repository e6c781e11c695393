// Whether a condition still binds a part. It does if all three of these hold:
// 1. It covers the part, by a row of `coverage`.
// 2. No release has named that part, by a row of `released_part`.
// 3. It hasn't been released wholly, by an entry that `is_whole`.
// Whether its `until` has passed is a separate question, which depends on the day.
//
// Postgres can't push a filter down through an `except`, so one query of all the bound pairs would
// read the whole register. The rule is therefore written for each way that it's asked: by
// condition, by a group of parts and by part. They have to agree, so change them together.
// database.stet works it out again, as a second opinion.
//
// Postgres plans most of these at every call, and a query takes longer to plan once it's nested as
// `sql.Rows`. So one that needs nothing around it is sent from here (see test/planning.py).
import sql { Row }
import server/db { Tx }
import ./access
import ./numbers { Number }
import ./rules { Restriction }

// ## Whole releases

pub fn whole_releases() -> sql.Rows<access.Entries> { access.entries().where("is_whole") }

// The conditions that meet the third test.
pub fn unreleased() -> sql.Rows<access.Conditions> {
  access.conditions().where("""
    not exists (
      select 1 from {access.entries()} where entry.condition_id = condition.id and entry.is_whole)
    """)
}

// ## By condition

// Returns each unreleased condition that covers any of these parts, with all the parts that it
// binds. Both are in order of id. A caller that only cares about some parts narrows `covered`.
pub fn by_condition(
  edit tx: Tx,
  part_ids: [Int],
  covered: sql.Rows<access.Coverage>,
) -> List<Restriction> {
  tx.all<Restriction>("""
    select id, kind, until, array(
      select part_id from {covered} where coverage.condition_id = condition.id
      except
      select part_id from {access.released_parts()} where released_part.condition_id = condition.id
      order by part_id
    ) as part_ids
    from {unreleased()}
    where id in (select condition_id from {access.coverage()} where part_id = any({part_ids}))
    order by id
    """)
}

// Returns the ids of all the parts that a condition binds, even those that are disposed of. This
// doesn't share the query above, whose sorted list would slow each release of a large gift.
pub fn parts_bound_by(edit tx: Tx, condition_id: Int) -> Set<Int> {
  Set.of(tx.all<Int>("""
    select part_id from {access.coverage()} where condition_id = {condition_id}
      and not exists (select 1 from {whole_releases()} where entry.condition_id = {condition_id})
    except
    select part_id from {access.released_parts()} where condition_id = {condition_id}
    """))
}

// ## By a group of parts
// A freed part matches one row of coverage, so `except all` leaves a condition once for each part
// that meets the first two tests. A plain `except` would drop it as soon as one part was freed.
// With `not exists`, Postgres may compare every pair of parts after a large release.

// The conditions that bind any of a hold's parts. This joins them and doesn't take their ids, as
// `releases_of` does, since that can take twice as long for a large hold.
pub fn on_hold(hold_id: Int) -> sql.Rows<access.Conditions> {
  unreleased().where("""
    id in (
      select condition_id from {access.coverage()} join {access.held_parts()} using (part_id)
      where hold_id = {hold_id}
      except all
      select condition_id from {access.released_parts()} join {access.held_parts()} using (part_id)
      where hold_id = {hold_id})
    """)
}

pub data EntryId is Row { entry_id: Int }

// The releases that freed any of these parts. A whole one didn't free a part that was already free.
pub fn releases_of(part_ids: [Int]) -> sql.Rows<EntryId> {
  """
    select entry_id from {access.released_parts()} where part_id = any({part_ids})
    union
    select id from {access.entries()} where is_whole and condition_id in (
      select condition_id from {access.coverage()} where part_id = any({part_ids})
      except all
      select condition_id from {access.released_parts()} where part_id = any({part_ids}))
    """
}

// ## By part

pub data PartConditions is Row {
  id: Int,
  gift: Number,
  name: Text,
  condition_ids: List<Int>,  // All that cover it.
  freed_ids: List<Int>,      // Those that fail the second test.
}

// Each part's row, with its conditions in order of id. The third test is the same for every part,
// and joining it here slows each lookup. So that's left to `released_ids`.
pub fn by_part() -> sql.Rows<PartConditions> {
  """
    select id, gift, name,
      array(
        select condition_id from {access.coverage()}
        where coverage.part_id = part.id order by condition_id
      ) as condition_ids,
      array(
        select condition_id from {access.released_parts()}
        where released_part.part_id = part.id order by condition_id
      ) as freed_ids
    from {access.parts()}
    """
}

// Returns those of a part's conditions that fail the second test or the third. The rest bind it.
pub fn released_ids(
  condition_ids: [Int],
  freed_ids: [Int],
  wholly_released: Set<Int>,
) -> List<Int> {
  freed = Set.of(freed_ids)
  condition_ids.filter(id => freed.has(id) or wholly_released.has(id))
}
