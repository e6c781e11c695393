// None of these rules is in force. A later migration in database.stet drops each one, but a new
// database still runs them in their turn, so don't edit them.
import server/db_rules

// Since a gift can be corrected, `gift_keeps_its_number` and `gift_is_corrected_on_the_record` have
// taken its place.
pub const gift_never_changes = db_rules.on_update("gift_never_changes", "gift", "false")

// Since a part can come back early, `part_is_freed_by_return_or_closing` has taken its place.
pub const part_is_freed_with_its_hold = db_rules.on_update(
  "part_is_freed_with_its_hold",
  "held_part",
  """
    not new.is_active and new.hold_id = old.hold_id and new.part_id = old.part_id
      and exists (
        select 1 from hold
        where hold.id = new.hold_id and hold.state in ('returned', 'closed', 'withdrawn'))
    """,
)

// ## Rules from before a condition could be released

const keeps_conditions: Literal = """
  not exists (
    select 1 from condition
    where condition.id in (
        select coverage.condition_id
        from held_part join coverage on coverage.part_id = held_part.part_id
        where held_part.hold_id = new.id)
      and (condition.until is null or condition.until >= coalesce(new.closed_on, new.opened_on))
      and case condition.kind
        when 'no_loan' then new.state = 'on_loan'
        when 'no_exhibit' then new.state = 'on_exhibit'
        when 'no_disposal' then new.state in ('proposed_for_disposal', 'disposed')
        when 'keep_together' then new.state in ('on_loan', 'proposed_for_disposal', 'disposed')
          and exists (
            select 1 from coverage
            where coverage.condition_id = condition.id and not exists (
              select 1 from held_part join hold on hold.id = held_part.hold_id
              where held_part.part_id = coverage.part_id
                and (hold.id = new.id or hold.state = 'disposed')))
        else false
      end)
  """

// Now `new_hold_keeps_unreleased`.
pub const new_hold_keeps_conditions =
  db_rules.on_insert("new_hold_keeps_conditions", "hold", keeps_conditions)

// Now `changed_hold_keeps_unreleased`.
pub const changed_hold_keeps_conditions =
  db_rules.on_update("changed_hold_keeps_conditions", "hold", keeps_conditions)

// Now `regrouping_keeps_unreleased`.
pub const regrouping_keeps_conditions = db_rules.on_update(
  "regrouping_keeps_conditions",
  "label",
  """
    not exists (
      select 1 from coverage join condition on condition.id = coverage.condition_id
      where coverage.part_id = new.part_id and condition.kind = 'no_regrouping'
        and (condition.until is null
          or condition.until >= coalesce(new.retired_on, (now() at time zone 'UTC')::date)))
    """,
)

// Now `disposal_confirms_unreleased`.
pub const completed_disposal_is_confirmed = db_rules.on_update(
  "completed_disposal_is_confirmed",
  "hold",
  """
    new.state <> 'disposed' or not exists (
      select 1 from condition
      where condition.id in (
          select coverage.condition_id
          from held_part join coverage on coverage.part_id = held_part.part_id
          where held_part.hold_id = new.id)
        and (condition.until is null or condition.until >= coalesce(new.closed_on, new.opened_on))
        and condition.kind = 'other' and not coalesce(condition.id = any(new.confirmed), false))
    """,
)
