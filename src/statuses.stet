// A part's status is the state of its active hold, or `in_store` if it has none.
import sql { Row, Sql }
import ./access
import ./rules { Status }

pub data ActiveHold is Row { part_id: Int, hold_id: Int?, state: Status? }

// Left join these to some parts as `held`, and select `status`. The caller makes that join for
// speed. If it has `part` it should join on `part.id`, since by `label.part_id` Postgres may read
// all that's held in the register to show one small gift.
pub fn active_holds() -> sql.Rows<ActiveHold> {
  """
    select part_id, hold.id as hold_id, state
    from {access.held_parts()} left join {access.holds()} on hold.id = held_part.hold_id
    where is_active
    """
}

pub const status: Sql = "coalesce(held.state, 'in_store')"

// The coverage of the parts that aren't `disposed`. A completed disposal's hold stays active, so
// this needn't ask whether it is.
pub fn coverage_unless_disposed() -> sql.Rows<access.Coverage> {
  access.coverage().where("""
    not exists (
      select 1 from {access.held_parts()} join {access.holds()} on hold.id = held_part.hold_id
      where held_part.part_id = coverage.part_id and hold.state = 'disposed')
    """)
}
