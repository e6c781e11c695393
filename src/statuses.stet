// A part's status is the state of its active hold, or `in_store` if it has none.
import sql { Row }
import ./access
import ./numbers { Number }
import ./rules { Status }

// A part's current label, and its status.
pub data PartStatus is Row {
  label_id: Int,  // In the order that the numbers were issued.
  part_id: Int,
  number: Number,
  object: Number,
  status: Status,
  hold_id: Int?,
}

pub fn of_parts() -> sql.Rows<PartStatus> {
  """
    select label.id as label_id, label.part_id, label.number, label.object,
      coalesce(hold.state, 'in_store') as status, hold.id as hold_id
    from {access.labels()}
    left join {access.held_parts()} on held_part.part_id = label.part_id and held_part.is_active
    left join {access.holds()} on hold.id = held_part.hold_id
    where label.is_current
    """
}

// The coverage of the parts that aren't `disposed`. This is asked of every part of a condition, so
// it doesn't join their labels as `of_parts` would. A completed disposal's hold stays active.
pub fn coverage_unless_disposed() -> sql.Rows<access.Coverage> {
  access.coverage().where("""
    not exists (
      select 1 from {access.held_parts()} join {access.holds()} on hold.id = held_part.hold_id
      where held_part.part_id = coverage.part_id and hold.state = 'disposed')
    """)
}
