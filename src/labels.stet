// A part is the thing on the shelf, and it has one row for life. A label gives it a number within
// an object. It has one current label, and keeps every label that it had before.
import sql { Row }
import server/db { Tx }
import ./access { Curator }
import ./numbers { Level, Number }
import ./rules { Cleared }

data NewLabel is Row { number: Number, object: Number, part_id: Int }

// Gives these parts new numbers under `object`, in order, and returns those. The database refuses
// that for a part that has a current number, so only `move` regroups.
pub fn attach(edit tx: Tx, object: Number, part_ids: [Int]) -> List<Number> {
  issued = numbers.issue(edit tx, :part, object, part_ids.size)
  _ = tx.insert_all(
    access.labels_to_attach(),
    List.filled_by(part_ids.size, index => {
      NewLabel { number: issued[index], object, part_id: part_ids[index] }
    }),
  )

  issued
}

// Moves the cleared parts into `object`. The numbers that they had become former ones.
pub fn move(curator: Curator, edit tx: Tx, cleared: Cleared, object: Number) {
  proved require cleared.action is :regroup

  part_ids = cleared.parts.map(part => part.id)
  tx.execute("""
    update {access.labels_to_retire(curator)} set is_current = false, retired_on = {cleared.day}
    where part_id = any({part_ids}) and is_current
    """)
  _ = attach(edit tx, object, part_ids)
}

// One part that `number` leads to. It isn't current if the part has been renumbered out of it.
pub data Link is Row { number: Number, part_id: Int, is_current: Bool }

// Returns the parts that came with each gift, were ever in each object, or bore each part number.
// They're in the order of `wanted`, and then in the order that they were put there.
//
// `levels` has the level of each number. They're nearly always the same, and Postgres plans one
// branch of the union in far less time than all three. So each is also written out by itself.
pub fn links(edit tx: Tx, wanted: [Number], levels: [Level]) -> List<Link> {
  tx.all<Link>(match Set.of(levels).keys() {
    [:gift] => """
      select gift as number, id as part_id, true as is_current from {access.parts()}
      where gift = any({wanted}) order by array_position({wanted}::text[], gift), id
      """
    [:object] => """
      select object as number, part_id, is_current from {access.labels()}
      where object = any({wanted}) order by array_position({wanted}::text[], object), id
      """
    [:part] => """
      select number, part_id, is_current from {access.labels()}
      where number = any({wanted}) order by array_position({wanted}::text[], number)
      """
    else => """
      select number, part_id, is_current from (
        select gift as number, id as part_id, true as is_current, id from {access.parts()}
          where gift = any({wanted})
        union all
        select object, part_id, is_current, id from {access.labels()} where object = any({wanted})
        union all
        select number, part_id, is_current, id from {access.labels()} where number = any({wanted})
      ) link
      order by array_position({wanted}::text[], number), id
      """
  })
}
