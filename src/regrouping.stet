// The curator splits objects and forms sets. Both move parts into a new object by giving them new
// labels. package.stet keeps this module from writing parts or conditions, so those stay as given.
import error
import json { Json }
import server/db { Tx }
import server/http
import server/verbs { Verbs }
import ./access { Curator }
import ./catalog
import ./clearance
import ./fields { Description, Name }
import ./labels
import ./numbers { Number, NumberList }
import ./replies { Saved, saved }
import ./rules { Cleared }

pub fn add_routes(edit router: http.Router<access.Token>) {
  router.change_then("POST /objects/:object/split", split, catalog.look_up_issued<Curator>)
  router.change_then("POST /sets", form_set, catalog.look_up_issued<Curator>)
}

data NewObject is Json { title: Name, description: Description = "", numbers: NumberList }

// The parts that aren't named stay where they are, and keep their numbers.
fn split(curator: Curator, edit tx: Tx, object: Number, new: NewObject) -> Saved<Number> {
  numbers.must_exist(edit tx, object, :object)
  parts = clearance.select(edit tx, new.numbers)
  if parts.any(part => numbers.parent_of(part.number) != object) {
    fail error.conflict("some of these parts aren't in that object", code: "other_object")
  }

  cleared = clearance.check_action(edit tx, :regroup, parts)
  if parts.size == clearance.select(edit tx, [object]).size {
    fail error.conflict("a split has to leave the object a part", code: "whole_object")
  }

  saved(regroup(curator, edit tx, cleared, new))
}

fn form_set(curator: Curator, edit tx: Tx, new: NewObject) -> Saved<Number> {
  parts = clearance.select(edit tx, new.numbers)
  if Set.of(parts.map(part => numbers.parent_of(part.number))).size < 2 {
    fail error.conflict("a set needs parts of two or more objects", code: "one_object")
  }

  saved(regroup(curator, edit tx, clearance.check_action(edit tx, :regroup, parts), new))
}

// A number under a gift always stands for that donor's things. So a mix is numbered apart.
fn regroup(curator: Curator, edit tx: Tx, cleared: Cleared, new: NewObject) -> Number {
  proved require cleared.action is :regroup

  part_ids = cleared.parts.map(part => part.id)
  gifts = tx.all<Number>("select distinct gift from {access.parts()} where id = any({part_ids})")
  parent: Str = if gifts is [only] { only } else { numbers.mixed_sets }
  object = numbers.issue_one(edit tx, :object, parent)
  tx.execute("""
    insert into {access.objects_to_form(curator)} (number, title, description)
    values ({object}, {new.title}, {new.description})
    """)

  labels.move(curator, edit tx, cleared, object)
  object
}
