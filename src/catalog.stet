// Reading the register.
import error
import json { Json }
import sql { Row }
import time { Date }
import server/db { Page, Tx }
import server/http { Created }
import server/verbs { Verbs }
import ./access { Volunteer }
import ./bindings
import ./conditions { Condition }
import ./fields { Name, Paging }
import ./labels
import ./numbers { Level, Number }
import ./patterns
import ./rules { Status }
import ./statuses

pub fn add_routes(edit router: http.Router<access.Token>) {
  router.query("GET /numbers/:number", look_up)
  router.query("GET /gifts", list_gifts)
  router.query("GET /objects", list_objects)
}

data Gift is Row {
  id: Int = 0,  // Only for paging, in the order that gifts were recorded.
  number: Number,
  donor: Text,
  credit_line: Text,
  received_on: Date,
  description: Text,
}

Gift is Json { skip id }

data Part is Json, Row {
  number: Number,
  name: Text,
  gift: Number,
  donor: Text,
  credit_line: Text,
  former_numbers: List<Number>,
  condition_ids: List<Int>,
  released_ids: List<Int>,  // Those of its conditions that it has been freed of.
  status: Status,
  hold_id: Int?,  // The loan, exhibit or disposal that gives it that status.
}

// An object without its parts.
data Heading is Row { id: Int = 0, number: Number, title: Text, description: Text }
Heading is Json { skip id }

data Object is Json { number: Number, title: Text, description: Text, parts: List<Part> }

// All that a number leads to.
pub data Lookup is Json {
  number: Number,
  level: Level,
  is_current: Bool,
  former_object: Heading?,      // What an object was, if regrouping has emptied it.
  leads_to: List<Number>,       // The numbers that its parts have now.
  gifts: List<Gift>,            // The gifts that those parts came with.
  objects: List<Object>,        // The objects that they're in now, with any other parts of those.
  conditions: List<Condition>,  // Those that are on any of the above.
}

data Whereabouts is Row { number: Number, object: Number, gift: Number }

fn find_lookup(edit tx: Tx, number: Number) -> Lookup? {
  level = try numbers.level_of(edit tx, number)
  links = labels.links(edit tx, [number], [level])
  found = tx.all<Whereabouts>("""
    select label.number, label.object, part.gift
    from {access.parts()} join {access.labels()} on label.part_id = part.id and label.is_current
    where part.id = any({links.map(link => link.part_id)}) order by label.id
    """)

  // A gift that has no objects yet still leads to its donor.
  gifts = if level is :gift { Set.of([number]) } else { Set.of(found.map(part => copy part.gift)) }
  var objects = read_objects(edit tx, Set.of(found.map(part => copy part.object)))
  var condition_ids = Set<Int>()
  for object in objects {
    for part in object.parts { condition_ids.extend(part.condition_ids) }
  }

  shown = conditions.find_all(edit tx, condition_ids, gifts)
  add_whole_releases(edit objects, shown)

  is_current = level is :gift or links.any(link => link.is_current)
  former_object = if is_current {
    none
  } else {
    tx.one<Heading>("select * from {access.objects()} where number = {number}")
  }

  Lookup {
    number,
    level,
    is_current,
    former_object,
    leads_to: found.map(part => copy part.number),
    gifts: tx.all<Gift>("select * from {access.gifts()} where number = any({gifts}) order by id"),
    objects,
    conditions: shown,
  }
}

data PartInObject is Row { object: Number, part: Part }

// Each part's `released_ids` still lacks what `add_whole_releases` adds.
fn read_objects(edit tx: Tx, wanted: Set<Number>) -> List<Object> {
  var objects = Map<Number, Object>()
  headings =
    tx.all<Heading>("select * from {access.objects()} where number = any({wanted}) order by id")

  for Heading { number, title, description, .. } in headings {
    objects[number] = Object { number, title, description, parts: [] }
  }

  parts = tx.all<PartInObject>("""
    select label.object, label.number, {statuses.status} as status, held.hold_id,
      part.name, part.gift, gift.donor, gift.credit_line,
      part.condition_ids, part.freed_ids as released_ids,
      array(
        select former.number from {access.labels()} former
        where former.part_id = part.id and not former.is_current order by former.id
      ) as former_numbers
    from {access.labels()}
    join {bindings.by_part()} part on part.id = label.part_id
    join {access.gifts()} on gift.number = part.gift
    left join {statuses.active_holds()} held on held.part_id = part.id
    where label.object = any({wanted}) and label.is_current order by label.id
    """)

  for each in take parts {
    edit object = objects.get(each.object) else panic("a label's object is a foreign key")
    object.parts.push(each.part)
  }

  objects.values()
}

// `shown` has to have every condition that's on any of their parts.
fn add_whole_releases(edit objects: List<Object>, shown: [Condition]) {
  wholly = Set.of(shown.filter(each => each.is_released).map(each => each.id))
  for edit object in objects {
    for edit part in object.parts {
      part.released_ids = bindings.released_ids(part.condition_ids, part.released_ids, wholly)
    }
  }
}

fn look_up(_: Volunteer, edit tx: Tx, number: Number) -> Lookup {
  error.found(find_lookup(edit tx, number))
}

// The reply to a change that has issued `number`.
pub fn look_up_issued<Caller>(_: Caller, edit tx: Tx, number: Number) -> Created<Lookup>? {
  Created(try find_lookup(edit tx, number))
}

data GiftSearch is http.Query { donor: Name? = none }

fn list_gifts(_: Volunteer, edit tx: Tx, search: GiftSearch, paging: Paging) -> Page<Gift> {
  var rows = access.gifts()
  if search.donor is some(word) { rows = rows.where("donor ~ {patterns.for_search(word)}") }

  tx.page<Gift>(rows, "id", paging.page())
}

data ObjectSearch is http.Query { word: Name? = none }

// Lists the objects that still have parts. `word` is looked for in their titles and parts' names.
fn list_objects(_: Volunteer, edit tx: Tx, search: ObjectSearch, paging: Paging) -> Page<Heading> {
  pattern = patterns.for_search(search.word else "")
  rows = access.objects().where("""
    exists (
      select 1 from {access.labels()} join {access.parts()} on part.id = label.part_id
      where label.object = object.number and label.is_current
        and (object.title ~ {pattern} or part.name ~ {pattern}))
    """)

  tx.page<Heading>(rows, "id", paging.page())
}
