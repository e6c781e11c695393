// Catalog numbers. Each is the number that it's under, a dot, and a position that counts from 1.
// So 2027.4 is the fourth gift of 2027, 2027.4.2 is one of its objects, and 2027.4.2.1 is a part.
import error
import json { Json }
import sql { Row }
import server/db { Tx }
import server/row
import ./access
import ./replies

// No number that's issued comes near this size.
pub type Number = Text where 1 <= it.size <= 100

pub type NumberList = List<Number> where 1 <= it.size <= 1000, "needs 1 to 1000 numbers"

// An object whose parts come from several gifts is numbered under this, as SET.3.
pub const mixed_sets: Str = "SET"

// What a number was issued for.
pub type Level = gift | object | part
pub Level is Json
pub Level is Row

data Issued is Row { number: Number, parent: Text, position: Int, level: Level }

// Takes the next `count` numbers under `parent`. Every number comes from here, and its row is never
// deleted, so the highest position only grows.
pub fn issue(edit tx: Tx, level: Level, parent: Str, count: Size) -> List<Number> {
  last = row.required(
    tx.one<Int>("select coalesce(max(position), 0) from {access.numbers()} where parent = {parent}")
  )

  issued = List.filled_by(count, index => {
    position = last + 1 + index
    Issued { number: "{parent}.{position}", parent, position, level }
  })

  _ = tx.insert_all(access.numbers_to_issue(), issued)
  issued.map(each => copy each.number)
}

pub fn issue_one(edit tx: Tx, level: Level, parent: Str) -> Number {
  issue(edit tx, level, parent, 1)[0]
}

// Returns none if the number has never been issued.
pub fn level_of(edit tx: Tx, number: Number) -> Level? {
  tx.one<Level>("select level from {access.numbers()} where number = {number}")
}

// Fails with 404 unless `number` was issued at this level.
pub fn must_exist(edit tx: Tx, number: Number, level: Level) {
  if level_of(edit tx, number) != some(level) { fail error.not_found() }
}

// Returns the level of each number in a request's body. Fails with 400 if one was never issued.
pub fn levels_of(edit tx: Tx, wanted: [Number]) -> Map<Number, Level> {
  found = tx.all<Issued>("select * from {access.numbers()} where number = any({wanted})")
  levels = Map.of(found, each => (copy each.number, each.level))
  unknown = wanted.filter(number => not levels.has(number))
  if not unknown.is_empty() {
    problem = error.bad_request("some of these numbers were never issued", code: "unknown_number")
    fail replies.with_details(problem, unknown)
  }

  levels
}

pub fn parent_of(number: Number) -> Number { number.cut_last('.').0 }

expect parent_of("2027.4.12") == "2027.4"
