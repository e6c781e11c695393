// Finds the parts that a request names, and asks the rules whether they may be acted on.
import error
import json { Json }
import sql { Row }
import time { Date }
import server/db { Tx }
import ./access
import ./bindings
import ./fields
import ./labels { Link }
import ./numbers { Number }
import ./replies
import ./rules { Action, Cleared, ClearedReturn, Part, Refusal, Restriction }
import ./statuses

// Returns the parts that these numbers name, once each and in order. A part's number names that
// part, even if it's a former one. A gift's or an object's names what's still in it.
pub fn select(edit tx: Tx, wanted: [Number]) -> List<Part> {
  (named, parts) = find_named(edit tx, wanted)
  Set.of(named.map(link => link.part_id)).map(id => copy parts[id])
}

// Returns those of a loan's parts that are still `out` and that these numbers name. Fails with 409
// if a number names none of them.
pub fn select_lent(edit tx: Tx, wanted: [Number], out: Set<Int>) -> Set<Int> {
  (named, _) = find_named(edit tx, wanted)
  lent = named.filter(link => out.has(link.part_id))
  strays = Set.of(wanted).difference(Set.of(lent.map(link => copy link.number)))
  if not strays.is_empty() {
    problem =
      error.conflict("some numbers name nothing that's out on this loan", code: "not_on_loan")
    fail replies.with_details(problem, strays.keys())
  }

  Set.of(lent.map(link => link.part_id))
}

// Returns a link from each number to each part that it names, and the parts by their ids.
fn find_named(edit tx: Tx, wanted: [Number]) -> (List<Link>, Map<Int, Part>) {
  levels = numbers.levels_of(edit tx, wanted)
  links = labels.links(edit tx, wanted, levels.values())
  parts = Map.of(load(edit tx, links.map(link => link.part_id)), part => (part.id, copy part))

  named = links.filter(link => {
    levels[link.number] is :part or (link.is_current and parts[link.part_id].status != :disposed)
  })

  empty = Set.of(wanted).difference(Set.of(named.map(link => copy link.number)))
  if not empty.is_empty() {
    problem = error.conflict("nothing is left under some of these numbers", code: "empty_number")
    fail replies.with_details(problem, empty.keys())
  }

  (named, parts)
}

pub fn load(edit tx: Tx, part_ids: [Int]) -> List<Part> {
  tx.all<Part>("""
    select label.part_id as id, label.number, {statuses.status} as status
    from {access.labels()} left join {statuses.active_holds()} held on held.part_id = label.part_id
    where label.part_id = any({part_ids}) and label.is_current order by label.id
    """)
}

// Fails with 409, and every reason, unless `action` may be done with all of `parts` today.
pub fn check_action(edit tx: Tx, action: Action, parts: [Part]) -> Cleared {
  restrictions = restrictions_on(edit tx, parts.map(part => part.id))
  rules.clear(action, parts, restrictions, fields.today()) catch refusal {
    fail blocked(edit tx, refusal, known: parts)
  }
}

// Fails with 409 if bringing `back` those parts today would leave a partner of theirs `out`.
pub fn check_return(edit tx: Tx, back: Set<Int>, out: Set<Int>) -> ClearedReturn {
  restrictions = restrictions_on(edit tx, back.keys())
  rules.clear_return(back, out, restrictions, fields.today()) catch refusal {
    fail blocked(edit tx, refusal, known: [])
  }
}

// Returns each unreleased condition that covers any of these parts, with all that it still binds.
fn restrictions_on(edit tx: Tx, part_ids: [Int]) -> List<Restriction> {
  bindings.by_condition(edit tx, part_ids, statuses.coverage_unless_disposed())
}

fn blocked(edit tx: Tx, refusal: Refusal, known: [Part]) -> error.Error {
  problem = error.conflict("a condition, loan, exhibit or disposal is in the way", code: "blocked")
  replies.with_details(problem, obstacles(edit tx, refusal, known))
}

// `reason` is a part's status or a condition's kind.
data Obstacle is Json { reason: Text, condition_id: Int? = none, parts: List<Number> }

// The numbers of the `known` parts aren't read again. A ban names no others.
fn obstacles(edit tx: Tx, refusal: Refusal, known: [Part]) -> List<Obstacle> {
  var found = List<Obstacle>()
  for status, parts in refusal.unavailable.group_by(part => part.status) {
    found.push(Obstacle { reason: status.name, parts: parts.map(part => copy part.number) })
  }

  var number_of = Map.of(known, part => (part.id, copy part.number))
  var others = Set<Int>()
  for breach in refusal.breaches {
    others.extend(breach.part_ids.filter(id => not number_of.has(id)))
  }

  if not others.is_empty() {
    for part in load(edit tx, others.keys()) { number_of[part.id] = part.number }
  }

  for breach in refusal.breaches {
    parts = breach.part_ids.map(id => copy number_of[id])
    found.push(Obstacle { reason: breach.kind.name, condition_id: breach.condition_id, parts })
  }

  found
}

// An `other` condition. Only a person can tell whether it has been kept.
pub data ToConfirm is Json, Row { id: Int, wording: Text }

// Returns those that are in force on `day` on any of a hold's parts that isn't free of them, in the
// order recorded.
pub fn find_to_confirm(edit tx: Tx, hold_id: Int, day: Date) -> List<ToConfirm> {
  tx.all<ToConfirm>("""
    select id, wording from {bindings.on_hold(hold_id)}
    where kind = 'other' and (until is null or until >= {day}) order by id
    """)
}

// Returns the ids that a disposal needs on `day`. Fails with 409 unless `confirmed` has them all.
pub fn check_confirmed(edit tx: Tx, hold_id: Int, day: Date, confirmed: [Int]) -> List<Int> {
  claim if succeeds {
    any find_to_confirm(_, id, on) returned listed {
      id == hold_id and on == day and result == listed.map(condition => condition.id)
    }
  }

  // It refuses exactly if one of those wasn't confirmed.
  claim every find_to_confirm(_, _, _) returned listed {
    succeeds == listed.all(condition => confirmed.has(condition.id))
  }

  needed = find_to_confirm(edit tx, hold_id, day).map(condition => condition.id)
  given = Set.of(confirmed)
  missing = needed.filter(id => not given.has(id))
  if not missing.is_empty() {
    problem = error.conflict("give confirmed, with each id in to_confirm", code: "unconfirmed")
    fail replies.with_details(problem, missing)
  }

  needed
}
