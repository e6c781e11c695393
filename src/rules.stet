// What may be done with a part. Nothing here reads the database or the clock.
import json { Json }
import sql { Row }
import time { Date }
import ./numbers { Number }

// What a donor asks for. An `other` condition is for people to keep, so it bans nothing here.
// The parts that a `keep_together` binds are one another's partners.
pub type Kind = keep_together | no_loan | no_exhibit | no_regrouping | no_disposal | other
pub Kind is Json
pub Kind is Row

pub type Status = in_store | on_loan | on_exhibit | proposed_for_disposal | disposed
pub Status is Json
pub Status is Row

pub table Action    | needs: Status          | banned_by: Kind | takes_parts_away: Bool {
  regroup           | :in_store              | :no_regrouping  | false
  exhibit           | :in_store              | :no_exhibit     | false
  lend              | :in_store              | :no_loan        | true
  propose_disposal  | :in_store              | :no_disposal    | true
  complete_disposal | :proposed_for_disposal | :no_disposal    | true
}

pub data Part is Row { id: Int, number: Number, status: Status }

// A donor's condition. `part_ids` has all that it covers, apart from what has been disposed of or
// freed of it.
pub data Restriction is Row { id: Int, kind: Kind, until: Date?, part_ids: List<Int> }

// The parts that a condition bans the action for, or that would be left behind.
pub data Breach { condition_id: Int, kind: Kind, part_ids: List<Int> }

// Everything that stands in an action's way.
pub data Refusal { unavailable: List<Part>, breaches: List<Breach> }

// Only `clear` makes one, and the code that acts on parts takes them from here.
pub check Cleared { pub action: Action, pub parts: List<Part>, pub day: Date }

// Decides whether `action` may be done with all of `parts`. `restrictions` has to have every
// condition that's on any of them.
pub fn clear(action: Action, parts: [Part], restrictions: [Restriction], today: Date) -> Cleared {
  claim succeeds == is_allowed(action, parts, restrictions, today)
  claim if succeeds {
    result.action == action and result.parts == parts and result.day == today
  }

  // Nothing that's away, on show or gone is used again.
  claim if succeeds {
    every part in result.parts { part.status is not (:on_loan | :on_exhibit | :disposed) }
  }

  // No two things that have to stay together for good end up with one gone and the other left.
  claim if succeeds and action is :lend | :propose_disposal | :complete_disposal {
    every rule in restrictions {
      if rule.kind is :keep_together and rule.until is none {
        every one in rule.part_ids {
          every other in rule.part_ids { is_among(one, parts) == is_among(other, parts) }
        }
      }
    }
  }

  // A refusal gives every reason, and only true ones.
  claim if fails Refusal { unavailable: listed, .. } {
    (every part in parts { listed.has(part) or is_free(part, action) })
      and every part in listed { parts.has(part) and not is_free(part, action) }
  }

  claim if fails Refusal { breaches: listed, .. } {
    are_exact(listed, action, parts, restrictions, today)
  }

  unavailable = parts.filter(part => part.status != action.needs)
  breaches = find_breaches(action, parts, restrictions, today)
  if not unavailable.is_empty() or not breaches.is_empty() {
    fail Refusal { unavailable, breaches }
  }

  Cleared { action, parts: copy parts, day: today }
}

fn find_breaches(
  action: Action,
  parts: [Part],
  restrictions: [Restriction],
  today: Date,
) -> List<Breach> {
  claim are_exact(result, action, parts, restrictions, today)

  chosen = Set.of(parts.map(part => part.id))
  var found = List<Breach>()
  for at, rule in restrictions {
    invariant are_exact(found, action, parts, restrictions[..at], today)

    outcome = rule.breach(action, chosen, today)
    prove (outcome is none) == is_kept(rule, action, parts, today)
    if outcome is some(breach) {
      prove reports(breach, rule, parts)
      found.push(breach)
    }
  }

  found
}

fn Restriction.breach(self, action: Action, chosen: Set<Int>, today: Date) -> Breach? {
  if @until is some(last_day) and last_day < today { return none }
  taken = @part_ids.filter(id => chosen.has(id))
  if taken.is_empty() { return none }
  if @kind == action.banned_by {
    return Breach { condition_id: @id, kind: @kind, part_ids: taken }
  }

  if @kind is not :keep_together or not action.takes_parts_away { return none }

  left = @part_ids.filter(id => not chosen.has(id))
  if left.is_empty() { none } else { Breach { condition_id: @id, kind: @kind, part_ids: left } }
}

// Only `clear_return` makes one.
pub check ClearedReturn { pub part_ids: Set<Int>, pub day: Date }

// Decides whether the parts in `back` may come back from a loan that has `out`. Whatever is
// elsewhere doesn't count, or a condition that was recorded later could keep a loan from ending.
pub fn clear_return(
  back: Set<Int>,
  out: Set<Int>,
  restrictions: [Restriction],
  today: Date,
) -> ClearedReturn {
  claim succeeds == every rule in restrictions { not is_parted_by_return(rule, back, out, today) }
  claim if succeeds { result.part_ids == back and result.day == today }

  // No condition keeps anything at a borrower's. All that's out can always come back.
  claim if back.has_all(out) { succeeds }

  breaches = restrictions.filter_map(rule => rule.breach_by_return(back, out, today))
  if not breaches.is_empty() { fail Refusal { unavailable: [], breaches } }
  ClearedReturn { part_ids: copy back, day: today }
}

// What stays out is in effect a smaller loan, so it has to have all or none of the lent partners.
fn Restriction.breach_by_return(self, back: Set<Int>, out: Set<Int>, today: Date) -> Breach? {
  if @kind is not :keep_together { return none }
  lent = Restriction { ..self, part_ids: @part_ids.filter(id => out.has(id)) }
  lent.breach(:lend, back, today)
}

// ## The rules in the museum's words
// These don't use Action's table, so that a slip in that can't change them too.

spec fn is_allowed(
  action: Action,
  parts: [Part],
  restrictions: [Restriction],
  today: Date,
) -> Bool {
  are_free = every part in parts { is_free(part, action) }
  are_free and every rule in restrictions { is_kept(rule, action, parts, today) }
}

spec fn is_free(part: Part, action: Action) -> Bool {
  if action is :complete_disposal {
    part.status is :proposed_for_disposal
  } else {
    part.status is :in_store
  }
}

spec fn is_kept(rule: Restriction, action: Action, parts: [Part], today: Date) -> Bool {
  (rule.until is some(last_day) and today > last_day) or is_honored(rule, action, parts)
}

spec fn is_honored(rule: Restriction, action: Action, parts: [Part]) -> Bool {
  takes_none = every id in rule.part_ids { not is_among(id, parts) }
  takes_all = every id in rule.part_ids { is_among(id, parts) }
  disposes = action is :propose_disposal | :complete_disposal
  match rule.kind {
    :keep_together => takes_none or takes_all or not (action is :lend or disposes)
    :no_loan => takes_none or action is not :lend
    :no_exhibit => takes_none or action is not :exhibit
    :no_regrouping => takes_none or action is not :regroup
    :no_disposal => takes_none or not disposes
    :other => true
  }
}

// There's one breach for each condition that the action would break, in order, and no other.
spec fn are_exact(
  breaches: [Breach],
  action: Action,
  parts: [Part],
  restrictions: [Restriction],
  today: Date,
) -> Bool {
  broken = restrictions.filter(rule => not is_kept(rule, action, parts, today))
  breaches.size == broken.size
    and every i in 0..broken.size { reports(breaches[i], broken[i], parts) }
}

// `breach` names this condition, and just the parts that it bans or that would be left behind.
spec fn reports(breach: Breach, rule: Restriction, parts: [Part]) -> Bool {
  names_taken = rule.kind is not :keep_together
  breach.condition_id == rule.id and breach.kind == rule.kind and every id: Int {
    breach.part_ids.has(id) == (rule.part_ids.has(id) and is_among(id, parts) == names_taken)
  }
}

// Two things that have to stay together are both out, and just one of them would come back.
spec fn is_parted_by_return(rule: Restriction, back: Set<Int>, out: Set<Int>, today: Date) -> Bool {
  has_ended = rule.until is some(last_day) and today > last_day
  one_returns = any id in rule.part_ids { out.has(id) and back.has(id) }
  one_stays = any id in rule.part_ids { out.has(id) and not back.has(id) }
  rule.kind is :keep_together and not has_ended and one_returns and one_stays
}

spec fn is_among(id: Int, parts: [Part]) -> Bool {
  any part in parts { part.id == id }
}
