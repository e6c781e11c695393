// Runs generated steps on the server and on a plain model, which is written from SPEC.md and
// NOTES.md and calls none of the program's code.
import json { Json }
import keys
import time { Date }
import server/scenarios { Reply, move_clock }
import ./scene { ShownReturn, add_gift, curator, issued, look_up, part_at, with_server }

with scenarios, Keys, keys.KeyChecks = scene.fake_keys()

// A Pick chooses among the numbers, the things or the holds so far.
type Pick = Int where 0 <= it < 40
data Picks { first: Pick, second: Pick? }
type Wish = keep_together | no_loan | no_exhibit | no_regrouping | no_disposal | other

// When a condition's last day is. These are close, so that it often ends during a run.
type Term = for_good | yesterday | today | tomorrow

// Each takes the clock to 00:05 or 23:55 UTC, where a day that's off by an hour would show.
type Later = tonight | early_tomorrow

// What a volunteer says that a found part belongs with.
type Hint = unsaid | picked_thing | any_number(Pick)

// What a curator confirms, of all the conditions that have been recorded.
type Confirms = nothing | everything | all_but(Pick)

// What a return's numbers are picked from. Few of all the numbers are on any one loan.
type Among = its_parts | all_numbers

// What a corrected value becomes. These are the titles and names that things start with.
table Word  | text: Str {
  pair      | "Pair"
  left      | "left"
  regrouped | "Regrouped"
}

type Step =
  | record_object(Bool)
  | record_part(Pick, Hint)
  | condition(Wish, Picks, Term)
  | lend(Picks)
  | exhibit(Picks)
  | propose(Picks)
  | end_hold(Pick)
  | take_back(Pick, Picks, Among)
  | complete(Pick, Confirms)
  | split(Picks)
  | form_set(Picks)
  | wait_until(Later)
  | correct(Pick, Word)
  | release(Pick, Picks?)

// Every run is long, since the hard cases take several steps to set up.
type Steps = [Step; 52]

// `numbers` has the current one last. `hold` is the id of its loan, exhibit or disposal, if it has
// one.
data Thing {
  gift: Text,
  name: Text,
  numbers: List<Text>,
  conditions: List<Int>,
  status: Text,
  hold: Int? = none,
  belongs_with: Text? = none,
  freed_by: Map<Int, Int> = Map(),  // The entry that freed it of a condition, by that one's id.
}

data Promise {
  id: Int,
  gift: Text,
  wish: Wish,
  whole_gift: Text?,
  last_day: Int?,
  released_by: Int? = none,
}

// An entry in the record. `about` is what it corrected, or the gift of the condition it released.
data Noted { id: Int, is_release: Bool, about: Text, body: Text }

data Hold {
  id: Int,
  path: Text,
  ends_by: Text,
  took: Map<Int, Text>,  // Each thing's number at the time, by its index.
  returns: List<ShownReturn> = [],
  confirmed: List<Int> = [],
}

data Model {
  issued: List<Text> = [],
  things: List<Thing> = [],
  promises: List<Promise> = [],
  holds: List<Hold> = [],
  headings: Map<Text, Text> = Map(),  // Each gift's description, and each object's title.
  record: List<Noted> = [],
  today: Int = 0,  // Days count from 2027-03-01.
  minute: Int = 9 * 60,
}

const donors = [("2027.1", "Ada"), ("2027.2", "Ben")]

fn above(number: Str) -> Text { number.cut_last('.').0 }
fn Thing.number(self) -> Text { @numbers[@numbers.size - 1] }
fn Thing.is_here(self) -> Bool { @status != "disposed" }

fn Thing.is_bound_by(self, id: Int) -> Bool { @conditions.has(id) and not @freed_by.has(id) }

fn Thing.answers_to(self, number: Str) -> Bool {
  @gift == number or @numbers.any(own => own == number or above(own) == number)
}

fn date_of(day: Int) -> Text {
  first = Date.of(2027, 3, 1) else panic("March has that day")
  "{Date.from_day_number(first.day_number() + day)}"
}

fn Model.wait_until(edit self, later: Later) {
  (days, minute) = if later is :tonight { (0, 23 * 60 + 55) } else { (1, 5) }
  move_clock(24h * days + 1m * (minute - @minute))
  @today += days
  @minute = minute
}

fn Model.issue(edit self, parent: Str) -> Text {
  number = "{parent}.{@issued.count(other => above(other) == parent) + 1}"
  @issued.push(number)
  number
}

fn Model.picked(self, picks: Picks) -> List<Text> {
  [picks.first, picks.second else picks.first].map(pick => copy @issued[pick % @issued.size])
}

fn Model.matching(self, fits: fn(Thing) -> Bool) -> List<Int> {
  List.filled_by(@things.size, index => index).filter(index => fits(@things[index]))
}

fn Model.under(self, number: Str) -> List<Int> {
  found = @matching(thing => {
    thing.numbers.has(number)
      or (thing.is_here() and (thing.gift == number or above(thing.number()) == number))
  })

  found.sorted_by(index => if @things[index].gift == number { 0 } else { @age(index) })
}

// The things that a request acts on. If one of its numbers names nothing, this expects `reply` to
// say so, and returns none.
fn Model.named(self, reply: Reply, numbers: [Text]) -> List<Int>? {
  empty = Set.of(numbers.filter(number => @under(number).is_empty())).keys()
  if empty.is_empty() {
    return Set.of(numbers.flat_map(number => @under(number))).keys()
  }

  expect_conflict(reply, "empty_number")
  expect reply.json_at("details") == json.encode(empty)
  none
}

fn Model.age(self, index: Int) -> Int { @issued.find(@things[index].number()) else panic("issued") }

data Reason is Json { reason: Text, condition_id: Int? = none, parts: List<Text> }

fn Model.numbers_of(self, indexes: [Int]) -> List<Text> {
  indexes.map(index => @things[index].number())
}

// Every reason against an action that needs this status, and that `ban` forbids.
fn Model.reasons(self, chosen: [Int], status: Str, ban: Wish) -> List<Reason> {
  var found = List<Reason>()
  for actual, indexes in chosen.group_by(index => copy @things[index].status) {
    if actual != status {
      found.push(Reason { reason: actual, parts: @numbers_of(indexes) })
    }
  }

  for promise in @promises {
    if promise.last_day is some(last) and last < @today { continue }

    covered = @matching(thing => thing.is_here() and thing.is_bound_by(promise.id))
    taken = covered.filter(index => chosen.has(index))
    left = covered.filter(index => not chosen.has(index))
    parts_them = promise.wish is :keep_together and ban is :no_loan | :no_disposal and left.size > 0
    if taken.size > 0 and (promise.wish == ban or parts_them) {
      parts = @numbers_of(if parts_them { left } else { taken })
      found.push(Reason { reason: promise.wish.name, condition_id: promise.id, parts })
    }
  }

  found
}

// Returns whether there's a reason against the action. If so, it expects `reply` to give them all.
fn Model.is_blocked(self, reply: Reply, chosen: [Int], status: Str, ban: Wish) -> Bool {
  reasons = @reasons(chosen, status, ban)
  if reasons.is_empty() { return false }

  expect_conflict(reply, "blocked")
  expect reply.json_at("details") == json.encode(reasons)
  true
}

fn expect_conflict(reply: Reply, code: Str) {
  expect reply.status() == 409 and reply.text_at("code") == code
}

// The thing might belong with any of `siblings`, so it mustn't miss a condition of any.
fn Model.add_thing(edit self, object: Str, name: Str, siblings: [Int]) -> Text {
  gift = if siblings is [first, ..] { copy @things[first].gift } else { above(object) }
  number = @issue(object)
  inherited = @promises.filter(promise => {
    promise.whole_gift == some(gift)
      or siblings.any(index => @things[index].conditions.has(promise.id))
  })

  conditions = inherited.map(promise => promise.id)
  var thing = Thing { gift, name, numbers: [number], conditions, status: "in_store" }
  for promise in inherited {
    if promise.released_by is some(entry_id) { thing.freed_by[promise.id] = entry_id }
  }

  @things.push(thing)
  number
}

fn Model.record_object(edit self, gift: Str) {
  object = @issue(gift)
  expect scene.add_object(gift, "Pair", ["left", "right"]) == object
  @headings[object] = "Pair"
  for name in ["left", "right"] { _ = @add_thing(object, name, []) }
}

fn Model.record_part(edit self, pick: Pick, hint: Hint) {
  thing = @things[pick % @things.size]
  object = above(thing.number())
  belongs_with: Text? = match hint {
    :unsaid => none
    :picked_thing => thing.numbers[0]
    :any_number(other) => @issued[other % @issued.size]
  }

  reply = scene.post_part(object, "lid", belongs_with)
  siblings = if belongs_with is some(said) {
    @matching(
      other => other.numbers.has(said) and other.is_here() and above(other.number()) == object
    )
  } else {
    if above(object) == "SET" { return expect_conflict(reply, "mixed_set") }
    @named(reply, [object]) else return
  }

  if siblings.is_empty() { return expect_conflict(reply, "other_object") }
  if Set.of(siblings.map(index => copy @things[index].conditions)).size > 1 {
    return expect_conflict(reply, "unclear_conditions")
  }

  number = @add_thing(object, "lid", siblings)
  @things[@things.size - 1].belongs_with = belongs_with
  expect issued(reply) == number
}

// Whether a new condition on `numbers` covers a thing, by name or through what it belongs with.
fn Model.is_covered(self, thing: Thing, numbers: [Text]) -> Bool {
  if numbers.any(number => thing.answers_to(number)) { return true }
  said = thing.belongs_with else return false
  @things.any(other => other.numbers.has(said) and @is_covered(other, numbers))
}

fn Model.promise(edit self, wish: Wish, numbers: List<Text>, term: Term) {
  last_day: Int? = match term {
    :for_good => none
    :yesterday => @today - 1
    :today => @today
    :tomorrow => @today + 1
  }

  until = last_day.map(day => date_of(day))
  covered = @matching(thing => @is_covered(thing, numbers))
  gift = copy @things[covered[0]].gift
  reply = scene.post_condition(gift, wish.name, numbers, until)
  if covered.any(index => @things[index].gift != gift) {
    return expect_conflict(reply, "other_gift")
  }

  id = reply.int_at("id")
  whole_gift: Text? = if numbers.has(gift) { gift } else { none }
  @promises.push(Promise { id, gift, wish, whole_gift, last_day })
  for index in covered { @things[index].conditions.push(id) }
}

fn Model.hold(edit self, reply: Reply, numbers: [Text], ban: Wish) {
  chosen = @named(reply, numbers) else return
  if @is_blocked(reply, chosen, "in_store", ban) { return }

  (status, path, ends_by) = match ban {
    :no_loan => ("on_loan", "loans", "return")
    :no_exhibit => ("on_exhibit", "exhibits", "close")
    else => ("proposed_for_disposal", "disposals", "withdraw")
  }

  id = reply.int_at("id")
  expect reply.json_at("parts") == json.encode(@numbers_of(chosen))
  expect reply.text_at("opened_on") == date_of(@today)
  took = Map.of(chosen, index => (index, @things[index].number()))
  @holds.push(Hold { id, path: "/{path}/{id}", ends_by, took })
  for index in chosen {
    @things[index] = Thing { ..@things[index], status, hold: id }
  }

  @expect_same_lists(reply, id)
}

// The `other` conditions that are in force on what a hold proposes to dispose of.
fn Model.to_confirm(self, hold_id: Int) -> List<Int> {
  proposed =
    @things.filter(thing => thing.hold == some(hold_id) and thing.status == "proposed_for_disposal")
  @promises
    .filter(promise => promise.wish is :other and (promise.last_day else @today) >= @today)
    .map(promise => promise.id)
    .filter(id => proposed.any(thing => thing.is_bound_by(id)))
}

data ShownWording is Json { id: Int, wording: Text }

fn Model.still_out(self, loan: Hold) -> List<Int> {
  loan.took.keys().filter(index => @things[index].hold == some(loan.id))
}

fn Model.expect_same_loan(self, reply: Reply, loan: Hold) {
  out = @still_out(loan).map(index => copy loan.took[index])
  expect reply.json_at("parts") == json.encode(loan.took.values())
  expect reply.json_at("still_out") == json.encode(out)
  expect reply.json_at("returns") == json.encode(loan.returns)
  if out.is_empty() {
    expect reply.text_at("state") == "returned"
    expect reply.text_at("closed_on") == loan.returns[loan.returns.size - 1].on
  } else {
    expect reply.text_at("state") == "on_loan" and not reply.contains("closed_on")
  }

  // All that it took is either still out or in exactly one return.
  returned = json.decode<List<ShownReturn>>(reply.json_at("returns"))
  expect (out + returned.flat_map(made => copy made.parts)).sorted() == loan.took.values().sorted()
}

// If `reply` shows a loan, this checks what's out and what's back. If it shows a disposal, this
// checks what it has to confirm and what it has confirmed.
fn Model.expect_same_lists(self, reply: Reply, hold_id: Int) {
  if @holds.first_where(hold => hold.path == "/loans/{hold_id}") is some(loan) {
    return @expect_same_loan(reply, loan)
  }

  hold = @holds.first_where(hold => hold.path == "/disposals/{hold_id}") else return
  to_confirm = @to_confirm(hold_id).map(id => ShownWording { id, wording: "As the deed says" })
  expect reply.json_at("to_confirm") == json.encode(to_confirm)
  expect reply.json_at("confirmed") == json.encode(hold.confirmed)
}

fn Model.confirmed(self, confirms: Confirms) -> List<Int>? {
  newest_first = @promises.map(promise => promise.id).reversed()
  match confirms {
    :nothing => none
    :everything => newest_first
    :all_but(pick) => newest_first.filter(id => id != newest_first[pick % newest_first.size])
  }
}

// This completes a disposal if there's a `confirms`, and otherwise ends any hold.
fn Model.end_hold(edit self, pick: Pick, confirms: Confirms?) {
  completes = confirms is not none
  holds = @holds.filter(hold => not completes or hold.ends_by == "withdraw")
  if holds.is_empty() { return }
  hold = holds[pick % holds.size]
  held = @matching(thing => thing.is_here() and thing.hold == some(hold.id))
    .sorted_by(index => @age(index))
  given = @confirmed(confirms else :nothing)
  reply = if completes {
    scene.post_completion(hold.id, given)
  } else {
    curator().post("{hold.path}/{hold.ends_by}", "")
  }

  if held.is_empty() { return expect_conflict(reply, "closed") }
  if completes {
    if @is_blocked(reply, held, "proposed_for_disposal", :no_disposal) { return }
    if not @confirm(reply, hold.id, given else []) { return }
  }

  expect reply.status() == 200 and reply.text_at("closed_on") == date_of(@today)
  status = if completes { "disposed" } else { "in_store" }
  for index in held {
    @things[index].status = status
    if not completes { @things[index].hold = none }
  }

  if hold.ends_by == "return" { @note_return(hold.id, held) }
  @expect_same_lists(reply, hold.id)
}

fn Model.note_return(edit self, loan_id: Int, back: [Int]) {
  on = date_of(@today)
  edit loan = @holds.first_where(hold => hold.id == loan_id) else panic("it was lent")
  parts = loan.took.filter((index, _) => back.has(index)).values()
  loan.returns.push(ShownReturn { on, parts })
}

fn Model.take_back(edit self, pick: Pick, picks: Picks, among: Among) {
  loans = @holds.filter(hold => hold.ends_by == "return")
  if loans.is_empty() { return }
  loan = loans[pick % loans.size]
  choices = if among is :its_parts { loan.took.values() } else { copy @issued }
  numbers = [picks.first, picks.second else picks.first].map(at => copy choices[at % choices.size])
  reply = scene.post_return(loan.id, numbers)
  out = @still_out(loan)
  if out.is_empty() { return expect_conflict(reply, "closed") }
  named = @named(reply, numbers) else return
  strays = Set.of(numbers.filter(number => not @under(number).any(index => out.has(index)))).keys()
  if not strays.is_empty() {
    expect_conflict(reply, "not_on_loan")
    expect reply.json_at("details") == json.encode(strays)
    return
  }

  back = out.filter(index => named.has(index))
  reasons = @promises.filter_map(promise => {
    if promise.wish is not :keep_together or (promise.last_day else @today) < @today { return none }
    if not back.any(index => @things[index].is_bound_by(promise.id)) { return none }
    left = out.filter(index => not back.has(index) and @things[index].is_bound_by(promise.id))
    if left.is_empty() { return none }
    some(Reason {
      reason: "keep_together",
      condition_id: promise.id,
      parts: @numbers_of(left.sorted()),
    })
  })

  if not reasons.is_empty() {
    expect_conflict(reply, "blocked")
    expect reply.json_at("details") == json.encode(reasons)
    return
  }

  for index in back {
    @things[index] = Thing { ..@things[index], status: "in_store", hold: none }
  }

  @note_return(loan.id, back)
  @expect_same_lists(reply, loan.id)
}

// Returns whether `given` has all that a disposal needs. If not, it expects `reply` to say so.
fn Model.confirm(edit self, reply: Reply, hold_id: Int, given: [Int]) -> Bool {
  needed = @to_confirm(hold_id)
  missing = needed.filter(id => not given.has(id))
  if not missing.is_empty() {
    expect_conflict(reply, "unconfirmed")
    expect reply.json_at("details") == json.encode(missing)
    return false
  }

  edit hold = @holds.first_where(hold => hold.id == hold_id) else panic("it was proposed")
  hold.confirmed = needed
  true
}

fn Model.regroup(edit self, numbers: List<Text>, is_split: Bool) {
  // A split is asked of the object that has the first thing.
  first = @under(numbers[0]).first() else 0
  source = above(@things[first].number())
  reply = if is_split { scene.split_off(source, numbers) } else { scene.make_set(numbers) }
  chosen = @named(reply, numbers) else return
  is_one_object = chosen.all(index => above(@things[index].number()) == source)
  if is_split and not is_one_object { return expect_conflict(reply, "other_object") }
  if not is_split and is_one_object { return expect_conflict(reply, "one_object") }
  if @is_blocked(reply, chosen, "in_store", :no_regrouping) { return }
  if is_split and @under(source).all(index => chosen.has(index)) {
    return expect_conflict(reply, "whole_object")
  }

  gifts = Set.of(chosen.map(index => copy @things[index].gift))
  object = @issue(if gifts.size == 1 { gifts.key_at(0) } else { "SET" })
  expect issued(reply) == object
  @headings[object] = "Regrouped"
  for index in chosen {
    number = @issue(object)
    @things[index].numbers.push(number)
  }
}

// Expects `reply` to be the record's next entry, and returns its id.
fn Model.note(edit self, reply: Reply, is_release: Bool, about: Str) -> Int {
  id = @record.size + 1
  expect reply.status() == 201 and reply.int_at("id") == id
  expect reply.text_at("on") == date_of(@today)
  @record.push(Noted { id, is_release, about, body: reply.body })
  id
}

data ShownChange is Json { number: Text, field: Text, from: Text, to: Text }

fn Model.correct(edit self, number: Text, to: Str) {
  is_gift = above(number) == "2027"
  field = if is_gift { "description" } else if @headings.has(number) { "title" } else { "name" }
  reply = scene.correct(number, [(field, to)])
  var changes = List<ShownChange>(), renamed = @matching(thing => thing.numbers.has(number))
  if @headings.has(number) {
    from = copy @headings[number]
    changes.push(ShownChange { number, field, from, to })
    renamed = @matching(thing => above(thing.number()) == number and thing.name == from)
    @headings[number] = to
  }

  for index in renamed.sorted_by(index => @age(index)) {
    from = replace(edit @things[index].name, to)
    changes.push(ShownChange { number: @things[index].number(), field: "name", from, to })
  }

  if changes.all(change => change.from == to) { return expect_conflict(reply, "unchanged") }
  _ = @note(reply, is_release: false, about: number)
  expect reply.json_at("changes") == json.encode(changes)
}

fn Model.release(edit self, pick: Pick, picks: Picks?) {
  if @promises.is_empty() { return }
  at = pick % @promises.size
  promise = copy @promises[at]
  numbers = picks.map(chosen => @picked(chosen))
  reply = scene.release(promise.id, numbers)
  named = if numbers is some(listed) {
    @named(reply, listed) else return
  } else {
    @matching(_ => true)
  }

  freed = named.filter(index => @things[index].is_bound_by(promise.id))
  if promise.released_by is not none or (numbers is not none and freed.is_empty()) {
    return expect_conflict(reply, "unchanged")
  }

  entry_id = @note(reply, is_release: true, about: promise.gift)
  for index in freed { @things[index].freed_by[promise.id] = entry_id }
  if numbers is none {
    @promises[at].released_by = entry_id
    expect reply.body.ends_with("\"condition_id\":{promise.id}}")
  } else {
    expect reply.json_at("parts") == json.encode(@numbers_of(freed))
  }
}

fn Model.apply(edit self, step: Step) {
  match step {
    :record_object(is_first) => @record_object(if is_first { "2027.1" } else { "2027.2" })
    :record_part(pick, hint) => @record_part(pick, hint)
    :condition(wish, picks, term) => @promise(wish, @picked(picks), term)
    :lend(picks) => @hold(scene.lend(@picked(picks)), @picked(picks), :no_loan)
    :exhibit(picks) => @hold(scene.exhibit(@picked(picks)), @picked(picks), :no_exhibit)
    :propose(picks) => @hold(scene.propose(@picked(picks)), @picked(picks), :no_disposal)
    :end_hold(pick) => @end_hold(pick, confirms: none)
    :take_back(pick, picks, among) => @take_back(pick, picks, among)
    :complete(pick, confirms) => @end_hold(pick, confirms)
    :split(picks) => @regroup(@picked(picks), is_split: true)
    :form_set(picks) => @regroup(@picked(picks), is_split: false)
    :wait_until(later) => @wait_until(later)
    :correct(pick, word) => @correct(copy @issued[pick % @issued.size], word.text)
    :release(pick, picks) => @release(pick, picks)
  }
}

data ShownObject is Json { number: Text, title: Text, parts: List<scene.ShownPart> }
data ShownCondition is Json { id: Int, kind: Text, until: Text?, is_released: Bool }

// A lookup shows the whole of each object that has one of `found`, with all of their conditions.
fn Model.expect_same_objects(self, lookup: Reply, found: [Int]) {
  objects = json.decode<List<ShownObject>>(lookup.json_at("objects"))
  homes = Set.of(found.map(index => above(@things[index].number())))
  expect objects.map(object => copy object.number) == @issued.filter(number => homes.has(number))

  var ids = Set<Int>()
  for object in objects {
    inside = @matching(thing => above(thing.number()) == object.number)
    in_order = @numbers_of(inside.sorted_by(index => @age(index)))
    expect object.parts.map(part => copy part.number) == in_order
    expect object.title == @headings[object.number]
    for index in inside { ids.extend(@things[index].conditions) }
  }

  conditions = @promises.filter(promise => ids.has(promise.id)).map(promise => {
    until = promise.last_day.map(day => date_of(day))
    is_released = promise.released_by is not none
    ShownCondition { id: promise.id, kind: promise.wish.name, until, is_released }
  })

  expect json.decode<List<ShownCondition>>(lookup.json_at("conditions")) == conditions
}

// Returns the ids of the entries that the record keeps for `number`, which leads to `found`.
fn Model.entries_for(self, number: Str, found: [Int]) -> List<Int> {
  kept = @record.filter(noted => {
    noted.about == number or found.any(index => {
      thing = @things[index]
      if noted.is_release {
        thing.freed_by.values().has(noted.id)
      } else {
        thing.answers_to(noted.about)
      }
    })
  })

  kept.map(noted => noted.id)
}

fn Model.expect_same_register(self) {
  for number in @issued {
    found = @matching(thing => thing.answers_to(number)).sorted_by(index => @age(index))
    lookup = look_up(number)
    expect lookup.json_at("leads_to") == json.encode(@numbers_of(found))
    for (gift, donor) in donors {
      is_theirs = found.any(index => @things[index].gift == gift)
      expect lookup.json_at("gifts").contains("Gift of {donor}") == is_theirs
    }

    is_current = @things.any(thing => {
      thing.gift == number or thing.number() == number or above(thing.number()) == number
    })

    expect lookup.json_at("is_current") == "{is_current}"
    @expect_same_objects(lookup, found)
    if not @record.is_empty() {
      expect scene.entries_for(number) == @entries_for(number, found)
    }
  }

  bodies = @record.map(noted => copy noted.body)
  expect curator().get("/changes").json_at("items") == "[{bodies.join(",")}]"
  for hold in @holds { @expect_same_lists(curator().get(hold.path), hold.id) }
  for thing in @things {
    shown = part_at(thing.numbers[0])
    expect shown.former_numbers + [shown.number] == thing.numbers
    expect donors.any(((gift, donor)) => gift == thing.gift and donor == shown.donor)
    expect shown.condition_ids == thing.conditions and shown.status == thing.status
    expect shown.credit_line == "Gift of {shown.donor}" and shown.hold_id == thing.hold
    expect shown.name == thing.name and shown.released_ids == thing.freed_by.keys().sorted()
    if thing.belongs_with is some(said) {
      expect scene.condition_ids(said).all(id => shown.condition_ids.has(id))
    }
  }
}

fn run_history(steps: [Step]) {
  with_server(() => {
    var model = Model {}
    for (gift, donor) in donors {
      expect add_gift(donor) == model.issue("2027")
      model.headings[gift] = ""
    }

    for gift in ["2027.1", "2027.2", "2027.1"] { model.record_object(gift) }
    for step in steps { model.apply(step) }
    model.expect_same_register()
  })
}

test "the server agrees with a plain model" (steps: Steps) {
  set_time_limit(5m)
  run_history(steps)
}

// ## Scripted histories
// They take the same steps, and name what they pick. `run_history` has already recorded a pair for
// Ada, one for Ben and another for Ada, each with a left half and a right.

// The numbers, by the order in which they're issued.
table Known   | pick: Pick {
  adas_gift   | 0
  pair        | 2  // Ada's first.
  left        | 3
  right       | 4
  bens_pair   | 5
  bens_left   | 6
  second_left | 9   // Of Ada's second pair.
  lid         | 11  // These two are the first that a history issues.
  knob        | 12
}

// The things, by the order in which they're recorded.
table KnownThing | pick: Pick {
  left           | 0
  right          | 1
  lid            | 6
}

const first_hold: Pick = 0
const first_condition: Pick = 0
const newest_condition: Pick = 0  // `all_but` counts back from that.

fn just(known: Known) -> Picks { Picks { first: known.pick, second: none } }
fn both(one: Known, other: Known) -> Picks { Picks { first: one.pick, second: other.pick } }
fn find_part_beside(thing: KnownThing, hint: Hint) -> Step { :record_part(thing.pick, hint) }

// A generated history only sometimes has the right action on the right day.
test "they agree on each action under each condition, on its last day and the next" {
  set_time_limit(5m)
  actions: List<Step> = [
    :lend(just(:left)),
    :exhibit(just(:left)),
    :propose(just(:left)),
    :complete(first_hold, :nothing),
    :complete(first_hold, :everything),
    :split(just(:left)),
    :form_set(both(:left, :bens_pair)),
  ]

  action = actions[each(0..actions.size)]
  var steps: List<Step> = if action is :complete(_, _) { [:propose(just(:left))] } else { [] }
  steps.push(:condition(each(Wish.all), just(:pair), :today))
  steps.extend([:wait_until(:tonight), action, :wait_until(:early_tomorrow), action])
  run_history(steps)
}

// Nor does it often add a part just after a condition has made an object's parts differ.
test "they agree on a part that's found beside one with a condition, however they came together" {
  set_time_limit(5m)
  covered = just(each(:left, :right))
  var steps: List<Step> = [:condition(each(Wish.all), covered, each(:for_good, :yesterday))]
  if each(false, true) { steps.push(:form_set(both(:left, :second_left))) }
  steps.extend([find_part_beside(:left, :unsaid), find_part_beside(:left, :picked_thing)])
  run_history(steps)
}

test "they agree on a later condition for a chain of found parts, whatever has become of its middle" {
  set_time_limit(5m)
  fates: List<List<Step>> = [
    [:lend(just(:lid))],
    [:exhibit(just(:lid))],
    [:propose(just(:lid))],
    [:propose(just(:lid)), :complete(first_hold, :nothing)],
    [:form_set(both(:lid, :bens_left))],
  ]

  // The lid belongs with the left half, and the knob with the lid.
  var steps: List<Step> = [
    find_part_beside(:left, :picked_thing),
    find_part_beside(:lid, :picked_thing),
  ]
  steps.extend(fates[each(0..fates.size)])
  steps.push(:condition(:no_disposal, just(each(:left, :lid, :knob)), :for_good))
  steps.extend([:complete(first_hold, :nothing), :propose(just(:knob))])
  run_history(steps)
}

test "they agree on what's to be confirmed, whichever of a disposal's parts a condition is on" {
  set_time_limit(5m)
  run_history([
    :condition(:other, just(each(:adas_gift, :left, :right)), :for_good),
    :propose(both(:bens_left, :left)),
    :condition(:other, just(:bens_left), each(:yesterday, :today)),
    :complete(first_hold, :nothing),
    :complete(first_hold, :all_but(newest_condition)),
    :complete(first_hold, :everything),
  ])
}

// Nor does it often release just the condition that's in an action's way.
test "they agree on each action under each condition, as a pair is freed of it bit by bit" {
  set_time_limit(5m)
  actions: List<Step> = [
    :lend(just(:left)),
    :exhibit(just(:left)),
    :propose(just(:left)),
    :complete(first_hold, :nothing),
    :split(just(:left)),
  ]

  action = actions[each(0..actions.size)]
  var steps: List<Step> = if action is :complete(_, _) { [:propose(just(:left))] } else { [] }
  steps.extend([
    :condition(each(Wish.all), just(:pair), :for_good),
    :release(first_condition, just(:right)),
    find_part_beside(:right, :picked_thing),
    action,
    :release(first_condition, each(none, some(just(:left)))),
    action,
  ])

  run_history(steps)
}

// Nor does it often take back part of a loan while a condition is on it.
test "they agree on a return under each condition, and on what's then done with what came back" {
  set_time_limit(5m)
  take_left = Step.take_back(first_hold, just(:left), :all_numbers)
  run_history([
    :lend(both(:bens_pair, :adas_gift)),
    :condition(each(Wish.all), just(:pair), :today),
    :wait_until(:tonight),
    take_left,
    each(
      Step.wait_until(:early_tomorrow),
      :release(first_condition, none),
      :release(first_condition, just(:left)),
    ),
    take_left,
    :split(just(:left)),
    each(Step.lend(just(:left)), :exhibit(just(:left)), :propose(just(:left))),
    :take_back(first_hold, just(:adas_gift), :all_numbers),
    :end_hold(first_hold),
  ])
}
