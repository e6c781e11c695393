# Notes

## Open questions
None.

## What must always hold
1. A catalog number is never changed, and never given out twice, even after a disposal.
2. Any number, current or former, leads to the object, its donor and its credit line.
3. Every part keeps its original gift, and so its donor, and its conditions, through any regrouping
   or correction.
4. A found part has the donor and every condition of the part that it belongs with. If its
   `belongs_with` named that part, this holds whichever was recorded first, the part or the
   condition. README.md gives the limit for a part that an older build added.
5. Nothing is lent, exhibited, regrouped or disposed of against its donor's conditions. A condition
   in force binds every part that it covers, until a curator releases that part or all of it. Parts
   that are bound to stay together are only lent, taken back or disposed of together, and a part
   that's bound by an `other` condition isn't disposed of until a curator has confirmed that.
6. Nothing is promised twice: a part that's on loan, on exhibit, proposed for disposal or disposed
   of isn't lent, exhibited, regrouped or disposed of.
7. A loan always shows all that it took. Each of those parts is either still out, and so never shown
   in store, or in exactly one return. A return never affects another loan, an exhibit or a disposal.
8. Nothing is corrected or released without an entry that says who, when, why and what it was
   before. No entry is ever changed or lost, so no release is undone.
9. Nobody sees anything without an account, since a donor may be anonymous in the credit line. Only
   a curator regroups, lends, exhibits, disposes of, corrects or releases anything, or lists the
   accounts. Only admin, which is account 1, adds an account or gets a token for someone else's.
10. A token that has been replaced does nothing more, even by a request that was still arriving. A
    change that the database had already begun may still be saved, and counts as having come first.
11. A write never goes ahead while ignoring a field or a query parameter that it was sent.

## Other rules

### Requests and refusals
- Days are those of UTC. `received_on` may be up to a day ahead and `due_on` a day behind, for a
  museum in another time zone. A year has four digits.
- In `numbers`, a part's former number means that part. A gift's or an object's number means what's
  still in it and not disposed of, and is refused if that's nothing. So it leaves out parts that
  have left the object, though a lookup shows them.
- A correction's field, a release's `numbers` or a completion's `confirmed` may be left out, but
  gets 400 if it's null. So a client's slip can't release a whole condition.
- A write's query parameter gets its 400 before another curator's 403 under `/accounts`, and before
  a 404 for the thing that its path names. An unknown field gets its 400 after that 403, but before
  the 404 for a loan, an exhibit, a disposal or an account. A `?` with nothing after it isn't a
  parameter.
- A 409's `code` is the first of these that applies: `closed`, `other_gift`, `mixed_set`,
  `empty_number`, `not_on_loan`, `other_object`, `one_object`, `blocked`, `whole_object`,
  `unclear_conditions`, `unconfirmed`, `unchanged`. A return gets `closed` even if one of its numbers
  was never issued.
- The `details` of `empty_number` and `not_on_loan` are those numbers, once each. Those of `blocked`
  have the statuses first, and then the conditions.
- Conditions are in the order that they were recorded in `details`, `to_confirm` and `confirmed`.

### Gifts, conditions and parts
- A condition covers only its own gift. The gift's number covers all of it, including what's
  recorded later. An object's number covers every part that has ever been in that object.
- A condition is recorded even if the thing is already on loan or on show. It governs what's done
  from then on, and gives no warning.
- A part that's added to an object starts in store, even if the others are away. It can't be added
  to an object that has nothing left in it. That gets `empty_number`, or `other_object` if it has a
  `belongs_with`.
- A split leaves its object at least one part that isn't disposed of. A set takes parts from two or
  more objects. To add to a set, form a new one.
- The list of objects leaves out those that regrouping has emptied, and keeps those disposed of.
- A search ignores case in every alphabet, and takes `ı` for `i`. Accents on letters that aren't
  Latin have to match.

### Loans, exhibits and disposals
- Each lists the numbers that its parts had at the time.
- A list's `state` may be any state of any of the three. One that its own kind never has lists
  nothing.
- One part may be lent, exhibited or disposed of without the rest of its object, unless a condition
  says otherwise.
- Things that stay together may be split or shown apart. A donor can forbid that by another
  condition. They aren't tied to one that has been disposed of, which only arises if the condition
  or the thing was recorded after that disposal.
- A loan or an exhibit begins when it's recorded, so nothing can be booked ahead. An overdue loan is
  still a loan.
- `keep_together` stops a return even if it was recorded during the loan. No other kind of condition
  stops one.
- Any curator completes or withdraws a proposal, whoever made it.
- A list of disposals shows `confirmed`, but not `to_confirm`. `confirmed` is empty for a disposal
  that isn't complete.

### Corrections and releases
- Entries are numbered from 1, with no gaps, in the order that they took effect.
- A correction with no field gets `unchanged`. One is only checked for `past_date` if it gives
  `received_on`, even as the same day.
- A condition isn't `is_released` just because each of its parts has been freed. It still counts for
  `past_date`, and can still be wholly released.
- A whole release doesn't count as freeing a part that was already free. That part's
  `GET /changes?number=` has only the earlier release, and its gift's number has both.
