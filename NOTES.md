# Notes

## Open questions
None.

## What must always hold
1. A catalog number is never given out twice, even after a disposal.
2. Any number, current or former, leads to the object, its donor and its credit line.
3. Every part keeps its original gift, and so its donor, and its conditions through any regrouping.
4. Things given on the condition that they stay together are only lent, taken back or disposed of
   together, apart from any that a curator has freed of it.
5. Nothing is lent, exhibited, regrouped or disposed of against its donor's conditions. A condition
   in force binds every part that it covers, until a curator releases that part or all of it.
6. Nothing is promised twice: a part that's on loan, on exhibit, proposed for disposal or disposed
   of isn't lent, exhibited, regrouped or disposed of.
7. Only a curator regroups, lends, exhibits, disposes of, corrects or releases anything, or lists
   the accounts.
8. A token that has been replaced does nothing more, even by a request that was still arriving.
9. A found part has the donor and every condition of the part that it belongs with. If its
   `belongs_with` named that part, this holds whichever was recorded first, the part or the
   condition. README.md gives the limit for a part that an older build added.
10. Nothing is disposed of until a curator has confirmed each `other` condition in force on it,
    unless it has been freed of that condition.
11. Nothing is corrected or released without an entry that says who, when, why and what it was
    before. No entry is ever changed or lost, so no release is undone.
12. A correction never changes a number, a part's gift or its conditions.
13. A part that was lent is never shown in store before its return is recorded.
14. A return never affects another loan, an exhibit or a disposal.
15. A loan always shows all that it took, and each of those is either still out or in exactly one
    return.
16. Nobody but admin, which is account 1, can add an account or get a token for someone else's.
17. A write never goes ahead while ignoring a field or a query parameter that it was sent.

## Other rules
- A write's query parameter gets its 400 before another curator's 403 under `/accounts`, and before
  a 404 for the thing that its path names. A `?` with nothing after it isn't a parameter.
- Nobody sees anything without an account, since a donor may be anonymous in the credit line.
- A change that the database had already begun when its token was replaced may still be saved. It
  counts as having come first.
- A correction's field, or a release's or a return's `numbers`, may be left out, but gets 400 if
  it's null. So a client's slip can't release a whole condition or end a loan. A correction with no
  field gets `unchanged`.
- A correction is only checked for `past_date` if it gives `received_on`, even as the same day.
- A condition isn't `is_released` just because each of its parts has been freed. It still binds a
  part that's recorded later, still counts for `past_date`, and can still be wholly released.
- A whole release doesn't count as freeing a part that was already free. That part's
  `GET /changes?number=` has only the earlier release, and its gift's number has both.
- Entries are numbered from 1, with no gaps, in the order that they took effect.
- Days are those of UTC. `received_on` may be up to a day ahead and `due_on` a day behind, for a
  museum in another time zone. A year has four digits.
- A condition holds through its `until` day, or for good if it has none. One that an older build
  saved with an `until` before its gift's `received_on` stays as it is.
- A condition covers only its own gift. The gift's number covers all of it, including what's
  recorded later. An object's number covers every part that has ever been in that object.
- A part that's added to an object starts in store, even if the others are away. If the object has
  only one part, it takes that part's conditions, as a key does beside a lone letter.
- A part that an older build added keeps the conditions that it got, which may be too few. A
  volunteer can record a missing one again, for that part.
- A part can't be added to an object that has nothing left in it. That gets `empty_number`, or
  `other_object` if it has a `belongs_with`.
- A condition is recorded even if the thing is already on loan or on show. It governs what's done
  from then on, and gives no warning.
- In `numbers`, a part's former number means that part. A gift's or an object's number means what's
  still in it and not disposed of, and is refused if that's nothing. So it leaves out parts that
  have left the object, though a lookup shows them.
- One part may be lent, exhibited or disposed of without the rest of its object, unless a condition
  says otherwise.
- Things that stay together may be split or shown apart. A donor can forbid that by another condition.
- Things that stay together aren't tied to a companion that has been disposed of. That only arises
  if the condition or the thing was recorded after that disposal.
- A split leaves its object at least one part that isn't disposed of. A set takes parts from two or
  more objects. To add to a set, form a new one.
- A loan or an exhibit begins when it's recorded. An exhibit ends for all of its parts at once, and
  a loan when its last part is back. An overdue loan is still a loan. Nothing can be booked ahead.
- A return only has to keep together what's still out on its own loan, even under a condition that
  was recorded since. No other kind of condition stops one, and all that's out can always come back.
- A return on a loan that has ended gets `closed`, even if one of its numbers was never issued.
- A 409's `code` is the first of these that applies: `closed`, `other_gift`, `mixed_set`,
  `empty_number`, `not_on_loan`, `other_object`, `one_object`, `blocked`, `whole_object`,
  `unclear_conditions`, `unconfirmed`, `unchanged`. The `details` of `empty_number` and
  `not_on_loan` are those numbers, once each. Those of `blocked` have the statuses first, and then
  the conditions in the order that they were recorded.
- Any curator completes or withdraws a proposal. A disposal is checked again when it's completed.
- `to_confirm`, `confirmed` and the `details` of `unconfirmed` are in the order that the conditions
  were recorded. A list of disposals shows `confirmed`, but not `to_confirm`.
- `confirmed` is empty for a disposal that isn't complete, or was completed before confirming began.
- A loan, an exhibit or a disposal lists the numbers that its parts had at the time.
- A search ignores case in every alphabet, and takes `ı` for `i`. Accents on letters that aren't
  Latin have to match.
- The list of objects leaves out those that regrouping has emptied, and keeps those disposed of.
