# Notes

## Open questions
- **Who approves a disposal?** SPEC.md only has the curator propose one. For now any curator
  completes or withdraws a proposal, and a board's approval is kept outside the register.
- **Can a record be corrected, or a condition waived?** For now neither can: a misspelled donor or
  a condition that was entered by mistake stays. That's the safe side of "keeps its original donor
  and conditions".
- **May things that must stay together be split, or shown apart?** For now they may, since SPEC.md
  only ties their loans and disposals. A donor can forbid regrouping with a condition of its own.

## What must always hold
1. A catalog number is never given out twice, even after a disposal.
2. Any number, current or former, leads to the object, its donor and its credit line.
3. Every part keeps its original donor and conditions through any regrouping.
4. Things given on the condition that they stay together are only lent or disposed of together.
5. Nothing is lent, exhibited, regrouped or disposed of against its donor's conditions.
6. Nothing is promised twice: a part that's on loan, on exhibit, proposed for disposal or disposed
   of isn't lent, exhibited, regrouped or disposed of.
7. Only a curator regroups, lends, exhibits or disposes of anything.
