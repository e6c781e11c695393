# Reviews

## 2027-01-07, of a90ec94 (after partial returns)

**No bug found.**

### What I tried
I read the spec, the ticket and the program's source, and then used the built server on Postgres 15.
- **Input:** README.md's example, 26 forms of a return's body, odd names and searches, the edges of
  dates, and bad paths and paging. A stranger and a volunteer were refused where they should be.
- **Repeats, races and restarts:** six callers made 17,000 random writes on two copies, which were
  killed 23 times, and retried by `Idempotency-Key`. No gift, object, loan or return was lost or
  doubled. Every part kept its gift and conditions, and each lent part was still out or in exactly
  one return. Sixteen callers at once got 400 gift numbers with no gap.
- **Size:** gifts of 10,000 and 50,000 parts were lent, returned in pieces, exhibited, regrouped and
  disposed of. The slowest step was a set of 50,000 parts, at 22 s. A gift with 2,000 conditions was
  quick too.
- **An upgrade** from the build before partial returns, while that was still serving.

I didn't try a day passing while the server ran.

### For the owner to decide
I saw each of these. README.md or NOTES.md allows the first seven, but they could hurt a user.

1. **A found lid can be disposed of though its teapot can't.** Put a teapot in a set, and add a lid
   that `belongs_with` it. Then record `no_disposal` on the teapot's old object. The teapot's
   disposal gets `blocked`, and the lid's is completed with no warning, for good. Should a later
   condition follow `belongs_with`?
2. **A cup that's back on the shelf can't be recorded as back.** Lend a cup and a saucer under
   `keep_together`, and return just the cup. That gets 409 `blocked`, where the ticket says that the
   named parts come back. The only way to record it before the saucer comes is a release, which
   ends the donor's condition on the cup for good. This is the open question in NOTES.md.
3. **An old copy ends a whole loan when it's asked to return one part.** It goes on serving after
   the upgrade, and replies 200. The parts that are still at the borrower's are then recorded as
   back, and that can't be undone. Only README.md's warning prevents it.
4. **A mistyped year can leave a ban with no force.** On a gift from 1990, `no_disposal` until
   2007-01-01 (meant as 2070) gets 201 with no warning, and the thing can be disposed of at once.
5. **An `other` condition isn't shown when lending.** A thing under "Ask the family before any
   loan" is lent with no mention of that. Only a disposal asks for it to be confirmed.
6. **A ban on something that's already away gives no warning.** `no_loan` on a lent cup gets a plain
   201, so nobody is told to recall it.
7. **An object's number lends less than its lookup shows.** Split the cup off a cup and saucer. The
   old object's number still leads to both, but a loan of that number takes just the saucer.
8. **`numbers` in the query string is ignored, and the request then means everything.**
   `POST /loans/1/return?numbers=…` with no body ends the whole loan, and the same slip on a release
   frees every part. Neither can be undone. A null or a misspelled field in the body does get 400.
9. **A very large set can be held off by other work.** One of 10,000 parts takes 4 s alone. While
   a volunteer recorded an object a second in another gift, it got 503 after about 20 s, both times,
   and changed nothing. It got through at one every 3 s, and so did a set of 2,000 at one a second.
10. **A lookup can get 507 sooner than README.md suggests.** With a credit line of 1,000 Japanese
    characters, a gift of 40,000 parts got it, and one of 30,000 didn't.

## 2027-01-07, of 9cfa3c1 (a second look at the same code)

**No bug found.**

### What I tried
I read the spec, the last three tickets and the source, and looked where the review above didn't.
All but the first of these used the built server on Postgres 15.
- **A day passing,** in a test with a simulated clock. Conditions of every kind ended after their
  last day, even during a loan or a proposal, and later returns had the right day.
- **Lost database connections:** 929 were cut at random, some at the commit, while four callers
  retried 2,100 writes by `Idempotency-Key`. Each was saved once, with no gap in gifts or entries.
- **Requests that arrive badly:** a return whose body was late, chunked or cut short never ended
  the whole loan. One key that three accounts used didn't mix up their replies.
- **A large register,** of 6,500 gifts, 180,000 parts and 3,900 loans and disposals. Each search and
  page took under half a second. I also tried a large gift after Postgres had planned for small
  ones, and 11,000 parts under 50 conditions. The slowest request there took under 7 s.
- **A backup and restore** of that register by `pg_dump`. Its lists and a sample of lookups were the
  same, numbering carried on, and the database still refused to take a condition off a part.
- **Upgrades** from three earlier builds, including the first, with open loans and proposals.
- **Lists** that were paged while eight callers wrote, and a database with another time zone and
  style of dates.

### For the owner to decide
I saw each of these. None breaks a stated rule, but each could hurt a user.

1. **A curator can act under another's name, and stay in after being shut out.** Curator Cy calls
   `POST /accounts/1/token`, and releases a `no_disposal` with that token. The record says for good
   that admin did it. ADMIN_TOKEN still works, so admin notices nothing. Shutting Cy out as
   README.md says leaves that token working, and Cy used it to get a new one for his own account.
   The register doesn't show who issued a token. Should a curator be able to issue another
   curator's? Until that's settled, replace every account's token when a curator is shut out.
2. **A lid that an older build added can still be disposed of.** On 6cb49ea, add a lid to a set
   whose teapot has `no_disposal`, and upgrade. The lid's disposal is completed with no warning.
   NOTES.md allows that, but nothing lists such parts for a volunteer to check.
3. **Closing an exhibit ignores `numbers`, and closes all of it.** `POST /exhibits/:id/close` with
   one of two parts in its body gets 200, and both are then `in_store`, though one is still on show.
   Withdrawing a proposal does the same. A loan's return takes that very body, so it's a likely
   slip. Completing a disposal refuses it with 400.
4. **A retry is only safe for a day.** The same gift under the same `Idempotency-Key`, 25 hours
   later, is recorded again under a new number, and no gift can be removed. That's the server
   library's limit, but README.md gives none.
5. **A search can miss a name that looks the same.** `O'Brien` doesn't find `O’Brien`, `Emile`
   doesn't find `Émile`, and `Renée` doesn't find a `Renée` whose accent was a separate character.
6. **A huge set can be saved though it gets 500.** With the 40,000 parts and the credit line of
   case 10 above, the set was formed, and the reply said that it may have been. A lookup of just
   one of its parts then got 507, since that shows the whole object. Splitting it off still worked.
