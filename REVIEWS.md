# Reviews

Each review describes the commit that it names. Four findings have been mended since: the overrun that
a keeper or a scale saw, the overrun that lapsed at midnight, the servicing under a wrong clock, and
the weight that came after a keeper's word. The owner has chosen to leave the rest as built.

## 2027-01-07, of a83f9c5
I found three bugs, of which the first can overfeed animals. None makes an order that takes the
recorded grams past a ration.

I tried the built server, and scenes on a simulated clock. These showed no fault:
- Callers: strangers, wrong roles, revoked keys, repeated writes, and 50 races of check-ins, keepers'
  orders and moves.
- Input: odd names, dates in the years 0 and 9999, very long ids, and reports on unknown meals.
- Size: 1,000 enclosures, 20,000 feeders and 350,000 meals. The round took under 0.1 s.
- Data: a kill while a moved feeder had an order open, and a second server on the same folder, which
  is refused. A journal cut short after a clean stop is refused too. Cut after a kill, it starts
  without the lost writes, and logs the torn end.

Below, the otters get 1000 g in 4 meals of at most 400 g, with a 60-minute gap, from 08:00 to 18:00.
They have one feeder, which holds 4000 g, and its first order is for 250 g.

### Bugs
1. **A feeder stays in use after an overrun that a keeper or its scale saw.**
   - Input: the feeder drops 600 g for its 250 g order, and then either of these happens.
     - It has no tolerance. It reports 250 g, and a keeper confirms the meal as 600 g.
     - It has a tolerance of 20 g. It sends no report, and checks in at `finish_by` with
       `hopper_grams` 3400.
   - Right answer: it's `unreliable`, is in the round's `repairs`, and gets no more orders. NOTES.md
     says so of one meal "of over one and a half times its order", and that's what happens when the
     feeder reports the 600 g itself.
   - What it did: the meal counts as 600 g both times, but the feeder is `working` and in no
     `repairs`. The first round is empty, and the second lists only an unconfirmed meal. About two
     hours later the feeder is ordered 134 g. When it dropped 600 g again, the otters had had 1200 g.
     In the first case it was still `working` after the keeper confirmed that too.
2. **A day's first meal often comes from the feeder that gave the last one.** This is minor.
   - Input: lions get 5000 g in one meal a day, with a 720-minute gap. Two full feeders, A and B,
     check in and serve every order for 14 days.
   - Right answer: they take turns. NOTES.md says that a meal comes from a feeder that holds all of
     it, "and then not the last one used", and SPEC.md asks for varied locations.
   - What it did: A B B A A A B A A A A A A A. The places vary from run to run.
3. **A feeder isn't asked for a report that's overdue from before yesterday.** This is minor.
   - Input: the feeder gets an order on Monday morning, goes offline, and next checks in on Wednesday
     at 07:00 with no report.
   - Right answer: `unconfirmed_meals` has that meal. README.md says that these are the feeder's
     overdue reports, and NOTES.md limits only the round to today and yesterday. A test's title has
     the same limit for feeders, so it may be README.md that should change.
   - What it did: `unconfirmed_meals` is empty, though on Tuesday at 23:50 it has the meal. The meal
     stays `unconfirmed`, and is no longer on the round either.

### For the owner to decide
These look deliberate, but each could hurt an animal.
- **Should food that leaves a trusted hopper between meals count?** After the first meal, the weight
  fell from 3750 to 2250 g with no order. The service ordered the other 750 g, so 2500 g left the
  hopper and 1000 g was counted. The feeder stayed `working`, and the round empty. README.md weighs
  only ordered meals, but rule 9 in NOTES.md counts any food that a trusted scale saw leave.
- **Should a feeder be movable with an order open?** This is NOTES.md's open question. Moved to the
  meerkats just after the otters' order, it dropped the 250 g there and reported it. The meerkats
  got an order in that same check-in, and then their whole ration. A keeper's 0 g for the otters
  changed nothing, since the feeder and its scale agree. So the hand feed that NOTES.md suggests
  can put the meerkats' record right, but the otters stay 250 g short.
- **Should a keeper's 0 g be ignored without a trusted scale?** The feeder reported 250 g, and a keeper
  who saw the food stuck in the chute confirmed 0 g. The meal still counted as 250 g, the feeder
  stayed `working`, and the round was empty. So nothing shows that the otters went short.
- **Should food that's given after midnight count against the new day?** An order taken at 23:40 and
  given at 00:25 counts on the earlier day, and the new day is still owed its whole ration. So the
  animals can eat more than a ration in one calendar day.

## 2027-01-07, a second review, of 40e0c83
The code hasn't changed since the review above, so its bugs are still open, and I looked elsewhere.
I found two more, both minor. Neither makes an order that takes the recorded grams past a ration.

I tried the built server, and scenes and played days on a simulated clock. These showed no fault:
- Upgrades: data from ad61481 through f5d2a8b to this build, killed each time with an order open.
  Feeders' keys, a weighing under way and a retry all carried over. The older build then refuses it.
- Disk: a full disk, which lets no order out, a power cut, and a folder reached through a link. If
  the folder is replaced while in use, the server notices after about a second, and logs it.
- Load: 19,000 feeders checking in at about 4,500 a second, through three kills. No order was lost or
  sent twice. A feeder that had stood in all 1,000 enclosures sent 800 reports in 0.4 s.
- Input: unknown, repeated and null fields, fractions, times with an offset or with no zone, odd
  feeding hours, a meal under the wrong enclosure, one idempotency key from two keepers, and a
  1,001st enclosure.
- Time: 30 days running, across a change of the clocks. Each had its whole ration, at varied times.

The otters and lions are as above.

### Bugs
1. **A hopper that holds just over the meal size limit can leave the animals short, though the
   feeders hold the whole ration.** The shortfall is on the round.
   - Input: before 08:00, the otters have five working feeders, which hold 410, 410, 60, 60 and 60 g.
     They serve and report every order.
   - Right answer: no `feed_by_hand`, and the feeders give the ration. NOTES.md says that "low hoppers
     add meals too, if that gets the whole ration out in time". Four meals of 205 g and three of 60 g
     would, in under 7 of the 10 hours. With 420, 400, 60, 60 and 60 g, it does give all 1000 g.
   - What it did: `short_grams` is 80, and it orders 400, 400, 60 and 60 g, and then stops. With one
     hopper of 412 g and six of 97 g, which is the ration but for crumbs, it gives only 691 g. With
     410, 410 and 180 g it calls a keeper for 20 g, and then gives 990 g without one.
2. **After the clock is set back, a servicing forgives meals that were ordered after it.** This is
   rare, but it can overfeed animals.
   - Input: the server's clock is fast, and shows 11:10 when a keeper marks the otters' feeder as
     serviced. It's put right, to 11:01. The feeder then gets the day's first order, for 250 g, and
     drops and reports 600 g.
   - Right answer: it's `unreliable`, is in `repairs`, and gets no more orders, as happens with a
     steady clock. NOTES.md says that servicing forgives the meals that were "ordered before it", and
     its other rules allow for a clock that's set back.
   - What it did: the feeder is `working`, and the round is empty. At 12:45 it's ordered 134 g. When
     it dropped 600 g again, the otters had had 1200 g. If the clock was a day fast, it's still
     `working` after both meals.

### For the owner to decide
These follow NOTES.md or the server library, but each could hurt an animal.
- **Should a faulty feeder be trusted again at midnight?** One that reported 1500 g for a 250 g order
  was in `repairs` that day. Next morning, with no servicing, the round was empty and it got another
  order. One that reported 3000 g only the next morning stayed `working` with the round empty, so
  neither the fault nor that day's 2000 g of excess was ever listed.
- **Should missed meals add up across days?** With one meal a day, a feeder can't have two that are
  unconfirmed. The lions' feeder checked in but ignored its order four days running. It got each
  day's order, and the stop had only `unconfirmed_meals`, with no `repairs` or `feed_by_hand`.
- **Should a keeper's word overrule a weight that comes after it?** A feeder with a tolerance of 20 g
  went offline with its 10:00 order, and at 10:10 a keeper confirmed 0 g. At 10:11 it checked in
  250 g lighter, with no report. The meal had `weighed_grams` 250 but counted as 0 g, that same
  check-in got another 250 g, and the round was empty.
- **Should the round ask for a refill when no hopper holds a whole meal?** The lions' two feeders held
  3000 g each. Their stop had `short_grams` 2000 and no `refills`, though one refill would have mended
  it. At 12:50 one gave its 3000 g. Only then were refills listed, and a keeper was refused as
  `no_more_today`.
- **How late may a write be retried?** README.md calls a retry with an `idempotency-key` safe, and
  gives no limit.
  - A hand feed of 150 g with an `at` counted once when it was retried after 23 hours, but twice after
    26, since a key is kept for a day.
  - Kim's order for 400 g ran out at 09:15. Lee confirmed it as 0 g, and took a new one. Kim's retry
    at 09:21 still got the first answer, 201 and `on_order`. Only its `ends` shows that it's stale, so
    both keepers could give 400 g.
