# Reviews

## 2027-01-07, of a83f9c5
I found three bugs, of which the first can overfeed animals. None makes an order that takes the
recorded grams past a ration.

I tried the built server, and scenes on a simulated clock. These showed no fault:
- Callers: strangers, wrong roles, revoked keys, repeated writes, and 50 races of check-ins, keepers'
  orders and moves.
- Input: odd names, dates in the years 0 and 9999, very long ids, and reports on unknown meals.
- Size: 1,000 enclosures, 20,000 feeders and 350,000 meals. The round took under 0.1 s.
- Data: a kill while a moved feeder had an order open, and a second server on the same folder, which
  is refused. A journal cut short after a clean stop is refused too. Cut after a kill, it starts
  without the lost writes, and logs the torn end.

Below, the otters get 1000 g in 4 meals of at most 400 g, with a 60-minute gap, from 08:00 to 18:00.
They have one feeder, which holds 4000 g, and its first order is for 250 g.

### Bugs
1. **A feeder stays in use after an overrun that a keeper or its scale saw.**
   - Input: the feeder drops 600 g for its 250 g order, and then either of these happens.
     - It has no tolerance. It reports 250 g, and a keeper confirms the meal as 600 g.
     - It has a tolerance of 20 g. It sends no report, and checks in at `finish_by` with
       `hopper_grams` 3400.
   - Right answer: it's `unreliable`, is in the round's `repairs`, and gets no more orders. NOTES.md
     says so of one meal "of over one and a half times its order", and that's what happens when the
     feeder reports the 600 g itself.
   - What it did: the meal counts as 600 g both times, but the feeder is `working` and in no
     `repairs`. The first round is empty, and the second lists only an unconfirmed meal. About two
     hours later the feeder is ordered 134 g. When it dropped 600 g again, the otters had had 1200 g.
     In the first case it was still `working` after the keeper confirmed that too.
2. **A day's first meal often comes from the feeder that gave the last one.** This is minor.
   - Input: lions get 5000 g in one meal a day, with a 720-minute gap. Two full feeders, A and B,
     check in and serve every order for 14 days.
   - Right answer: they take turns. NOTES.md says that a meal comes from a feeder that holds all of
     it, "and then not the last one used", and SPEC.md asks for varied locations.
   - What it did: A B B A A A B A A A A A A A. The places vary from run to run.
3. **A feeder isn't asked for a report that's overdue from before yesterday.** This is minor.
   - Input: the feeder gets an order on Monday morning, goes offline, and next checks in on Wednesday
     at 07:00 with no report.
   - Right answer: `unconfirmed_meals` has that meal. README.md says that these are the feeder's
     overdue reports, and NOTES.md limits only the round to today and yesterday. A test's title has
     the same limit for feeders, so it may be README.md that should change.
   - What it did: `unconfirmed_meals` is empty, though on Tuesday at 23:50 it has the meal. The meal
     stays `unconfirmed`, and is no longer on the round either.

### For the owner to decide
These look deliberate, but each could hurt an animal.
- **Should food that leaves a trusted hopper between meals count?** After the first meal, the weight
  fell from 3750 to 2250 g with no order. The service ordered the other 750 g, so 2500 g left the
  hopper and 1000 g was counted. The feeder stayed `working`, and the round empty. README.md weighs
  only ordered meals, but rule 9 in NOTES.md counts any food that a trusted scale saw leave.
- **Should a feeder be movable with an order open?** This is NOTES.md's open question. Moved to the
  meerkats just after the otters' order, it dropped the 250 g there and reported it. The meerkats
  got an order in that same check-in, and then their whole ration. A keeper's 0 g for the otters
  changed nothing, since the feeder and its scale agree. So the hand feed that NOTES.md suggests
  can put the meerkats' record right, but the otters stay 250 g short.
- **Should a keeper's 0 g be ignored without a trusted scale?** The feeder reported 250 g, and a keeper
  who saw the food stuck in the chute confirmed 0 g. The meal still counted as 250 g, the feeder
  stayed `working`, and the round was empty. So nothing shows that the otters went short.
- **Should food that's given after midnight count against the new day?** An order taken at 23:40 and
  given at 00:25 counts on the earlier day, and the new day is still owed its whole ration. So the
  animals can eat more than a ration in one calendar day.
