# Notes

## Rules that must always hold
The store's rules, in src/rules/, cite these by number and name.

1. **Ration.** The service never orders food that would take an enclosure past its daily ration,
   counting what was dispensed, what was given by hand and what is still on order.
2. **Unconfirmed meals.** A meal that nobody has reported counts as eaten in full, and is never sent
   again. A weight alone never frees food, and never confirms a meal.
3. **Meal size.** No order is over the meal size limit, even to make up a shortfall. Nor is a top-up
   together with the meals whose gaps it falls in.
4. **Gap.** No meal is ordered until the minimum gap has passed since the animals may last have
   eaten, except a keeper's top-up. When a confirmation says when a meal was given, the gap runs from
   that time, even across midnight.
5. **Scales.** An ordered meal that a trusted scale has weighed counts as at least its weight less
   the tolerance, and that food starts a gap, unless a keeper says otherwise. While its feeder hasn't
   reported it, the keeper has to say so after the weighing.
6. **Overruns.** After an overrun, whoever saw it, a feeder gets no order for that enclosure until
   it's serviced or the amount is corrected.
7. **Round.** No enclosure goes hungry unnoticed: food that its feeders can't deliver is on the
   keepers' round. So is an enclosure that's over today's ration by more than crumbs, and every
   disputed meal of today or yesterday.
8. **Roles.** Only a nutritionist sets a ration, and a feeder speaks only for its own meals.
9. **Places.** A feeder stands in one enclosure at a time, and gets new orders only for that one. A
   move that's refused changes nothing.
10. **Room.** No enclosure has more than 20 feeders.
11. **Names.** No enclosure is given a name that matches another's.

## Other rules
These add to what SPEC.md and README.md say.

Rations
- A ration is refused if it couldn't be served on a good day. Its meals have to hold its grams. Its
  feeding hours have to hold the gaps and 5 minutes for each meal, and 24 hours the overnight gap too.
- A ration's day is the zoo's calendar day, and its feeding hours don't cross midnight.
- Food that was really given or dispensed is always recorded, even past the ration, and the service
  then orders no more that day. Lowering a ration works the same way. An order that has gone out
  can't be called back.
- A ration of 0 grams is a fast, or an empty enclosure. Enclosures aren't deleted.
- Crumbs are let go: no meal is added for them, no keeper is called, and no order is that small. So a
  hopper's last crumbs aren't served.

Gaps
- The gap runs from the latest time that a meal may have been served. For a feeder that's its
  `finish_by`. For a keeper's order that's still to be confirmed, it's when the order runs out. A
  confirmation with no `at` leaves it there if the clock has been set back to before the order.
- A keeper's order that stands at 0 grams hasn't been given, whatever was said before, so the next
  confirmation of food counts as its first.
- Any food starts a gap, however little. A meal that's confirmed as 0 grams doesn't.

Orders and reports
- A shortfall makes the remaining meals larger, up to the limit, and then adds meals. It doesn't
  carry over to the next day.
- A meal comes from one feeder: if possible one that holds all of it, and then not the last one used.
- Low hoppers add meals too, if that gets the whole ration out in time. A meal is made as large as it
  can be if an even share would strand food in the hoppers.
- A keeper's order is as large as the limits allow. It can be taken from `opens` until 15 minutes
  before midnight, whether or not the feeders work.
- Half a usual meal isn't rounded: with 1,001 grams in 4 meals, 125 grams can be topped up. A top-up
  is one of the `meals_per_day`.
- A keeper gets the earliest order, even a top-up whose own gap leaves no time for the rest. That
  rest stays on the round, but can't be ordered.
- A hand feed can be dated up to 48 hours back. It isn't one of the `meals_per_day`.
- Of a feeder's reports on a meal the largest stands, and of keepers' the latest.
- While an order is open, only its holder can confirm it. A `bad_time` is refused ahead of that.

Weighing
- A meal keeps the tolerance that its feeder had when it was ordered.
- A meal is weighed once, however many days later, and before that check-in can get an order. A rise
  of up to the tolerance is a weight of 0.
- It's never weighed if its feeder got another order first, which takes a clock that was set back.

Feeders and the round
- A feeder is silent after 5 minutes without a check-in.
- It's unreliable after two meals that are unconfirmed or under half their order. That lasts until
  it's serviced, the day ends, or later reports show that the meals were served.
- One meal at odds keeps it unreliable even once a keeper has settled the meal. Short of a servicing,
  that lasts until the meal's day ends, or a later report on that meal agrees with the scale.
- Servicing settles no meal. It forgives the feeder exactly the meals that had already been ordered,
  whatever the clock showed, and even if their reports come afterwards.
- A hopper needs a refill if it holds less than a day's ration divided by the working feeders, unless
  it's 90% full or its feeder is silent.
- The round starts with the enclosures that can be fed by hand soonest. It lists today's shortfalls,
  and yesterday's unconfirmed meals as well as today's. A stop that's over its ration sorts with
  those that need no feeding.
- A shortfall is what the planned meals won't give, if each has to wait a minute for its feeder to
  check in. It can be too high, since it counts on no further meal that may turn out to fit.

Moving a feeder
- A move isn't a servicing. Only a feeder's meals for the enclosure where it now stands can make it
  unreliable, and they do so again if it's moved away and back.
- A moved feeder gets no order while it has one open for another enclosure, so a meal that's due may
  wait up to 2 minutes longer. Until it next checks in, its new enclosure doesn't count on that
  order's food.

Older data
- Enclosures that were saved with matching names may each keep theirs, exactly as it is. Any other
  spelling is a rename, and is refused if it still matches.
- A weight that was saved before weights could dispute a keeper's amount is taken to have come before
  any confirmation.
- An overrun that was saved before overruns were listed lapses at midnight, unless it's reported or
  confirmed again.
- A meal that was saved before servicings were counted is forgiven by any counted servicing, or by an
  older one whose time is after the order.

Sizes
- There are at most 1,000 enclosures, each with 200 recorded meals a day. A ration has at most 48
  meals and a gap of 12 hours. An amount is at most 10 tonnes, and a name 200 bytes.
- Records of meals are kept for good, under their local date. Changing `ZONE` doesn't move them.
