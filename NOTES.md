# Notes

## Rules that must always hold
1. The service never orders food that would take an enclosure past its daily ration, counting what
   was dispensed, what was given by hand and what is still on order.
2. A meal that nobody has reported counts as eaten in full, and is never sent again.
3. No meal that the service orders is over the meal size limit, even to make up a shortfall.
4. No meal is ordered until the minimum gap has passed since the animals may last have eaten, except
   a keeper's top-up. Together with the meals whose gaps it falls in, that's never over the meal size
   limit, and it never takes the day past its ration.
5. No enclosure goes hungry unnoticed: food that its feeders can't deliver is on the keepers' round.
6. Only a nutritionist sets a ration, and a feeder speaks only for its own meals.
7. When a confirmation says when a meal was given, the gap runs from that time, even across midnight.
8. An enclosure that's over today's ration by more than crumbs is on the round.
9. Food that a trusted scale saw leave the hopper, less its tolerance, counts against the ration and
   starts a gap, unless a keeper says otherwise.
10. A weight alone never frees food, and never confirms a meal.
11. Every disputed meal of today or yesterday is on the round.
12. A feeder stands in one enclosure at a time, and gets new orders only for that one.
13. No enclosure has more than 20 feeders.
14. A move that's refused changes nothing.
15. After an overrun, whoever saw it, a feeder gets no order for that enclosure until it's serviced
    or the amount is corrected.
16. A newly weighed meal counts as at least its weight less the tolerance, until its feeder reports
    it or a keeper confirms it after the weighing.
17. No enclosure is given a name that matches another's.

## Other rules
Rations
- A ration is refused if it couldn't be served on a good day. Its meals have to hold its grams. Its
  feeding hours have to hold the gaps and 5 minutes for each meal, and 24 hours the overnight gap too.
- A ration's day is the zoo's calendar day, and its feeding hours don't cross midnight.
- Food that was really given or dispensed is always recorded, even past the ration, and the service
  then orders no more that day. Lowering a ration works the same way. An order that has gone out
  can't be called back.
- A ration of 0 grams is a fast, or an empty enclosure. Enclosures aren't deleted.
- Enclosures that were saved with matching names may each keep theirs, exactly as it is. Any other
  spelling is a rename, and is refused if it still matches.
- Crumbs are up to a twentieth of a usual meal (`daily_grams / meals_per_day`). They're let go: no
  meal is added for them, no keeper is called, and no order is that small. So a hopper's last crumbs
  aren't served.

Meals
- The gap runs from the latest time that a meal may have been served, even across midnight. For a
  feeder that's its `finish_by`. For a keeper's order it's the confirmation's `at`, or without one,
  when they first confirm it. Until then it's when the order runs out, and it stays so if the clock
  has been set back to before the order.
- A keeper's order that stands at 0 grams hasn't been given, whatever was said before. So the next
  confirmation of food counts as its first: it sets `ends` anew, and on a later day it needs `at`.
- Any food starts a gap, however little. A meal that's confirmed as 0 grams doesn't.
- Half a usual meal isn't rounded: with 1,001 grams in 4 meals, 125 grams can be topped up. A top-up
  is one of the `meals_per_day`, like any other order.
- A keeper gets the earliest order, even a top-up whose own gap leaves no time for the rest. That
  rest stays on the round, but can't be ordered.
- A shortfall makes the remaining meals larger, up to the limit, and then adds meals. It doesn't
  carry over to the next day.
- A meal comes from one feeder: if possible one that holds all of it, and then not the last one used.
- Low hoppers add meals too, if that gets the whole ration out in time. A meal is made as large as it
  can be if an even share would strand food in the hoppers.
- A keeper's order is as large as the limits allow. It can be taken from `opens` until 15 minutes
  before midnight, whether or not the feeders work.
- A hand feed can be dated up to 48 hours back. It isn't one of the `meals_per_day`.
- Of a feeder's reports on a meal the largest stands, and of keepers' the latest. If the feeder and a
  keeper disagree, the larger counts, unless the meal is at odds.
- A report of 0 grams, from the feeder or a keeper, frees the food to be made up, unless the meal
  then counts as more by the rules on scales. Silence or an unchanged hopper weight never does.
- While an order is open, only its holder can confirm it. A `bad_time` is refused ahead of that.
  An `at` that isn't a time at all gets the same 400 as any other malformed field.

Scales
- A scale is trusted once a keeper gives its feeder a tolerance. A meal keeps the tolerance that its
  feeder had when it was ordered, and without one it's never weighed.
- A meal is weighed once, at its feeder's first check-in that reports it or comes at or after its
  `finish_by`, however many days later, and before that check-in can get an order. Its
  `weighed_grams` is the fall since the check-in that got the order, and a rise of up to the
  tolerance is 0.
- It's never weighed after a larger rise, or if the feeder was serviced in between. Nor is it if the
  feeder got another order in between, which takes a clock that was set back.
- A meal is at odds while its `feeder_grams` and `weighed_grams` differ by more than the tolerance.
  Until a keeper confirms it, it's `disputed`, and counts as the larger of the two.
- A keeper's confirmation, made before or after, settles it. It then counts as the keeper's amount,
  but at least the smaller of `feeder_grams` and `weighed_grams` less the tolerance.
- A weighed meal that nobody has reported stays `unconfirmed`. It counts as its order, or as
  `weighed_grams` if that's over the order by more than the tolerance.
- If only a keeper has reported a meal, it counts as their amount, unless it's weighed after their
  latest confirmation, at more than the tolerance over that. It's then `disputed` and counts as
  `weighed_grams`, until a keeper confirms it again or its feeder reports it. It isn't at odds. A
  weight that was saved before this was the rule is taken to have come first.

Feeders and the round
- A feeder is silent after 5 minutes without a check-in.
- Its meal is an overrun while `feeder_grams` or `counted_grams` is over one and a half times the
  order. So correcting a keeper's amount can undo one, but not one that the feeder itself reported.
- An overrun makes it unreliable until it's serviced, however old the meal and however late the news.
  One that was saved before that was the rule lapses at midnight, unless it's reported or confirmed
  again.
- It's unreliable after two meals that are unconfirmed or under half their order. That lasts until
  it's serviced, the day ends, or later reports show that the meals were served.
- It's also unreliable after one meal at odds, even one that a keeper has settled. That lasts until
  it's serviced, the meal's day ends, or a later report on that meal agrees with the scale.
- Servicing settles no meal. It forgives the feeder exactly the meals that had already been ordered,
  whatever the clock showed, and even if their reports come afterwards.
- A hopper needs a refill if it holds less than a day's ration divided by the working feeders, unless
  it's 90% full or its feeder is silent.
- The round starts with the enclosures that can be fed by hand soonest. It lists today's shortfalls,
  and today's and yesterday's unconfirmed and disputed meals. A stop that's over its ration sorts
  with those that need no feeding.
- A shortfall is what the planned meals won't give, if each has to wait a minute for its feeder to
  check in. It can be too high, since it counts on no further meal that may turn out to fit.

Moving a feeder
- A meal stays with the enclosure that it was ordered for. Wherever its feeder stands by then, it's
  reported, weighed and asked about in `unconfirmed_meals` as if there had been no move.
- A move isn't a servicing. Only a feeder's meals for the enclosure where it now stands can make it
  unreliable, and they do so again if it's moved away and back.
- A moved feeder gets no order while it has one open for another enclosure, so a meal that's due may
  wait up to 2 minutes longer. Until it next checks in, its new enclosure doesn't count on that
  order's food.

Sizes
- There are at most 1,000 enclosures, each with 20 feeders and 200 recorded meals a day. A ration has
  at most 48 meals and a gap of 12 hours. An amount is at most 10 tonnes, and a name 200 bytes.
- Records of meals are kept for good, under their local date. Changing `ZONE` doesn't move them.
