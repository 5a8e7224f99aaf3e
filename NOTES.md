# Notes

## Open questions
- **Should a keeper be stopped from going over the ration?** Not as built. Food that was really
  given or dispensed is always recorded, even past the ration, and the service then orders no more
  that day. Lowering a ration works the same way. An order that has gone out can't be called back.
- **Do some animals need feeding hours that cross midnight?** A ration's day is the zoo's calendar
  day, and its feeding hours lie within that day.
- **Should a shortfall carry over to the next day?** It doesn't, since that would exceed the next
  day's ration.

## Rules that must always hold
1. The service never orders food that would take an enclosure past its daily ration, counting what
   was dispensed, what was given by hand and what is still on order.
2. A meal that nobody has confirmed counts as eaten in full, and is never sent again.
3. No meal that the service orders is over the meal size limit, even to make up a shortfall.
4. No meal is ordered until the minimum gap has passed since the animals may last have eaten.
5. No enclosure goes hungry unnoticed: food that its feeders can't deliver is on the keepers' round.
6. Only a nutritionist sets a ration, and a feeder speaks only for its own meals.
