# Holiday Feeder Rations

This is an HTTP service for a zoo where a few keepers cover a holiday with the help of automatic
feeders. A nutritionist sets each enclosure's daily ration, and the service divides it into meals at
varied times and places. Feeders check in every minute to get orders and to report what they gave.
The service moves missed food to feeders that work, and subtracts what's given by hand. Keepers get
a round that lists what needs a person.

A meal that nobody has reported counts as eaten, so a lost report doesn't feed the animals twice.
[NOTES.md](NOTES.md) has the rules that must always hold, and the details that this page leaves out.

## Running it
Build the server and start it, with your own time zone as `ZONE`.

    stet build
    ZONE=Europe/London \
      NUTRITIONIST_TOKENS=nina:a-long-secret-for-nina \
      KEEPER_TOKENS=kim:a-long-secret-for-kim,lee:a-long-secret-for-lee \
      tmp/main

It listens on `HOST` and `PORT` (127.0.0.1:8080), answers to the names in `HOSTS`, and keeps its data
in the folder `DATA` (data/).

This example needs bash, `curl`, `jq` and a server with no data yet. Its feeding hours begin at
midnight, so a meal is due whenever you run it from 07:00 to 21:00 in that zone. Each answer is shown
after `#`, with `…` for an id or a time.

In another shell, Nina sets the otters' ration, and Kim installs their feeder.

    api() { curl -s -H "Authorization: Bearer $1" "127.0.0.1:8080$2" "${@:3}"; }
    NINA=a-long-secret-for-nina KIM=a-long-secret-for-kim

    OTTERS=$(api $NINA /enclosures --json '{"name": "Otters", "ration": {
      "daily_grams": 1000, "max_meal_grams": 250, "meals_per_day": 4,
      "min_gap_minutes": 60, "opens": "00:00", "closes": "23:59"}}' | jq -r .id)
    KEY=$(api $KIM /enclosures/$OTTERS/feeders \
      --json '{"location": "pond", "capacity_grams": 5000}' | jq -r .key)

The feeder checks in with 600 g in its hopper, and gets an order for 250 g.

    ANSWER=$(api $KEY /check-in --json '{"hopper_grams": 600}')
    echo "$ANSWER"
    # {"order":{"meal":"…","grams":250,"finish_by":"…"},"unconfirmed_meals":[],"unknown_meals":[]}

It drops the food and reports the meal. It gets no new order, since the gap between meals has begun.

    MEAL=$(echo "$ANSWER" | jq .order.meal)
    api $KEY /check-in \
      --json '{"hopper_grams": 350, "dispensed": [{"meal": '$MEAL', "grams": 250}]}' | jq -c .
    # {"order":null,"unconfirmed_meals":[],"unknown_meals":[]}

Kim gives 150 g by hand, which leaves 600 g of the day's ration.

    api $KIM /enclosures/$OTTERS/hand-feeds --json '{"grams": 150}' | jq -c '{status, counted_grams}'
    # {"status":"confirmed","counted_grams":150}
    api $KIM /enclosures/$OTTERS | jq -c '{counted_grams: .today.counted_grams, owed_grams}'
    # {"counted_grams":400,"owed_grams":600}

The hopper holds only 350 g of that, so the round asks for the rest by hand, and for a refill.

    api $KIM /round | jq -c '.stops[] | .name, .feed_by_hand, .refills'
    # "Otters"
    # {"short_grams":250,"next_meal":{"not_before":"…","grams":250}}
    # [{"feeder":"…","location":"pond","hopper_grams":350,"add_grams":4650}]

## Routes
Amounts are whole grams, and only a hopper's weight may be sent below 0. A nutritionist may do all
that a keeper may. A refusal is `{"error": code, "message": …}`. Staff can send an `idempotency-key`
header to retry a write safely. A retry can't show a new feeder's key again, so if that's lost, remove
the feeder and install it anew.

| Route | Who | What it does |
|-|-|-|
| `POST /enclosures`, `PUT /enclosures/:id` | nutritionist | Sets a `name` and a `ration`. A change applies at once |
| `GET /enclosures` | keeper | Lists enclosures and their rations |
| `GET /enclosures/:id` | keeper | Shows today's meals, what's owed and the next planned meal |
| `GET /enclosures/:id/days/:date` | keeper | Shows any day's meals and totals |
| `POST /enclosures/:id/feeders` | keeper | Installs a feeder, and shows its `key` just once |
| `GET /enclosures/:id/feeders` | keeper | Lists feeders as `working`, `empty`, `jammed`, `silent` or `unreliable` |
| `PUT /feeders/:id` | keeper | Moves a feeder to an `enclosure` and a `location`, and shows it as it's now listed |
| `POST /feeders/:id/serviced` | keeper | Puts an `unreliable` feeder back in use |
| `PUT /feeders/:id/scale` | keeper | Trusts a feeder's scale to within `tolerance_grams`, from 0 to 10,000,000 |
| `DELETE /feeders/:id/scale` | keeper | Stops trusting it |
| `DELETE /feeders/:id` | keeper | Removes a feeder, and revokes its key |
| `GET /round` | keeper | Lists `stops`, each with its `feed_by_hand`, `over_grams`, `refills`, `repairs`, `unconfirmed_meals` and `disputed_meals` |
| `POST /enclosures/:id/meals` | keeper | Takes an order for a meal to give by hand within 15 minutes |
| `PUT /enclosures/:id/meals/:meal` | keeper | Says how many `grams` a meal came to, and perhaps `at` what time, or corrects that |
| `POST /enclosures/:id/hand-feeds` | keeper | Records `grams` that were given without an order, now or `at` a time |
| `POST /check-in` | feeder | See below |

A new name is refused as `name_taken` if it matches another enclosure's. Names are shown as typed,
but compared without case, white space at either end, or the invisible characters U+00AD, U+200B to
U+200D, U+2060 and U+FEFF, and with each run of white space as one space.

## For keepers
A *usual meal* is `daily_grams / meals_per_day`, and *crumbs* are up to a twentieth of that.

### Feeding by hand
When the round says to feed by hand, take the order first, give its `ordered_grams`, and then confirm
it. The order stops a feeder or another keeper from giving the same food. The round's `next_meal` is
the earliest order that you could take. Until then, an order is refused as `too_soon`, or as
`no_more_today` if there's none today.

The gap runs from your first confirmation. So if you confirm late, send `at`, the time when you gave
the food, as in `{"grams": 3000, "at": "2027-03-01T09:05:00Z"}`. That becomes the meal's `ends`, from
which the gap runs, and a later confirmation with `at` corrects it. `at` must lie between the order
and now, and at most 6 hours past the midnight that ends the order's day. Any other time, or one on a
feeder's meal or a hand feed, is refused as `bad_time`. On a later day, a first confirmation without
`at` is refused as `time_needed`, unless it's for 0 grams.

You can **top up** a small meal without waiting out its gap, though a feeder can't. The meals whose
gaps are still running, yesterday's too, must all have reached their `ends`, and together come to
under half a usual meal. The order is for what's owed, up to `max_meal_grams` less those meals, and
it starts its own gap.

A stop has `over_grams`, the whole excess, only when today's counted grams are over the ration by
more than crumbs. Look for a mistyped amount.

### Scales
A trusted scale is a second witness. Once you give a feeder a tolerance, as in
`{"tolerance_grams": 20}`, each meal that it's ordered from then on gets `weighed_grams`. That's how
far the hopper's weight fell from the order to the first check-in that reports the meal, or comes at
or after its `finish_by`. The field is absent if the weight rose by more than the tolerance, or the
feeder was serviced in between.

A meal is *at odds* while its feeder's report and its weight differ by more than the tolerance, and
that makes the feeder `unreliable`. Service the feeder to put it back in use.

### What a meal counts as
Whatever part of an order doesn't count is freed for another meal.

| Who has reported it | It counts as | Unless a trusted scale disagrees |
|-|-|-|
| Nobody | Its order | If its weight is over the order by more than the tolerance, it counts as the weight, and is still `unconfirmed`. |
| Only a keeper | The keeper's amount | If it's weighed after the latest confirmation, at more than the tolerance over that amount, it counts as the weight, and is `disputed`. |
| Only its feeder | The feeder's amount | If it's at odds, it counts as the larger of that and the weight, and is `disputed`. |
| Both, in either order | The larger amount | If it's at odds, it counts as the keeper's amount, but at least the smaller of the feeder's amount and the weight less the tolerance. |

A day adds up its `disputed` meals as `disputed_grams`. To settle one, look at what the animals got,
and confirm the meal, even if the amount is the same as before.

### Overruns
A feeder's meal is an *overrun* while its `feeder_grams` or `counted_grams` is over one and a half
times its order. The feeder is then `unreliable` in that enclosure until you service it, however old
the meal is and however late the news came. If the cause is an amount that a keeper mistyped, correct
that instead. A correction can't undo an overrun that the feeder itself reported.

### Moving a feeder
Send both fields, as in `{"enclosure": "<id>", "location": "mound"}`. The feeder keeps its key,
capacity, tolerance and last check-in, so nothing changes on the machine. Name the enclosure that
it's already in to correct just its `location`. A move to another that has 20 feeders is refused as
`too_many_feeders`.

Its meals stay with the enclosure that they were ordered for, and are still reported and weighed
there. That includes one that's `on_order`, so **let it finish that meal before you carry it off.**

## For feeders
A feeder checks in every minute, with its key as a bearer token. It sends:

    {"hopper_grams": 3750, "jammed": false, "dispensed": [{"meal": "…", "grams": 250}]}

The answer is:

    {"order": {"meal": "…", "grams": 250, "finish_by": "…"}, "unconfirmed_meals": [], "unknown_meals": []}

- A scale may drift, so `hopper_grams` can be as low as -10,000,000. Below 0, it's treated and shown
  as 0.
- `order` is usually null, and is never sent twice. Finish it by `finish_by`, which is 2 minutes
  away, and drop whatever is left then.
- Report a meal only once it's over, and repeat the report until a check-in is answered.
- `unconfirmed_meals` are the feeder's overdue reports, even from before a move. Report 0 grams only
  if it's certain that nothing was dispensed, since that can free the food for another meal. If it's
  unsure, say nothing.
- `unknown_meals` are reports that were ignored because the meal isn't this feeder's.

## Limits
The service only knows what's in its record.
- A hand feed that nobody enters isn't counted, and nor is food that leaves a hopper between meals.
- If a feeder is moved with an order open and drops that food next door, the service can't tell. A
  keeper has to record it there as a hand feed.
- A keeper's order that's given after midnight counts for the day before, so the animals can eat
  more than a ration in one calendar day.
- Food that someone adds or takes out while a meal is waiting to be weighed can hide a fault, or
  look like one. So mark a feeder as serviced if you open it then.

It can miss a feeder's fault.
- A keeper's 0 g doesn't lower a feeder's report, unless the meal is at odds.
- Missed meals don't add up across days, so at one meal a day they never make a feeder unreliable.
- A feeder is asked only for today's and yesterday's overdue reports.
- A feeder's late report can undo an overrun that its scale saw, if a keeper had already confirmed
  the meal. Say that a keeper confirms 0 g of a 250 g order, the scale then sees 600 g, and the feeder
  later reports 250 g. The meal then counts as 250 g, and the feeder is back in use the next day.

Its plans aren't always the best ones.
- Meals avoid the last feeder used only within a day.
- Hoppers that hold just over the meal size limit can leave a shortfall, though they hold the ration.
  That shortfall is on the round.
- No refill is listed when each hopper has its share, even if none holds a whole meal.

It doesn't catch every repeat.
- An idempotency key lasts a day, and a retry gets the first answer, even if that's stale.
- Names that differ by look-alike letters don't match, such as a Cyrillic "о" for a Latin "o".

## What's proved and what's tested
`stet prove` checks the proofs, and `stet test --scripts` runs the tests. The proofs are about the
service's record, so the limits above apply to them too.

**These are proved for every route,** including any that's added later.
- No order is over the meal size limit, or takes its day's counted grams over the ration.
- An order keeps the gap after the food on record for its day and the days either side, unless it's
  a keeper's top-up within the limits above.
- A meal stays on record. Only its own feeder says what was dispensed, and that never goes down.
- A meal is weighed at most once, and a weight alone never frees food or confirms a meal.
- After news of an overrun, its feeder gets no order for that enclosure until it's serviced or the
  meal is no longer an overrun.
- A feeder gets orders only for the enclosure where it stands, and no enclosure is given a 21st.
- No enclosure is given a name that matches another's.

**These are proved of the functions behind today's routes,** so a new route isn't held to them.
- A meal counts as the table above says. Its weight is the hopper's fall since the order.
- Each order is a new meal in today's record, and is never for crumbs.
- An accepted hand feed goes on record, and so does an accepted report on a feeder's own meal.
- A confirmation changes only the meal that it names, and its `at` becomes that meal's end.
- For a ration that can be served, a keeper's next meal is the earliest that the rules allow, and as
  large as they allow then.
- A move changes no meal, and one that's refused changes nothing.
- A stop lists at least the food that the working hoppers lack, and any excess over the ration, unless
  those are crumbs. It lists today's and yesterday's overdue and disputed meals.

**Everything else is only tested.** That includes these.
- Routes pass on the request and show the answer, and local dates and hours are worked out rightly.
- Each route refuses those who may not call it. The store also checks at every change that the
  caller's role allows it, and that there are at most 1,000 enclosures.
- A retry, a race or a crash neither loses an order nor repeats it.
- Feeders serve the whole ration on a good day, at varied times and places.
- Good check-ins are accepted, and a meal's id is unique and leads back to its day.
- No gap reaches past the next day, where an order wouldn't see it.
- Other faults take a feeder out of use, and a servicing or a correction puts it back.
- A servicing cancels a weighing, and a new tolerance doesn't affect one.
- A moved feeder is still asked for its reports, and gets no order while it has one open elsewhere.
- The round looks up the right hoppers, has every stop, and lists refills and repairs.
- The right names match, and older data is read as NOTES.md says.

The tests in src/scenes/ run the server on a simulated clock, disk and network. Those in
src/feeding.tests play whole days with faults, and are judged by what the animals really got.
test/run.stet runs the built server with 1,000 enclosures and 20,000 feeders.
