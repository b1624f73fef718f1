# Reviews

## 2027-01-09, second review, at f9c506c

One more bug was found, which delays callers but loses nothing. The program hasn't changed since the
first review, below, so that one's bug is still open, and is the worse of the two. Cases start as
they do there: README.md's example as far as its top-ups, in `plate`, on 2026-12-01.

### Bug: a token can't be replaced while that account's late record is worked out

**Input.** From 08:00, record 5,000 batches a minute apart, each of 1 wafer with 50 steps in `plate`
at 0 amp-hours. Follow each with a top-up of 2 mL each of water and `copper-80`, which makes 255,000
entries. A `laboratory` account enters copper at 39,000, sampled at 07:30, which takes 16 s. A second
after that's sent, the admin posts to `/accounts/:id/token` for that same account.

**The right answer** is a new token at once, and 401 for the old one from then on. README.md says of
such a write that "reads and the routes for accounts go on meanwhile, as long as `SQL_POOL` … is at
least 4". This is also the only way to shut out someone who is entering bad records.

**The program** doesn't answer until the result is saved, 15 s later, and the old token still reads
the plant's records meanwhile. Such a write may take up to ten minutes. Replacing another account's
token during a long write took 0.03 s.

Reads can then stop too. With `SQL_POOL=4`, that one call made `GET /tanks/plate` wait 14 s, where
it takes 0.01 s without it. With the default pool, 13 such calls at once, as retries might be, made it
wait 13 s.

### For the owner to decide

README.md or NOTES.md allows each of these, but they could hurt a user. A lot is 25 wafers at 12.5
amp-hours.

1. **Dumping a bath at its failed sample's time releases its lots.** A lot runs at 08:00, and is held
   by copper at 30,000, sampled at 09:00. A drain of `all` and a fresh fill are then recorded for
   09:00. The lot moves to the `out_of_range=false` list, and the result is applied to the new bath,
   which is told to drain 9,000 mL and add 19,000 mL of `copper-80`. With only the drain recorded, the
   result is refused with `empty_tank` if it comes second, so the lot is never held.
2. **A change of recipe hides a bad bath.** A lot runs at 08:00. From 08:30 copper's range is 28,000,
   32,000 and 36,000, and nothing is drained or added. Copper at 30,000 is sampled at 08:35. The lot
   needed 36,000, but is on the `false` list, since only the new range judges the result. A reading,
   by contrast, is judged by the `low_ml` of the step's own time.
3. **Rounding can ask for the same fresh fill again and again.** Let `plate` hold 90,100 mL, with a
   `max_drain_percent` of 0. Add a range of 4, 5 and 6 for `accel`, and the supply `accel-5`, with
   5,000 mg/L and a step of 50. The fill is 44,910 mL of water, 45,000 of `copper-80` and 100 of
   `accel-5`. That's in range but due, so the next advice is to drain all 90,010 mL and pour just the
   same, and so is the one after. With the default of 50, it's to drain 4,501 mL of the new bath, once.
4. **A reading just after a test overrules it.** Copper at 40,000 is sampled at 08:00, and a reading
   at 08:01 finds 80,000 mL. The bath then shows 45,000 and `too_high`, and is told to add 10,000 mL
   of water. By the test, that takes it to 35,556, which is out of range. README.md says to take a
   sample with a reading, but one that's taken a minute before it doesn't help.
5. **A tank that's wrongly estimated to be empty can't be read or tested.** With a drag-out of 400
   typed for 4, nine lots empty `plate` on paper. A reading of 89,000 mL and a result of 30,000 are
   then both refused with `empty_tank`, though they're what would show the mistake.
6. **Advice for a batch's own time can't always be recorded at that time.** Copper at 35,000 is
   sampled at 07:30, and a lot runs at 08:00. The dose for 08:00 is 10,100 mL of `copper-80`. As a
   top-up at 08:00, it comes before the lot, and gets `overfill`.

### What was tried, with nothing wrong

- Upgrades from the builds at 1a8aacb, 3209445, e8e811d and 356436f. Each accepted 870 to 1,213 drawn
  recipes, and all of those still have a recommendation. Tanks' contents and a retry's answer were
  kept. An old and a new copy then took late records and voids side by side, with no 500.
- A plant of 14 tanks that grew to 222,000 entries, with evaporation, late results, readings and
  recipes. Writes took about 10 ms throughout, and the slowest search took 0.5 s.
- A backup of that plant, restored and given a late result, which answered as the original did. Also
  losing the database's connection during a replay and retrying, and starting a copy during one.
- The solver's time, on 1,100 drawn recipes with up to 20 ranges, some of no width, and on supplies
  with 100 ingredients. The slowest took 1 s. Also a replay through 450 of the largest top-ups.
- An `Idempotency-Key` reused on another tank, route, body, account and token. Repeated fields and
  filters, odd numbers and lots' names, and paging one entry at a time from before year 0.

## 2027-01-09, at 79eb18f

One bug was found. Each case starts from README.md's example, as far as its two top-ups at 06:00.
Entries are for `plate` unless another tank is named, and all times are on 2026-12-01.

### Bug: a chemical is recommended in place of water

This happens when a supply has an ingredient that the recipe gives no range for, such as one that
the laboratory doesn't test. The recipe is accepted, and nothing warns of it.

**Input.** Add the ingredient `acid`, and the solution `acid-98` with `{"acid": 1800000}`. The first
recipe of `plate` also has an `evaporation_ml_per_hour` of 1,000, and its `supplies` are
`["acid-98", "copper-80", "water"]`. Ask for the recommendations for 05:00 and for 12:10.

**The right answer** is a `fresh_fill` of 45,000 mL each of water and `copper-80`, and then a `dose`
of 6,166 mL of water, or else to refuse the recipe. Only water has gone, water is a supply, and
nothing in the recipe asks for acid. Those are the answers when `water` is listed before `acid-98`,
and no page gives the order of `supplies` a meaning.

**The program** recommends a `fresh_fill` of 45,000 mL of `acid-98` and 45,000 mL of `copper-80`,
and a `dose` of 6,166 mL of `acid-98`. After that dose the bath has gone from no acid to
123,320 mg/L, and its `out_of_range` is empty.

Listing water first isn't enough. Take `accel-5` with `{"accel": 5000, "copper": 1000}`, the supplies
`["water", "copper-80", "accel-5"]`, and a `consumption` of just `{"accel": {"mg_per_wafer": 1}}`. The
fresh fill is then 5 mL of water, 44,431 mL of `copper-80` and 45,565 mL of `accel-5`.

### For the owner to decide

README.md or NOTES.md allows each of the first six, but they could hurt a user.

1. **A dose that's recorded at its sample's time is asked for again.** Copper at 37,700 is sampled at
   07:30, and the dose of 5,175 mL is recorded for 07:30 too. The sample counts as coming after the
   dose, so for 08:00 the advice is 4,825 mL more.
2. **Correcting a drain can empty the tank.** A drain of 89,000 mL and then a fresh fill are recorded
   for 08:00. The drain is voided, and recorded again for 08:00 as `all`. It now comes after the
   fill, and the tank shows 0 mL.
3. **Rounding can leave a drain that does no good.** Give `rinse` a copper range of 0, 0 and 100 and
   a step of 5,000 for water, and let it hold 20,000 mL with copper at 52. The advice is a
   `partial_replacement` that drains 1,000 mL and adds nothing, so copper stays at 52. The next is a
   `dose` of nothing. NOTES.md's open question only mentions the dose.
4. **A pour can stay unrounded though a multiple is safe.** With the steps
   `{"water": 500, "copper-80": 100}`, a reading of 95,610 mL and then copper at 43,800, the dose is
   4,390 mL of water. 4,000 mL fits and ends in range, but is passed over for leaving the bath due,
   which a nearest multiple may do. On this tank 2 of 373 drawn plans had an unrounded pour. With up
   to six ingredients in tanks from 5 liters up, and steps of 1 to 1,000 mL, about a quarter did.
5. **A lot is released though a reading shows that its bath was too strong.** A batch runs at 08:00,
   and a reading at 08:10 finds 80,500 mL. Copper is then 44,669, over its limit of 44,000, but the
   lot is on the `out_of_range=false` list.
6. **A test after a dose clears the lots from before the dose.** A batch runs at 08:00, 10,000 mL of
   `copper-80` is added at 08:10, and copper at 38,000 is sampled at 08:20. That means about 33,300
   before the dose, under the limit of 36,000, but the lot is on the `false` list.
7. **A mistyped filter is ignored.** `/batches?out-of-range=false` and `/batches?out_of_range=` give
   200 and every batch, bad ones included. A mistyped field in a body gets 400.
8. **A write whose token is replaced while it waits** may get 503, "timed out before it started",
   where 401 would say why. Nothing is saved for it. One that the server had begun on is saved.

### What was tried, with nothing wrong

- A separate model of the estimates, both kinds of doubt and the two lists: 17 drawn plants with
  4,900 entries, recorded late, tied and voided, by one caller or by eight at once.
- 2,200 recommendations for plausible baths, each checked exactly with and without steps, and each
  drain compared with an exact solver's answer for the next smaller one. Also 1,500 recipes of up to
  19 ingredients that were built from a known fill. None was refused, and none drained needlessly.
- Every role and a stranger on each kind of write, 30 retries at once, 60 top-ups racing for the same
  room, and a kill during a long replay, with the retry sent to two copies.
- Times from year 0 to 9999, odd names and numbers, and pages of the largest top-ups.
- A history of 166,000 entries. A result from before them all took 14 s, and reads took at most
  0.3 s. Writes that waited three minutes behind late results were all saved.
