# What the Wafers Carry Over

This is an HTTP service for a chip plant's plating baths. Each batch of wafers uses up some of a
bath, and carries a little of it into the next tank. The laboratory only tests a bath now and then,
so the service estimates what every bath holds in between. It answers two questions:

- **What does this bath need?** It recommends a dose, a partial replacement or a fresh fill.
- **Which batches should be held?** It lists those that probably met a bath while it was out of
  range, or that a failed test or a low reading puts in doubt.

Engineers give each tank a *recipe*, which has its ranges and the rates at which batches wear it.
Operators record top-ups, drains, readings of the level, and batches, which are also called *lots*.
A batch has a *step* for each tank that it goes through. The laboratory enters measurements, which
are the *results* of its tests. Each of those records is an *entry* in a tank's ledger, and has an
*estimate* of what it did to the bath. Anything can be recorded late, and the estimates from then on
are worked out again, in the tanks downstream too.

NOTES.md lists the rules that must always hold, and AGENTS.md says where things are in the code.

## Running it

You need Stet and Postgres 14 or later, and for the example curl 7.82 or later. From this folder,
these lines start the service and wait until it's ready:

```sh
export ADMIN_TOKEN=$(openssl rand -hex 16)
stet run &
until curl -sf 127.0.0.1:8080/healthz; do sleep 1; done
```

If `DATABASE_URL` isn't set, `stet run` starts a Postgres of its own, and says which folder has the
data. To use your own, set it to an empty database, in which the service creates its tables. Several
copies of the service can share one database. It listens on `HOST` and `PORT`, or 127.0.0.1:8080.

### An example

This sets up a plating tank and a rinse, fills them, and runs a lot through both. A result then
comes in late, and shows that the bath had too little copper. Run it in the same shell, on a new
database. The admin may do every role's job, so it uses just that token.

```sh
api() { curl -sS "127.0.0.1:8080$1" -H "Authorization: Bearer $ADMIN_TOKEN" ${2:+--json "$2"}; echo; }

api /ingredients '{"name": "copper"}'
api /solutions '{"name": "copper-80", "mg_per_l": {"copper": 80000}}'
api /tanks '{"name": "plate", "capacity_ml": 100000, "recipe": {
  "level": {"low_ml": 80000, "target_ml": 90000},
  "drag_out_ml_per_wafer": 4,
  "ranges": {"copper": {"low": 36000, "target": 40000, "high": 44000}},
  "consumption": {"copper": {"mg_per_wafer": 5, "mg_per_amp_hour": 1185}},
  "supplies": ["water", "copper-80"]}}'
api /tanks '{"name": "rinse", "capacity_ml": 20000, "recipe": {
  "level": {"low_ml": 10000, "target_ml": 18000}, "drag_out_ml_per_wafer": 4}}'

api /tanks/plate/top-ups '{"at": "2026-12-01T06:00:00Z",
  "add": [{"solution": "water", "ml": 45000}, {"solution": "copper-80", "ml": 45000}]}'
api /tanks/rinse/top-ups '{"at": "2026-12-01T06:00:00Z", "add": [{"solution": "water", "ml": 18000}]}'
api /batches '{"name": "lot 1", "wafers": 25, "steps": [
  {"tank": "plate", "amp_hours": 12.5, "at": "2026-12-01T08:00:00Z"},
  {"tank": "rinse", "amp_hours": 0, "at": "2026-12-01T08:10:00Z"}]}'

# A result comes in for a sample from before that batch.
api /tanks/plate/measurements '{"mg_per_l": {"copper": 35000}, "sampled_at": "2026-12-01T07:30:00Z"}'

api '/batches?out_of_range=true'
api '/tanks/plate/recommendation?at=2026-12-01T09:00:00Z'
```

The last two calls each answer on one line, which is spread out here. The first says to hold lot 1,
because it met too little copper in `plate`:

```json
{"items": [{"id": 1, "name": "lot 1", "wafers": 25, "steps": [
  {"id": 3, "tank": "plate", "at": "2026-12-01T08:00:00.000Z",
   "out_of_range": [{"problem": "too_low", "ingredient": "copper"}], "in_doubt": []},
  {"id": 4, "tank": "rinse", "at": "2026-12-01T08:10:00.000Z",
   "out_of_range": [], "in_doubt": []}]}]}
```

The second recommends a dose of `copper-80`, which is as much as there's room for:

```json
{"at": "2026-12-01T09:00:00.000Z", "action": "dose",
 "reasons": [{"problem": "too_low", "ingredient": "copper"}],
 "drain_ml": 0, "add": [{"solution": "copper-80", "ml": 10100}]}
```

Once the dose has been poured, an operator records that `add` as a top-up. To stop the service, run
`kill $!`.

## If you've run an older build

A new plant can skip this section. The service brings an older build's database up to date as it
starts, but two kinds of old record need your attention:

- **Replace any recipe whose supply holds an ingredient that has no range.** Such a recipe is
  refused now, but a stored one stays in force, and that supply can be recommended in place of
  water.
- **Check any result that shares its tank and instant with a top-up or a drain.** Such a tie is
  refused now, but a stored one keeps its order, with the sample last. If the sample really came
  first, void the result and enter it again for an earlier time.

An older copy that's still running on the same database falls short in these ways:

- One from before evaporation ignores its rate, and fails on a reading. Stop it before you set a
  rate or record a reading.
- One from before pour steps doesn't show them or round to them.
- One from before `no_range` and `same_time` accepts a recipe that lacks a range, and gives 500 for
  a result that ties with a top-up or a drain.

## The API

Each call sends an account's token, as the example does. Everyone who's signed in can read
everything but the accounts. Volumes are whole milliliters, concentrations are mg/L with up to three
decimals, and times are RFC 3339. An `at` that's left out means now. A write that's repeated with
the same `Idempotency-Key` header within a day is done once. Lists take `limit` (up to 100) and
`after`, which is the last page's `next`.

| POST | Role | Body |
|-|-|-|
| `/accounts` | `admin` | `name`, `role`. A `yield_engineer` only reads |
| `/accounts/:id/token` | `admin` | Returns a new token, and ends the last one |
| `/ingredients` | `engineer` | `name` |
| `/solutions` | `engineer` | `name`, `mg_per_l`. `water` is there from the start |
| `/tanks` | `engineer` | `name`, `capacity_ml`, `recipe` |
| `/tanks/:tank/recipes` | `engineer` | `recipe`, `at` |
| `/tanks/:tank/top-ups` | `operator` | `add` (a list of `solution` and `ml`), `at` |
| `/tanks/:tank/drains` | `operator` | `ml` or `"all": true`, `at` |
| `/tanks/:tank/readings` | `operator` | `ml`, `at`. See "Evaporation and readings" |
| `/batches` | `operator` | `name`, `wafers`, `steps` (a list of `tank`, `amp_hours` and `at`) |
| `/tanks/:tank/measurements` | `laboratory` | `mg_per_l`, `sampled_at` |
| `/KIND/:id/void` | As for KIND | Takes back one of the `recipes`, `top-ups`, `drains`, `readings`, `batches` or `measurements` |

| GET | Shows |
|-|-|
| `/accounts` | Each account's `id`, `name` and `role`, in order of id. It's for the admin alone |
| `/ingredients`, `/solutions`, `/tanks` | What the engineers have set up |
| `/tanks/:tank?at=` | The estimated bath, what's out of range, and the recipe in force |
| `/tanks/:tank/recommendation?at=` | Its `at`, an `action` (`nothing`, `dose`, `partial_replacement` or `fresh_fill`), its `reasons`, the `drain_ml`, and then what to `add`. See "Pours that can be measured" |
| `/tanks/:tank/entries?from=&to=`, `/entries/:id` | The ledger, with what evaporated, entered, was corrected or consumed, left, spilled and remained |
| `/batches?out_of_range=true&tank=&from=&to=&name=` | The batches that have a step which fits. Each filter is optional. See "Holding and releasing lots" |
| `/batches/:id` | What a batch consumed and carried in each tank |

Each of those reads answers 400, with the parameter's name as its `field`, if the query has a name
that the route doesn't take, or a name with no value. An empty `after` is allowed, and means the
first page.

A recipe has these fields, and needs only the first two.

| Field | Meaning |
|-|-|
| `level` | `target_ml`, and the `low_ml` below which the bath is out of range |
| `drag_out_ml_per_wafer` | What each wafer carries out |
| `evaporation_ml_per_hour` | The water that the bath loses, from 0 to 100,000 with up to three decimals. The default is 0 |
| `ranges` | Each ingredient's `low`, `target` and `high`. A contaminant has a target of 0 |
| `consumption` | Each ingredient's `mg_per_wafer` and `mg_per_amp_hour` |
| `supplies` | The solutions that may be recommended. All that they hold needs a range. The default is water |
| `pour_step_ml` | For any of the supplies, the step that it's measured in, from 1 to 100,000. The default is `{}` |
| `act_at_percent` | A bath is due once anything is more than this much of the way from target to limit. The default is 50 |
| `max_drain_percent` | The most that a partial replacement drains. The default is 50 |

A recipe is refused with 422 and `no_range` if a supply holds more than 0 mg/L of an ingredient that
has no range. The reply's `field` names the supply and the ingredient, as in `acid-98.acid`. Any
solution can still go in a top-up.

A result can't share its tank and instant with a top-up or a drain, since the records couldn't say
which came first. Whichever is recorded second, however late, is refused with 409 and `same_time`,
and needs an earlier or later time. Void entries don't count, and all other ties are allowed.

Writes take turns. One that's dated far back holds up the rest while the later entries are worked
out again, and is given up after ten minutes. That goes at roughly 11,000 entries a second with five
ingredients, and 700 with a hundred. Reads and the routes for accounts go on meanwhile, as long as
`SQL_POOL`, the number of connections to the database, is at least 4. The default is 16. So an
account can be shut out during its own write: its old token gets 401 as soon as it's replaced, and
the write that had begun is still saved as that account's.

## Pours that can be measured

With a `pour_step_ml` of `{"water": 500, "copper-80": 100}`, a recommendation pours water in
multiples of 500 mL and `copper-80` in multiples of 100. A supply that isn't named has a step of
1 mL, and a name that isn't one of the recipe's `supplies` is refused with 422 and `not_a_supply`.

Each pour in `add` is rounded to the nearest multiple of its step, with halves going up, and one
that rounds to 0 is left out. The steps are those of the recipe in force at the recommendation's
`at`. `drain_ml` isn't rounded, and a top-up of any whole number of milliliters can still be
recorded.

Rounding never overfills the tank or leaves the bath due. If the nearest multiples would, each pour
in turn takes its nearest multiple, or else the one on its other side, if the plan then fits and
leaves nothing due. A pour for which neither will do isn't rounded.

## Evaporation and readings

Water evaporates at the rate of the recipe in force, so the level falls and concentrations rise. It
goes in whole milliliters: the exact total since the tank was last empty or read, rounded down. It
stops rather than take the last milliliter or raise an ingredient past 2,000,000 mg/L, and what it
couldn't take isn't owed later. Each estimate's `evaporated_ml` is for the time since its tank's
previous entry.

A reading sets the volume to its `ml`. The difference is taken to be water, and is the estimate's
`corrected_ml`, which is negative if water was missing. A reading is refused with 409 and the first
code that applies: `overfill` above the capacity, `empty_tank` if the tank was empty, or
`too_concentrated` if it would raise an ingredient past 2,000,000 mg/L.

## Holding and releasing lots

Each step of a batch shows `out_of_range`, which comes from the estimate of its own time, and
`in_doubt`, which comes from the tests and the reading after it. That's a list such as
`[{"ingredient": "copper", "measurement": 17}, {"reading": 19}]`, sorted by ingredient and then by
the result's id, with any reading last. A step can have both.

- A result *fails* for each ingredient that it gives outside the range in force in its tank when it
  was sampled. A value on a limit, or with no range, doesn't fail.
- That puts *in doubt* every step in that tank before the sample, back to whichever is later: the
  last result there that gave that ingredient and was sampled at an earlier time, or the last entry
  that left the tank empty. With neither, it goes back to the start.
- A reading with a negative `corrected_ml` looks back in its tank to the previous reading, or to the
  last entry that left the tank empty if that's later. A step between them is in doubt if the volume
  that it arrived to, plus that `corrected_ml`, is under the `low_ml` of the step's own time.
- Readings and results don't end each other's doubt.
- Doubt stays in that tank, and changes no estimate or recommendation. It follows late records and
  voids.

`/batches?out_of_range=true` lists the batches with a step that's out of range or in doubt, and
`tank`, `from` and `to` are then about that step. `false` lists those with no such step, in any tank
or at any time, and the other filters choose among them as they do with no `out_of_range`.

## Limits, and what to do about them

### A lot can be released or held wrongly

- **A result is judged only by the range in force when it was sampled.** So a change of range can
  release an earlier lot, which met a bath that its own range would have failed. Take a sample
  before you change a range, and date the new recipe later than that sample.
- **A test that passes after a dose says nothing of the lots before the dose, and they're
  released.** Take a sample before you dose, with an earlier time. Its result can be entered late,
  and holds those lots if it fails.
- **Doubt misses a bath that went bad and recovered between two tests,** and it takes in good lots
  too, since a test or a reading doesn't say when the bath went bad. Testing more often narrows
  both.
- **A reading only doubts the level,** and not the concentrations that the missing water would have
  raised. Take a sample with a low reading, before you add water.
- **Neither list is final.** A later result or reading can move a lot to the other list, and so can
  a late record or a void. A lot that has run since its bath's last test is on the `false` list
  before any test has vouched for it, so look again after the next test.

### An estimate can be wrong

- **A reading just after a test shifts what the test set,** since the difference is taken to be
  water that came or went after the sample. Copper that's tested at 40,000 mg/L in an estimated
  90,000 mL shows as 45,000 once a reading finds 80,000 mL. Take a sample with each reading, and
  give both the same time, since the sample then counts last. If they're already recorded, enter the
  result for the reading's time too.
- **A drain that's voided and recorded again comes after a refill of the same instant,** since those
  go in the order of recording. A drain of `all` then empties the new bath. Record the corrected
  drain for a slightly earlier time than the refill.
- **A tank that's wrongly estimated to be empty refuses readings and results,** with 409 and
  `empty_tank`. Correct the cause first. If a rate was mistyped, record the right recipe for a time
  before the first lot that it affected. Void a mistaken drain, or record a missing top-up.
- **A leak looks like evaporation,** which takes only water. Record it as a drain.

### A write can be refused unexpectedly

- **Advice for a batch's own instant may get `overfill` if it's recorded for that instant.** The
  advice counts the room that the batch's drag-out left, but a top-up of that instant comes before
  the batch. Record it for a later time.
- **A fresh fill's `drain_ml` can be more than is left,** since evaporation goes on. Record that
  drain as `all`.
- **A write whose token is replaced while it waits may get 503, and not 401.** It isn't saved, so
  send it again with the new token. Replacing a token doesn't stop a write that the server has
  already begun on, which can include a few that were next in line. Void any entry that you don't
  want.

## What's proved, and what's tested

A proof covers the calls that return, and can't see what a SQL statement does. So the arithmetic is
proved, the database checks what's stored, and tests cover the way between them.

`stet prove` checks the proofs, and `stet test --scripts` runs the tests.

### Proved

These hold of **one event,** in any bath:
- A top-up adds just its pours. A drain takes what it asks for, and a batch drags out and consumes
  what the rates say, or else all that there is. Only a new recipe changes the recipe.
- What a tank held, less what evaporated, plus what entered and was corrected, equals what remains,
  left and spilled, in whole milliliters, and no more remains than fits. Each ingredient balances to
  the nanogram too, counting what was consumed, unless the event is a measurement.
- Liquid leaves and spills with the bath's concentrations, to the nanogram below.
- A measurement sets the concentrations that it gives, and changes no other, nor the volume.
- Only a reading corrects the volume. One that fits in the tank moves only water, and sets the
  volume to its `ml`, but stops short of raising an ingredient past 2,000,000 mg/L.
- A batch's step names just the ways in which the estimate was out of range as it arrived, once its
  liquid had mixed in, or when it had consumed its share.

These hold of **evaporation,** from one moment to a later one:
- It takes only water: the whole milliliters of the exact total, or as many as it can without taking
  the last or raising an ingredient past 2,000,000 mg/L. With a rate of 0 it takes none.
- The part of a milliliter that's left over is kept, until the tank is empty or read. So working it
  out in two stretches of time gives the same bath as in one.
- Each event meets the bath as evaporation has left it at the event's own time.

These hold of **working the estimates out again,** given the entries and baths that the database
returns:
- Entries compare by their time, and at one instant by their kind, as NOTES.md lists them.
- Each estimate follows from what last remained in its tank and when, the part of a milliliter that
  was left over, the latest recipe, and exactly the liquid that its batch last carried out.
- Every estimate that differs is passed on to be saved, and none from before the changed entry is.
- The change is followed into each tank that a batch goes on to, until the database returns no more
  entries for those tanks.

These hold of **a recommendation,** for the bath and the supplies that the database returns:
- It's for the moment that was asked for, or else the one that it shows, and counts evaporation up
  to then.
- It's to do nothing exactly when the bath isn't due, and so never when it's out of range.
- Otherwise its plan pours only the supplies, fits in the tank, and leaves the bath in range with
  nothing due, whatever the pour steps are.
- Each pour is rounded to the nearest multiple of its step, and left out if that's 0, whenever the
  plan then fits and leaves nothing due.
- A recipe is only saved if it has a range for every ingredient that its supplies hold, and under
  such a recipe no plan pours an ingredient that has no range.
- A dose drains nothing, a partial replacement no more than `max_drain_percent`, and a fresh fill
  everything. No plan was found for any of the smaller drains that are tried.
- A recipe is only saved once a fresh fill has been found that fits its tank, and a recipe with a
  fresh fill has a recommendation whatever the tank comes to hold. That a saved recipe keeps its
  fill, once it's read back or the program has changed, is only tested.

The solver, which chooses the pours, isn't proved. Its plans fit and leave nothing due because a
proved check runs on every call, before and after rounding.

**Roles** are proved to keep others out. Apart from the admin, only an engineer can change a recipe,
only an operator can record a top-up, drain, reading or batch, and only the laboratory can enter a
result. That each of them and the admin is let in is only tested. So are finding a token's role, and
who may void, set things up or list the accounts.

**Queries** are proved to be checked before any GET in the table succeeds. Which names and values
that check refuses is only tested, on every route.

### Checked at run time

The database refuses any commit, from this service or another program, unless:
- Just the entries that aren't void have an estimate.
- Each estimate starts from what remained after the one before it in its tank, or from what was
  measured, and balances in milliliters and in each ingredient's nanograms. Evaporation adds no
  water, and only a reading corrects any.
- Each step of a batch brings in just what the step before it carried out, and the first nothing.
- A batch's steps lead to each other in order of time, and are void together or not at all.
- Each entry sorts by its own kind, and isn't dated after it was recorded.
- No result is added at the instant of a top-up or a drain in its tank, nor the reverse.
- An entry or a batch changes only by being voided, and only once. Ingredients, solutions and tanks
  never change, and none of these or an account is deleted.

Those checks don't know the rates or the ranges, so they'd pass an estimate that balances but used
the wrong recipe or time. A replay also checks that the entries reach it in order, and fails
otherwise.

### Only tested

Tests check each of these, and no proof does:
- The solver finds a plan where there is one, and so drains little. It's compared with every
  possible plan for a small tank, and with known plans for up to six ingredients in tanks of any
  size. Its search has a limited number of tries, so with many ingredients in a tank of a few
  liters, or with very narrow ranges, it can still drain more than it has to, or refuse a recipe.
- When the nearest multiples won't do, each pour is still rounded if it can be. They're tried one
  at a time, so a pour can stay unrounded where moving several together would have worked.
- Pour steps change no action or drain, and no estimate or list of batches.
- Recipes that are accepted today keep their fresh fill. The tests have drawn ones, and some that
  only one of the solver's methods can fill.
- The queries return the right entries, bath and recipe, a change is replayed from the right place,
  and the replies show what's stored. For these the server is compared with a plain model of three
  tanks and two ingredients, on records and voids sent in any order. That covers every entry's
  estimate, each tank at past times, the search for batches with its filters, each refusal's code,
  and each recommendation, which is carried out in the model. So it's tested, and not proved, that
  evaporation doesn't depend on how late anything was recorded.
- The right steps are in doubt, and each batch is on just the right one of the two lists. Both are
  worked out in SQL, and are compared with that model too.
- Nothing is lost or counted twice after a retry or a crash, or when people record at once.
- No write delays a read or a new token. Each kind is held at its commit while those are called.
