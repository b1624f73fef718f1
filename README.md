# What the Wafers Carry Over

An HTTP service that tracks metal and additives through a chip plant's plating baths. Operators
record batches, top-ups, drains and readings of the level, and the laboratory enters measurements.
From the engineers' rates it estimates every bath, recommends a dose, a partial replacement or a
fresh fill, and lists the batches that probably met a bath while it was out of range, or that a
failed test or a low reading puts in doubt. Anything can be recorded late, and the estimates from
then on are worked out again, in the tanks downstream too.

## Running it

It needs an empty database on Postgres 14 or later, named by `DATABASE_URL`, and creates its own
tables. It listens on `HOST` and `PORT`, or 127.0.0.1:8080. Several copies can share the database.
Stop any that are from before evaporation before you set a rate or record a reading, since they'd
ignore the one and fail on the other. A copy from before pour steps doesn't show them or round to them.
One from before `no_range` and `same_time` accepts a recipe that lacks a range, and gives 500 for a
result that ties with a top-up or a drain.

```sh
stet build
export ADMIN_TOKEN=$(openssl rand -hex 16)
tmp/main &
```

The admin may do every role's job, so this example uses just that token.

```sh
api() { curl -sS "127.0.0.1:8080$1" -H "Authorization: Bearer $ADMIN_TOKEN" ${2:+--json "$2"}; echo; }

api /ingredients '{"name": "copper"}'
api /solutions '{"name": "copper-80", "mg_per_l": {"copper": 80000}}'
api /tanks '{"name": "plate", "capacity_ml": 100000, "recipe": {
  "level": {"low_ml": 80000, "target_ml": 90000},
  "drag_out_ml_per_wafer": 4,
  "ranges": {"copper": {"low": 36000, "target": 40000, "high": 44000}},
  "consumption": {"copper": {"mg_per_wafer": 5, "mg_per_amp_hour": 1185}},
  "supplies": ["water", "copper-80"]}}'
api /tanks '{"name": "rinse", "capacity_ml": 20000, "recipe": {
  "level": {"low_ml": 10000, "target_ml": 18000}, "drag_out_ml_per_wafer": 4}}'

api /tanks/plate/top-ups '{"at": "2026-12-01T06:00:00Z",
  "add": [{"solution": "water", "ml": 45000}, {"solution": "copper-80", "ml": 45000}]}'
api /tanks/rinse/top-ups '{"at": "2026-12-01T06:00:00Z", "add": [{"solution": "water", "ml": 18000}]}'
api /batches '{"name": "lot 1", "wafers": 25, "steps": [
  {"tank": "plate", "amp_hours": 12.5, "at": "2026-12-01T08:00:00Z"},
  {"tank": "rinse", "amp_hours": 0, "at": "2026-12-01T08:10:00Z"}]}'

# A result comes in for a sample from before that batch.
api /tanks/plate/measurements '{"mg_per_l": {"copper": 35000}, "sampled_at": "2026-12-01T07:30:00Z"}'
api '/batches?out_of_range=true'   # lot 1, with too little copper in "plate"
api /tanks/plate/recommendation    # a dose of copper-80, as much as there's room for
```

## The API

Everyone who's signed in can read everything but the accounts. Volumes are whole milliliters,
concentrations are mg/L with up to three decimals, and times are RFC 3339. An `at` that's left out
means now. A write that's repeated with the same `Idempotency-Key` header within a day is done once.
Lists take `limit` (up to 100) and `after`, which is the last page's `next`.

| POST | Role | Body |
|-|-|-|
| `/accounts` | `admin` | `name`, `role`. A `yield_engineer` only reads |
| `/accounts/:id/token` | `admin` | Returns a new token, and ends the last one |
| `/ingredients` | `engineer` | `name` |
| `/solutions` | `engineer` | `name`, `mg_per_l`. `water` is there from the start |
| `/tanks` | `engineer` | `name`, `capacity_ml`, `recipe` |
| `/tanks/:tank/recipes` | `engineer` | `recipe`, `at` |
| `/tanks/:tank/top-ups` | `operator` | `add` (a list of `solution` and `ml`), `at` |
| `/tanks/:tank/drains` | `operator` | `ml` or `"all": true`, `at` |
| `/tanks/:tank/readings` | `operator` | `ml`, `at`. See "Evaporation and readings" |
| `/batches` | `operator` | `name`, `wafers`, `steps` (a list of `tank`, `amp_hours` and `at`) |
| `/tanks/:tank/measurements` | `laboratory` | `mg_per_l`, `sampled_at` |
| `/KIND/:id/void` | As for KIND | Takes back one of the `recipes`, `top-ups`, `drains`, `readings`, `batches` or `measurements` |

| GET | Shows |
|-|-|
| `/accounts` | Each account's `id`, `name` and `role`, in order of id. It's for the admin alone |
| `/ingredients`, `/solutions`, `/tanks` | What the engineers have set up |
| `/tanks/:tank?at=` | The estimated bath, what's out of range, and the recipe in force |
| `/tanks/:tank/recommendation?at=` | Its `at`, an `action` (`nothing`, `dose`, `partial_replacement` or `fresh_fill`), its `reasons`, the `drain_ml`, and then what to `add`. See "Pours that can be measured" |
| `/tanks/:tank/entries?from=&to=`, `/entries/:id` | The ledger, with what evaporated, entered, was corrected or consumed, left, spilled and remained |
| `/batches?out_of_range=true&tank=&from=&to=&name=` | The batches that have a step which fits. Each filter is optional. See "Holding and releasing lots" |
| `/batches/:id` | What a batch consumed and carried in each tank |

Each of those answers 400, with the parameter's name as its `field`, if the query has a name that the
route doesn't take, or a name with no value. An empty `after` is allowed, and means the first page.

A recipe has these fields, and needs only the first two.

| Field | Meaning |
|-|-|
| `level` | `target_ml`, and the `low_ml` below which the bath is out of range |
| `drag_out_ml_per_wafer` | What each wafer carries out |
| `evaporation_ml_per_hour` | The water that the bath loses, from 0 to 100,000 with up to three decimals. The default is 0 |
| `ranges` | Each ingredient's `low`, `target` and `high`. A contaminant has a target of 0 |
| `consumption` | Each ingredient's `mg_per_wafer` and `mg_per_amp_hour` |
| `supplies` | The solutions that may be recommended. All that they hold needs a range. The default is water |
| `pour_step_ml` | For any of the supplies, the step that it's measured in, from 1 to 100,000. The default is `{}` |
| `act_at_percent` | A bath is due once anything is more than this much of the way from target to limit. The default is 50 |
| `max_drain_percent` | The most that a partial replacement drains. The default is 50 |

A recipe is refused with 422 and `no_range` if a supply holds more than 0 mg/L of an ingredient that
has no range. The reply's `field` names the supply and the ingredient, as in `acid-98.acid`. Any
solution can still go in a top-up. **If such a recipe is stored from an older build, replace it.** It
stays in force, and that supply can be recommended in place of water.

A result can't share its tank and instant with a top-up or a drain, since the records couldn't say
which came first. Whichever is recorded second, however late, is refused with 409 and `same_time`,
and needs an earlier or later time. Void entries don't count, and all other ties are allowed. A tie
that an older build stored keeps its order, with the sample last. If the sample really came first,
void the result and enter it again for an earlier time.

Writes take turns. One that's dated far back holds up the rest while the later entries are worked
out again, and is given up after ten minutes. That goes at roughly 11,000 entries a second with five
ingredients, and 700 with a hundred. Reads and the routes for accounts go on meanwhile, as long as
`SQL_POOL`, the number of connections to the database, is at least 4. The default is 16. So an
account can be shut out during its own write: its old token gets 401 as soon as it's replaced, and
the write that had begun is still saved as that account's.

## Pours that can be measured

With a `pour_step_ml` of `{"water": 500, "copper-80": 100}`, a recommendation pours water in
multiples of 500 mL and `copper-80` in multiples of 100. A supply that isn't named has a step of
1 mL, and a name that isn't one of the recipe's `supplies` is refused with 422 and `not_a_supply`.

Each pour in `add` is rounded to the nearest multiple of its step, with halves going up, and one that
rounds to 0 is left out. The steps are those of the recipe in force at the recommendation's `at`.
`drain_ml` isn't rounded, and a top-up of any whole number of milliliters can still be recorded.

Rounding never overfills the tank or leaves the bath due. If the nearest multiples would, each pour
in turn takes its nearest multiple, or else the one on its other side, if the plan then fits and
leaves nothing due. A pour for which neither will do isn't rounded.

## Evaporation and readings

Water evaporates at the rate of the recipe in force, so the level falls and concentrations rise. It
goes in whole milliliters: the exact total since the tank was last empty or read, rounded down. It
stops rather than take the last milliliter or raise an ingredient past 2,000,000 mg/L, and what it
couldn't take isn't owed later. Each estimate's `evaporated_ml` is for the time since its tank's
previous entry.

A reading sets the volume to its `ml`. The difference is taken to be water, and is the estimate's
`corrected_ml`, which is negative if water was missing. A reading is refused with 409 and the first
code that applies: `overfill` above the capacity, `empty_tank` if the tank was empty, or
`too_concentrated` if it would raise an ingredient past 2,000,000 mg/L.

These have limits:
- A leak looks like evaporation unless it's recorded as a drain.
- A large correction shifts concentrations that a test had already set, so take a sample with it.
- Record a fresh fill's drain as `all`, since the level keeps falling.

## Holding and releasing lots

Each step of a batch shows `out_of_range`, which comes from the estimate of its own time, and
`in_doubt`, which comes from the tests and the reading after it. That's a list such as
`[{"ingredient": "copper", "measurement": 17}, {"reading": 19}]`, sorted by ingredient and then by
the result's id, with any reading last. A step can have both.

- A result *fails* for each ingredient that it gives outside the range in force in its tank when it
  was sampled. A value on a limit, or with no range, doesn't fail.
- That puts *in doubt* every step in that tank before the sample, back to whichever is later: the
  last result there that gave that ingredient and was sampled at an earlier time, or the last entry
  that left the tank empty. With neither, it goes back to the start.
- A reading with a negative `corrected_ml` looks back in its tank to the previous reading, or to the
  last entry that left the tank empty if that's later. A step between them is in doubt if the volume
  that it arrived to, plus that `corrected_ml`, is under the `low_ml` of the step's own time.
- Readings and results don't end each other's doubt.
- Doubt stays in that tank, and changes no estimate or recommendation. It follows late records and
  voids.

`/batches?out_of_range=true` lists the batches with a step that's out of range or in doubt, and
`tank`, `from` and `to` are then about that step. `false` lists those with no such step, in any tank
or at any time, and the other filters choose among them as they do with no `out_of_range`.

The lists have limits:
- Doubt takes in good lots too, since a test or a reading doesn't say when the bath went bad.
- It misses a bath that went bad and recovered between two tests.
- A reading only doubts the level, and not the concentrations that the missing water would have
  raised.
- A later result or reading can move a lot to the other list, and so can a late record or a void. A
  lot that has run since its bath's last test is on the `false` list before any test has vouched for
  it.

## What's proved, and what's tested

A proof covers the calls that return, and can't see what a SQL statement does. So the arithmetic is
proved, the database checks what's stored, and tests cover the way between them.

### Proved

**Of one event,** in any bath:
- A top-up adds just its pours. A drain takes what it asks for, and a batch drags out and consumes
  what the rates say, or else all that there is. Only a new recipe changes the recipe.
- What a tank held, less what evaporated, plus what entered and was corrected, equals what remains,
  left and spilled, in whole milliliters, and no more remains than fits. Each ingredient balances to
  the nanogram too, counting what was consumed, unless the event is a measurement.
- Liquid leaves and spills with the bath's concentrations, to the nanogram below.
- A measurement sets the concentrations that it gives, and changes no other, nor the volume.
- Only a reading corrects the volume. One that fits in the tank moves only water, and sets the volume
  to its `ml`, but stops short of raising an ingredient past 2,000,000 mg/L.
- A batch's step names just the ways in which the estimate was out of range as it arrived, once its
  liquid had mixed in, or when it had consumed its share.

**Of evaporation,** from one moment to a later one:
- It takes only water: the whole milliliters of the exact total, or as many as it can without taking
  the last or raising an ingredient past 2,000,000 mg/L. With a rate of 0 it takes none.
- The part of a milliliter that's left over is kept, until the tank is empty or read. So working it
  out in two stretches of time gives the same bath as in one.
- Each event meets the bath as evaporation has left it at the event's own time.

**Of working the estimates out again,** given the entries and baths that the database returns:
- Entries compare by their time, and at one instant by their kind, as NOTES.md lists them.
- Each estimate follows from what last remained in its tank and when, the part of a milliliter that
  was left over, the latest recipe, and exactly the liquid that its batch last carried out.
- Every estimate that differs is passed on to be saved, and none from before the changed entry is.
- The change is followed into each tank that a batch goes on to, until the database returns no more
  entries for those tanks.

**Of a recommendation,** for the bath and the supplies that the database returns for the tank:
- It's for the moment that was asked for, or else the one that it shows, and counts evaporation up
  to then.
- It's to do nothing exactly when the bath isn't due, and so never when it's out of range.
- Otherwise its plan pours only the supplies, fits in the tank, and leaves the bath in range with
  nothing due, whatever the pour steps are.
- Each pour is rounded to the nearest multiple of its step, and left out if that's 0, whenever the
  plan then fits and leaves nothing due.
- A recipe is only saved if it has a range for every ingredient that its supplies hold, and under
  such a recipe no plan pours an ingredient that has no range.
- A dose drains nothing, a partial replacement no more than `max_drain_percent`, and a fresh fill
  everything. No plan was found for any of the smaller drains that are tried.
- A recipe is only saved once a fresh fill has been found that fits its tank, and a recipe with a
  fresh fill has a recommendation whatever the tank comes to hold. That a saved recipe keeps its
  fill, once it's read back or the program has changed, is only tested.

The solver, which chooses the pours, isn't proved. Its plans fit and leave nothing due because a
proved check runs on every call, before and after rounding.

**Of roles:** apart from the admin, only an engineer can change a recipe, only an operator can record
a top-up, drain, reading or batch, and only the laboratory can enter a result. That each of them and
the admin is let in is only tested. So are finding a token's role, and who may void, set things up
or list the accounts.

**Of queries:** no GET in the table succeeds until its query has been checked. Which names and values
that check refuses is only tested, on every route.

### Checked at run time

The database refuses any commit, from this service or another program, unless:
- Just the entries that aren't void have an estimate.
- Each estimate starts from what remained after the one before it in its tank, or from what was
  measured, and balances in milliliters and in each ingredient's nanograms. Evaporation adds no
  water, and only a reading corrects any.
- Each step of a batch brings in just what the step before it carried out, and the first nothing.
- A batch's steps lead to each other in order of time, and are void together or not at all.
- Each entry sorts by its own kind, and isn't dated after it was recorded.
- No result is added at the instant of a top-up or a drain in its tank, nor the reverse.
- An entry or a batch changes only by being voided, and only once. Ingredients, solutions and tanks
  never change, and none of these or an account is deleted.

Those checks don't know the rates or the ranges, so they'd pass an estimate that balances but used
the wrong recipe or time. A replay also checks that the entries reach it in order, and fails
otherwise.

### Only tested

- That the solver finds a plan where there is one, and so drains little. It's compared with every
  possible plan for a small tank, and with known plans for up to six ingredients in tanks of any
  size. Its search has a limited number of tries, so with many ingredients in a tank of a few liters,
  or with very narrow ranges, it can still drain more than it has to, or refuse a recipe.
- Which pours are rounded, and which way, when the nearest multiples won't do. They're tried one
  at a time, so a pour can stay unrounded where moving several together would have worked.
- That pour steps change no action or drain, and no estimate or list of batches.
- That recipes which are accepted today keep their fresh fill. The tests have drawn ones, and some
  that only one of the solver's methods can fill.
- That the queries return the right entries, bath and recipe, that a change is replayed from the
  right place, and that the replies show what's stored. For these the server is compared with a
  plain model of three tanks and two ingredients, on records and voids sent in any order. That
  covers every entry's estimate, each tank at past times, the search for batches with its filters,
  each refusal's code, and each recommendation, which is carried out in the model. So that
  evaporation doesn't depend on how late anything was recorded is tested, and not proved.
- Which steps are in doubt, and that each batch is on just the right one of the two lists. Both are
  worked out in SQL, and are compared with that model too.
- Retries, crashes, and people recording at once.
- That no write delays a read or a new token. Each kind is held at its commit while those are called.
