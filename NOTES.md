# Notes

## Rules that must always hold

1. Liquid carried out of one tank enters the next with the same contents.
2. No metal or additive appears or vanishes unaccounted, and volumes balance in whole milliliters.
   What last remained, less what evaporated, plus what entered and was corrected, equals what
   remains, left and spilled.
3. Evaporation and readings move only water, and never empty a tank or raise an ingredient past
   2,000,000 mg/L. How much evaporates doesn't depend on how many entries divide the time.
4. A late test result applies from the moment it was sampled, in that tank and all those downstream,
   just as if it had been entered on time. It changes no estimate from before its sample. What
   evaporates and what's in doubt follow the ledger as it now stands, however late anything was
   recorded.
5. Just the entries that aren't void have an estimate, and each starts from the one before it in its
   tank.
6. Nothing that was recorded is lost or counted twice, even when people record at once or retry.
7. No result is accepted at the instant of a top-up or a drain in its tank, nor the reverse, even
   when people record at once. Void entries don't count.
8. Every batch that isn't void is on exactly one of the lists `out_of_range=true` and
   `out_of_range=false`. It's on the first just when one of its steps is out of range or in doubt.
9. Following a recommendation never overfills a bath, and leaves nothing out of range or due. This
   outranks rounding to `pour_step_ml`, which changes nothing but a recommendation's `add`.
10. A recipe that was accepted always has a recommendation. So a change to the solver has to keep
    every fresh fill that it found before.
11. Under a recipe that's accepted now, a recommendation pours no ingredient that has no range.
12. Only engineers set rates, only operators record work, and only the laboratory enters results.
13. Only the admin can list the accounts, and no list shows a token.
14. No read ignores a parameter of its query.
15. With `SQL_POOL` at 4 or more, no long write delays a read or a new token, even its own
    account's.

## Other rules

Neither SPEC.md nor README.md gives these.

- In each tank a batch mixes in what it brought, consumes, and then drags out. Whatever is then over
  the capacity spills. It brings nothing into its first tank, and what leaves its last is gone.
- A refusal, like a tank's bath, goes by what evaporation has left at its own time. An `at` in the
  future shows the bath as it would be if nothing more were recorded.
- The part of a milliliter goes on counting while evaporation is stopped.
- Drag-out is rounded once for each step, to the nearest milliliter, with halves going up.
- An estimate that's exactly on a limit is in range.
- At one instant, recipes come first, then top-ups, drains and readings, then samples, and then
  batches. Within each of those, the order is that of recording. A tank's first recipe has no start.
- Instants are compared to the microsecond. `same_time` comes after a record's refusals with 400,
  404 and 422, and before its others with 409.
- A time in the future is refused. So is a top-up that wouldn't have fitted at its time, a drain of
  more than there was, and a sample from an empty tank. No state of a bath refuses a batch.
- An `at` that's left out is when the server begins on the write. If many writes are waiting behind
  one from far back, that can be minutes after it was sent.
- If a late record or a void makes a later entry impossible, that entry stands, and shows the
  difference as `spilled` or `short_ml`. A reading of a tank that turns out to have been empty puts
  that much water in it, and one that would be too concentrated stops where evaporation would.
- A step that emptied its tank isn't put in doubt by a later result or reading.
- The volume that a step arrived to, by which a reading doubts it, is after evaporation and before
  the liquid that its batch brought.
- An entry that isn't a step has an empty `in_doubt`, as it has an empty `out_of_range`.
- A void entry stays in the ledger and counts for nothing. A batch is voided whole. Batches that
  aren't void have different names, so a lot that's run again needs a new one.
- A recommendation is one whole, and is for the bath at its `at`: it's safe once the drain and all
  of its pours are done. The drain is the first of none, 5%, 10% and so on for which unrounded pours
  are found that leave nothing due, rounded up to a milliliter but never past `max_drain_percent`.
- The fresh fill that a recipe needs is in whole milliliters, whatever its pour steps. It isn't
  saved, and is worked out again for each recommendation.
- A recipe gets 422 with the first of these codes that applies: `unknown_ingredient`,
  `level_too_high`, `not_a_supply`, `unknown_solution`, `no_range` and `no_fresh_fill`. `no_range`
  names one supply and one ingredient, even if several lack a range.
- A key of `pour_step_ml` that couldn't be any solution's name, such as `Water`, gets 400.
- Any number of results can share an instant, and each casts its own doubt. A page of batches with
  more than about a million doubts in all is refused, and needs a smaller `limit`.
- A bad query gets its 400 after any 401 or 403, and before the 404 for a tank, an entry or a batch
  that isn't there. The query of a POST or of `/healthz` isn't looked at.
- A plant has at most 100 ingredients, a tank 100,000 liters, a recipe 20 ranges and 20 supplies, a
  top-up 20 pours, and a batch 10,000 wafers and 50 steps.
