# Notes

## Open questions about the spec

- **Should a failed test cast doubt on the batches just before its sample?** The spec says that a
  result applies from the moment it was sampled, so earlier batches are judged by the estimate of
  their own time and aren't listed. A tank's ledger shows which batches came before a sample.
- **Do baths change while they stand?** The spec names only batches, top-ups and drains, so there's
  no evaporation or ageing. A test corrects concentrations, and never the volume.

## Rules that must always hold

1. Liquid carried out of one tank enters the next with the same contents.
2. Volumes balance in whole milliliters, and no metal or additive appears or vanishes unaccounted.
3. A recommended dose never overfills a bath or pushes another ingredient out of range.
4. A late test result applies from the moment it was sampled, in that tank and all those downstream,
   just as if it had been entered on time. Nothing earlier changes.
5. A batch is listed for the yield engineers exactly when a bath was estimated to be out of range
   while the batch was in it.
6. Nothing that was recorded is lost or counted twice, even when people record at once or retry.
7. Only engineers set rates, only operators record work, and only the laboratory enters results.
