# Notes

## Open questions about the spec
- **Is the confidence for the whole plan, or for each sowing?** It's taken to be for the whole plan,
  since five sowings at 95% each can all succeed as seldom as 77% of the time.
- **Is `A x B` the same line as `B x A`?** It's taken not to be, since the mother gives the cytoplasm.
- **How are genes seen?** It's assumed that markers tell 0, 1 and 2 copies apart before flowering,
  so a plant is selected and crossed in the same season.
- **How much seed does a plant give?** The spec doesn't say. The defaults of 20 from crossing and 100
  from selfing are guesses, which a breeder should check.

## Rules that must always hold
1. No cross is scheduled before both parents are available, and both are growing in that season.
2. Inheritance fractions are exact.
3. Selecting a gene combination that the parents can't produce is an error, and one that they can
   produce is never refused.
4. Lines are shared when their ancestry and selections both match, and only then.
5. If I sow what the plan says, I get the plants that I wanted with at least the confidence that I
   asked for.
6. The plan never has me sow seed that it didn't have me harvest, or use plants that it didn't have
   me keep.
