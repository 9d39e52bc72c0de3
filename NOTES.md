# Notes

## Open questions about the spec
None.

## Rules that must always hold
1. No cross is scheduled before both parents are available, and both are growing in that season.
2. Inheritance fractions are exact. Every fraction in the table is true of any one plant grown by the
   printed jobs.
3. Selecting a gene combination that the parents can't produce is an error, and one that they can
   produce is never refused.
4. Lines are shared when their ancestry and selections both match, and only then.
5. If I sow what the plan says, I get the plants that I wanted with at least the confidence that I
   asked for.
6. The plan never has me sow seed that it didn't have me harvest, or use plants that it didn't have
   me keep.
7. A `#` that touches the end of a name, or a `)`, never silently drops part of my program.
8. A program gives the same plan, or the same mistake at the same place, whichever kinds of space it's
   written with.
9. Every plantlet is planted in the season that it arrives, and each batch is just what I ordered,
   from donors that the plan had me keep in the season that they were cultured.
10. No doubled plant is het.
11. A program that was accepted before there were doubled haploids or closed seasons gives the same
    plan, even if it uses `double`, `doubling`, `culture`, `closed` or `in` as a name. This yields
    only to the entries for related parents, to rule 14's labels, and to the refusal of `)#` and of a
    confidence below 1%. A program that's still accepted keeps its counts and seasons.
12. No job falls in a closed season.
13. Whichever seasons are closed, I get all the plants that I wanted, as early as they can be had.
14. A line labelled like `Resistant:2` is an ancestor of Resistant.

## Other rules
- `A x B` isn't the same line as `B x A`, since the mother gives the cytoplasm.
- Markers tell 0, 1 and 2 copies apart before flowering, so a plant is selected and crossed in the
  same season.
- A crossed or selfed line is made once, in the first season in which all its parents can be growing,
  and its seed is stored without loss. Plants last one season, so a line is sown and selected again
  in each season that needs it.
- A doubled line has one batch for each season that needs it, with donors of its own. A batch counts
  as a sowing, so one that can't fall short takes no part of the risk. The plan gives no warning
  that batches are different plants.
- A batch may be in culture during a closed season, but the lab doesn't hold it any longer for that.
  So its own season and its donors' both have to be open, and so on back if the donors are doubled too.
  Otherwise the batch and its donors are put off together, and so is a cross that needs the batch.
- "Selected later" is judged for a whole doubled line, and not for each batch. The owner has settled
  this. So if only one batch's offspring are selected, varying donors give one plantlet each in the
  line's other batches too.
- At the start of a statement, `doubling`, `culture` and `closed` are names if `=` follows, and
  otherwise settings. Likewise, `per =` starts a definition even straight after the confidence.
- A wanted line is grown in the first season that it can be. Lines that nothing wanted depends on
  aren't grown, but their mistakes are still errors.
- Each use of a line has plants of its own, including the wanted plants and each side of `A x A`.
- The whole plan's risk is split equally among the sowings that could fall short. Each sowing gets
  the fewest seeds that meet its part, so the plan's real chance can be above the confidence.
- Selections match if they ask the same of each gene, in any order or grouping. `A` and `het A` don't
  match, even where they'd keep the same plants, and nor do `A` and no selection.
- In a backcross, the recurrent parent gives the pollen. It counts as an ancestor if it includes all
  the plants of a generation that was bred from, so `Wild` does where `Wild then select A` was crossed.
  But an unselected BC2 isn't an ancestor of a BC2's offspring if that was selected in both generations.
- A line belongs to the first statement that declares, defines or wants either that very line,
  selection included, or a line bred from it. A too-large mistake gives that statement's name and place.
- A shared line goes by its first name. One with no name is labelled after the statement that it
  belongs to, and numbered down the table, as in `Rust:2` or `want:1`.
- Parents count as related by README.md's three conditions alone, even where a selection for another
  gene has the plan take one seed from each plant.
- The confidence covers only the genes that are selected.
- A confidence that's out of range is refused at its statement, however large it is. One that isn't a
  plain decimal, such as `-5%` or `.5%`, is refused at the number, like any other percentage.
- A line, and so a comment, ends at any of Unicode's line breaks, including a CR by itself.
- Only the first mistake is reported, and then no plan is printed. A word that a `#` cuts short is
  reported at the `#`, even if it's wrong in another way too, as in `line x#7`. So is a stray `)#`.
- After `but found`, a single character that's outside ASCII and isn't a letter has its code, even `×`.
- A step is repeated up to 100 times, other counts go up to 10^18, a sowing that could fall short
  keeps up to a billion plants, and brackets nest up to about 1,000 deep. Beyond those it's an error.
  A line's plantlets, over all its batches, are one count. The seasons that a plan reaches have no limit,
  and nor has the time that it takes to work out.
