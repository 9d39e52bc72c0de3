# Notes

## Rules that must always hold
1. No cross is scheduled before both parents are available, and both are growing in that season. No
   job falls in a closed season.
2. Inheritance fractions are exact. Every fraction in the table is true of any one plant grown by the
   printed jobs, and no doubled plant is het.
3. Selecting a gene combination that the parents can't produce is an error, and one that they can
   produce is never refused.
4. Lines are shared when their ancestry and selections both match, and only then.
5. If I follow the plan, I get all the plants that I wanted with at least the confidence that I asked
   for, and as early as they can be had, whichever seasons are closed.
6. The plan has me use only seed that I had or harvested, plants or donors that I kept in that season,
   and batches that I ordered. Each batch is just what I ordered, and is planted in the season that it
   arrives.
7. A `#` that touches the end of a name, or a `)`, never silently drops part of my program.
8. A program gives the same plan, or the same mistake at the same place, whichever kinds of space it's
   written with.
9. A line labelled like `Resistant:2` is an ancestor of Resistant.

## Other rules
- A line that nothing wanted depends on isn't grown, but its mistakes are still errors.
- Selections match if they ask the same of each gene, in any order or grouping. `A` and `het A` don't
  match, even where they'd keep the same plants, and nor do `A` and no selection.
- In a backcross, the recurrent parent gives the pollen. It has to include all the plants of a
  generation that was bred from, so `Wild` will do where `Wild then select A` was crossed. But an
  unselected BC2 won't do for a BC2's offspring if that was selected in both generations.
- A line belongs to the first statement that declares, defines or wants either that very line,
  selection included, or a line bred from it. A too-large mistake gives that statement's name and
  place. A line with no name is labelled after it and numbered down the table, as in `Rust:2` or
  `want:1`, and one with several goes by its first.
- "Selected later" is judged for a whole doubled line, and not for each batch. So if only one batch's
  offspring are selected, varying donors give one plantlet each in the line's other batches too.
- The lab doesn't hold a batch any longer for a closed season. If its donors are doubled too, their
  own donors' season also has to be open, and so on back.
- Parents count as related by README.md's three conditions alone, even where a selection for another
  gene has the plan take one seed from each plant.
- At the start of a statement, `doubling`, `culture` and `closed` are names if `=` follows, and
  otherwise settings. Likewise, `per =` starts a definition even straight after the confidence.
- A confidence that's out of range is refused at its statement, however large it is. One that isn't a
  plain decimal, such as `-5%` or `.5%`, is refused at the number, like any other percentage.
- A line, and so a comment, ends at any of Unicode's line breaks, including a CR by itself.
- Only the first mistake is reported, and then no plan is printed. A word that a `#` cuts short is
  reported at the `#`, even if it's wrong in another way too, as in `line x#7`. So is a stray `)#`.
- After `but found`, a single character that's outside ASCII and isn't a letter has its code, even `×`.
