# crossplan

Compiles barley breeding expressions into season-by-season work lists. It expands each expression
into generations, shares identical lines, works out exactly what fraction of each generation will
qualify, and works backward to the seeds to sow for the confidence that you ask for.

    stet build
    tmp/main examples/rust.cross

That prints [examples/rust.plan](examples/rust.plan). With no file, it reads standard input. It
exits with 1 for a mistake in the program, 2 if it can't read its input or its arguments, and 3 if
output was lost.

## A breeding program

    genes Rph15
    line Compass
    line Wild has Rph15

    BC1 = Compass x Wild then backcross to Compass selecting Rph15
    Resistant = BC1 then self selecting fixed Rph15
    want 2 plants of Resistant

Its plan ends with:

    Season 3
      Sow 6 seeds of BC1. Select Rph15 (1/2 qualify). Keep 1 plant.
      Self BC1 (1 plant). Harvest 20 seeds of Resistant.

    Season 4
      Sow 20 seeds of Resistant. Select fixed Rph15 (1/4 qualify). Keep 2 plants.
      Done: 2 plants of Resistant.

| Statement | Meaning |
|-|-|
| `genes A, B` | The genes to follow. They're inherited independently. |
| `line Wild has A, het B from season 2` | A line that you have seed of. The genes it `has` are fixed unless marked `het`, and the others are absent. `has` and `from season` are optional. |
| `Name = EXPRESSION` | Names a line. Declare a line before you use it. |
| `want 3 plants of EXPRESSION` | What the plan has to deliver. Write one or more. |
| `confidence 95%` | The chance that the whole plan succeeds. Add `per sowing` to ask it of each sowing by itself. |
| `germination 100%` | The chance that a seed grows into a plant. |
| `yield 20 seeds per crossed plant` | The seed that one plant gives, as either parent of a cross. |
| `yield 100 seeds per selfed plant` | The seed that one plant gives by itself. |

The last four are optional, and show their defaults. `#` starts a comment, and line breaks are only
spacing. A name is a letter followed by letters, digits, `_`, `-` or `.`.

An expression is a line or a cross, `Mother x Father`, and then any number of steps. Brackets group.

| Step | Meaning |
|-|-|
| `then cross with Line` | Crosses with any line, which gives the pollen. |
| `then backcross to Line 3 times selecting TRAITS` | Crosses back to an ancestor, and selects in every generation. `times` and `selecting` are optional. |
| `then self 2 times selecting TRAITS` | Self-pollinates, with the same options. |
| `then select TRAITS` | Selects within the latest generation. It takes no season. |

TRAITS is a list such as `A, fixed B, het C, no D`: at least one copy of A, two of B, one of C and
none of D.

If a parent's plants vary in a gene that you select later, one unlucky plant would spoil all its
offspring. The plan then says `one seed from each`, and grows as many parents as it needs seeds.
Selecting that parent to one genotype, as with `het A` or `fixed A`, makes the plan much smaller.

## What's proved, and what's tested

These are proved for every pedigree:
- A line is made only in a season in which its parents are sown and have plants set aside for it.
  Nothing is sown before its seed has been harvested or has arrived.
- The fraction that qualifies is exactly what Punnett squares give for independent genes, from the
  parent plants that were kept. That a fraction was reduced without loss is checked on every run.
- A generation's selection is refused exactly when none of its plants could meet it.
- Two lines are shared exactly when they have the same parents and the same selection.
- Each harvest covers its line's sowings, each sowing keeps enough plants for all their uses, and
  the parents are enough to give the harvest at the stated yield.

These are only tested:
- Reading the expressions, expanding them into a pedigree, and printing the plan. Generated programs
  are compared with a separate model that follows whole plants.
- That the sowing counts meet the confidence. Small counts are compared with an exact binomial model,
  and printed plans are grown with random gametes in a simulated glasshouse.

A plan with 2,000 wanted lines and 50 genes takes about a second and 300 MB. A sowing that keeps a
billion plants takes under a second to count. That time grows with the square root of the plants
kept, so counts in the trillions take minutes or more.
