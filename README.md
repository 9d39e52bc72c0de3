# crossplan

crossplan is a command for barley breeders who move useful genes from wild plants into farm
varieties. You write down the lines that you have, how to cross and select them, and the plants that
you want. It works out exactly what fraction of each generation will qualify, and then prints what to
sow, cross and keep in each season, so that you get those plants with the confidence that you ask for.

## A first plan

This breeding program, [examples/resistant.cross](examples/resistant.cross), moves the rust
resistance gene Rph15 from a wild plant into the variety Compass. It crosses the two, crosses back to
Compass once, and then self-pollinates to get two plants that have two copies of the gene.

    genes Rph15
    line Compass
    line Wild has Rph15

    BC1 = Compass x Wild then backcross to Compass selecting Rph15
    Resistant = BC1 then self selecting fixed Rph15
    want 2 plants of Resistant

Build the command, and run it from the top of this project:

    stet build
    tmp/main examples/resistant.cross

It prints this plan:

    The whole plan succeeds with at least 95% confidence, over 2 sowings left to chance.
    It assumes 100% germination, 20 seeds per crossed plant and 100 per selfed plant.

    Line       Seeds  From             Genes of the plants kept
    Compass        2  stock            none
    Wild           1  stock            Rph15 fixed
    BC1:1          1  Compass x Wild   Rph15 het
    BC1            6  BC1:1 x Compass  Rph15 het
    Resistant     20  BC1 selfed       Rph15 fixed

    Season 1
      Sow 1 seed of Compass.
      Sow 1 seed of Wild.
      Cross Compass (1 plant) x Wild (1 plant). Harvest 1 seed of BC1:1.

    Season 2
      Sow 1 seed of Compass.
      Sow 1 seed of BC1:1.
      Cross BC1:1 (1 plant) x Compass (1 plant). Harvest 6 seeds of BC1.

    Season 3
      Sow 6 seeds of BC1. Select Rph15 (1/2 qualify). Keep 1 plant.
      Self BC1 (1 plant). Harvest 20 seeds of Resistant.

    Season 4
      Sow 20 seeds of Resistant. Select fixed Rph15 (1/4 qualify). Keep 2 plants.
      Done: 2 plants of Resistant.

**The first lines say what the plan promises, and what it assumes.** A sowing is left to chance if too
few of its seeds might come up and qualify. Here those are the two that are selected.

**The table has a row for each line that's grown.**
- `Line` is its name. A line that you didn't name is numbered after the statement that first needs
  it, so `BC1:1` is the first generation on the way to BC1. A line with two names shows both.
- `Seeds` is how many of its seeds are sown, over all the seasons.
- `From` says how it's made, with the mother first in a cross. `stock` is seed that you already have.
- The last column gives the genes of the plants that are kept after selection. A gene is `fixed` in a
  plant that has two copies, `het` in one that has one, and `absent` otherwise. If the plants vary,
  it gives each chance, as in `1/2 absent, 1/2 het`. A gene that no plant has is left out.

**Each season lists its jobs in the order that you do them.**
- `Sow` says how many seeds to sow. `Select` says which genes to test the seedlings for, and what
  fraction should qualify. `Keep` says how many plants you need, and how to divide them if they have
  several uses. Without it, you need them all. In season 3, half of the BC1 seeds carry Rph15, and
  six are sown so that you're very likely to find one.
- `Cross` and `Self` say how many plants to use, and how much seed to harvest. A line's seed is
  harvested once and stored. Plants last one season, which is why Compass is sown twice.
- `Done` marks the plants that you wanted.

[examples/rust.cross](examples/rust.cross) is a larger program that stacks two resistances, and
[examples/rust.plan](examples/rust.plan) is its plan.

With no file, or with `-`, the command reads standard input. If the program has a mistake, the command
gives its line and column, and exits with 1. It exits with 2 if it can't read its input or its
arguments, and with 3 if output was lost.

## Writing a breeding program

A program is a list of these statements.

| Statement | Meaning |
|-|-|
| `genes A, B` | The genes to follow. They're inherited independently. |
| `line Wild has A, het B from season 2` | A line that you have seed of. The genes it `has` are fixed unless marked `het`, and the others are absent. `has` and `from season` are optional. |
| `Name = EXPRESSION` | Names a line. Declare a line before you use it. |
| `want 3 plants of EXPRESSION` | What the plan has to deliver. Write one or more. |
| `confidence 95%` | The chance that the whole plan succeeds, which is at least 1% and below 100%. Add `per sowing` to ask it of each sowing by itself. |
| `germination 100%` | The chance that a seed grows into a plant. |
| `yield 20 seeds per crossed plant` | The seed that one plant gives, as either parent of a cross. |
| `yield 100 seeds per selfed plant` | The seed that one plant gives by itself. |
| `doubling 70%` | The chance that a plantlet becomes a fertile plant. For plantlets, it replaces germination. |
| `yield 10 plantlets per donor plant` | The plantlets that one plant's pollen gives. |
| `culture takes 2 seasons` | How long after their donors are grown the plantlets arrive. |
| `closed in season 3` | The glasshouse is shut in that season. Write one for each, if there are any, in any order. |

The seven from `confidence` to `culture` are optional, and show their defaults. A name is a letter
followed by letters, digits, `_`, `-` or `.`. It can't be a keyword such as `x` or `self`, though
`double`, `doubling`, `culture`, `closed`, `in` and `per` are good names.

Line breaks, tabs and all of Unicode's space separators, such as a no-break space, are only spacing.
A zero-width space, a combining accent or an en dash is refused, and the message gives its code, as
in `but found '–' (U+2013)`.

`#` starts a comment, which may hold anything. But straight after a name, a keyword, a number or `)`
it's a mistake, so `Wild#7` and `(E x W)#7` are refused. `Wild #7` is `Wild` and then a comment, so
write `Wild-7`.

An expression is a line or a cross, `Mother x Father`, and then any number of steps. Brackets group.
`A x B` isn't the same line as `B x A`, since the mother gives the cytoplasm. A line that you write
twice, with the same ancestry and selections, is made only once.

| Step | Meaning |
|-|-|
| `then cross with Line` | Crosses with any line, which gives the pollen. |
| `then backcross to Line 3 times selecting TRAITS` | Crosses back to an ancestor, and selects in every generation. `times` and `selecting` are optional. |
| `then self 2 times selecting TRAITS` | Self-pollinates, with the same options. |
| `then double selecting TRAITS` | Makes doubled haploids, with the latest generation's kept plants as donors. `selecting` is optional. |
| `then select TRAITS` | Selects within the latest generation. It takes no season. |

TRAITS is a list such as `A, fixed B, het C, no D`: at least one copy of A, two of B, one of C and
none of D.

If a parent's plants vary in a gene that you select later, one unlucky plant would spoil all its
offspring. The plan then says `one seed from each`, and grows as many parents as it needs seeds.
Selecting that parent to one genotype, as with `het A` or `fixed A`, makes the plan much smaller.

## Related parents

Two plants that may come from one plant tend to be alike, so the chances for their offspring can
depend on which plants you pair. A cross has *related parents* for a gene when all of these hold for
some line L:
- Each parent is L, or is bred from L.
- A parent or donor of L varies in the gene, among its kept plants.
- The gene isn't selected in L, or in any grown line bred from L.

**The table then doesn't say how many plants are het or fixed.** It gives only the gene's frequency,
which is the chance of fixed plus half the chance of het. With `Kept = E x W then double then self`:

    want:1     10  Kept x Kept     A frequency 1/2 (from related parents)

So does any line that's bred from that cross by selfing alone. Doubling such a line, or crossing it
with an unrelated one, gives the full chances again. No count depends on the missing chances, since
nothing selects that gene in those lines or after them.

## Doubled haploids

A lab cultures pollen from donor plants, and sends back plantlets that each have one gamete's genes
doubled. Where a donor is het, half its plantlets are fixed and half lack the gene. None is het.
With `DH = F1 then double selecting A`, a plan has jobs such as:

    Season 2
      Sow 4 seeds of F1.
      Culture F1 (4 plants). Order 35 plantlets of DH for season 4.

    Season 4
      Plant 35 plantlets of DH. Select A (1/2 qualify). Keep 8 plants.

The fraction leaves out the doubling, but the count allows for it. In the table of lines, a doubled
line's `Seeds` are all its plantlets. Donors that vary in a gene that you select later give
`one plantlet from each`.

Plantlets can't be stored, so each season that needs a doubled line gets a batch of its own, from
donors that are grown just in time. Each batch counts as a sowing. For seed that you can store and sow
again, write `then self`, which harvests as few of one batch's plants as it can. [Limits](#limits)
says what that doesn't keep.

## Closed seasons

Nothing grows in a closed season. Its work is put off for no longer than it must be, and so is
whatever depends on that work. Seasons keep their numbers. If two uses of a line then fall in one
season, they share one sowing. A closed season is listed if it comes before the plan's last job:

    Season 3
      Closed.

The seed store and the lab stay open, so seed waits, and a batch may be in culture during a closure.
But plantlets can't wait. If they would arrive in a closed season, their donors are grown later too.
And if their donors' season is closed, there's no batch, so a cross that needs one is put off even
though its own season is open.

## Limits

### What a plan doesn't do for you

- **Every gene is taken to have a perfect marker,** which tells 0, 1 and 2 copies apart before
  flowering. So a plant is selected and crossed in the same season, and no test is ever wrong.
- **Genes are taken to be inherited independently,** and stored seed never to be lost. The confidence
  covers only the genes that you select.
- **Nothing limits a season's plants or a founder's seed.** A founder is a line that you declare with
  `line`. Check that the plan fits your glasshouse and your stock.
- **Nothing warns that selecting a gene earlier would make the plan much smaller.** If Wild has A,
  `Compass x Wild then backcross to Compass 5 times then select A` sows 95 seeds of each backcross to
  get one plant. With `selecting A` in place of `then select A`, it sows 7.
- **The wanted plants may all come from one parent plant.** A fraction in the table of lines is the
  chance for any one plant, and not the share to expect among the wanted plants. For example,
  `want 100 plants of Compass x Wild then self 4 times` takes all 100 from one plant. They're usually
  all alike, though the table says 15/32 fixed, so they wouldn't do as a mapping population.
- **Wanted plants aren't harvested, so `then self` doesn't keep a doubled mapping population.** With
  `want 150 plants of D` and `want 150 plants of D then self`, where D is a doubled line, the plan
  keeps 152 plants of D. All the stored seed comes from the two that aren't among the wanted 150.
- **Nothing warns that a doubled line's batches are different plants.** They pass the same selection,
  but differ in the rest of their genes.

### Sizes and times

A program is refused if it passes one of these limits.
- A step is repeated up to 100 times. For more generations, write more steps.
- Any other count goes up to 10^18, whether you write it or the plan works it out. A line's seeds or
  plantlets, over all its sowings or batches, are one count.
- A sowing that could fall short keeps up to a billion plants.
- Brackets nest up to about 1,000 deep.

The seasons that a plan reaches have no limit, and nor has the time that it takes to work out.
- A plan with 2,000 wanted lines and 50 genes takes about a second and 300 MB, and one with 40,000
  batches takes about as long.
- One sowing that could fall short, and keeps a billion plants, can take over ten seconds to count.
- Crossing two selected populations again and again can double a fraction's length each time, which
  is slow after about 25 generations.
- Steps can follow each other without limit, but selfing with three genes for 10,000 generations
  takes about 500 MB, and twice as many take four times that.
- A million closed seasons in a row take about two seconds. Each doubled line finds its own way past
  the separate closures that hold it up, so 2,000 lines that each wait out 10,000 take about four.

## What's proved, and what's tested

These are proved for every pedigree:
- **Seasons.** A line is made only in a season in which its parents are sown. Nothing is sown before
  its seed has been harvested or has arrived. Nothing is sown or planted in a closed season, so
  nothing is crossed, selfed or sent for culture in one.
- **No delay.** Each cross or selfing is done, and each wanted line is grown, in the first season
  that any plan could manage, whichever seasons are closed.
- **Batches.** Each batch has donors of its own, and is planted just when their culture ends.
- **Fractions.** Each fraction is exactly what Punnett squares give for independent genes, if each
  parent is drawn independently from its line's selected plants. In a doubled line it's what the
  donors' gametes give, and no plant is het.
- **Selections.** A selection is refused exactly when no plant of that generation could have the
  traits, or a gene is undeclared or listed twice. Otherwise it keeps just the plants that have them.
- **Sharing.** Two lines are shared exactly when they have the same parents in the same order, are
  made from them in the same way and have the same selection.
- **Plants.** Each use has plants of its own, even each side of `A x A` and each of two equal `want`
  statements. A sowing keeps just the plants for its uses.
- **Harvests.** Each harvest is just the seed that its line's sowings need. A harvest or a batch comes
  from the fewest plants that can give it, at their yield or at one seed or plantlet each.
- **Risks.** The risk, which is 5% at 95% confidence, is split equally among all the sowings that
  could fall short. With `per sowing`, each has the whole of it.
- **Sowing counts.** Each is the fewest seeds or plantlets whose exact binomial chance of falling
  short is within its risk, given that line's fraction and the germination or the doubling.
- **One seed from each.** Parents or donors give only one seed or plantlet each exactly when they vary
  in a gene that's selected in their offspring's line, or in any grown line that's bred from that.
- **Related parents.** A gene is marked as from related parents exactly in the crosses that meet the
  three conditions, and in the lines that are bred from them by selfing alone. A marked gene is never
  selected in that line, or in a grown line that's bred from it. Its frequency is the chance of fixed
  plus half the chance of het, as worked out under Fractions.

The proofs begin once your program has been turned into generations, and end before the plan is
printed. They cover the runs that finish, and don't rule out a crash. That a fraction was reduced
without loss is checked on every run.

These are only tested:
- The program is read correctly, with its settings, its closed seasons and the genes that each `line`
  has. Its steps become the right generations, a backcross to a line that isn't an ancestor is refused,
  and the plan is printed as it was worked out. Random programs use the whole language, with up to
  four genes. Their refusals and their whole printed plans are compared with those of a separate
  model, which also takes parents to be independent. It skips about one plan in six, for a sowing of
  over 5,000 seeds.
- Every fraction in the table is true of any one plant, which needs a cross's parents to be
  independent unless they're marked as related. Small plans are grown hundreds of times with random
  gametes, which shows up only large errors.
- A line labelled like `Resistant:2` is an ancestor of Resistant.
- Each printed `Order` matches its `Plant` job, in its count and its season, and just the
  closed seasons before the last job are listed.
- A `#` in a name or after `)` is refused, and the kind of space makes no difference. Random
  programs are tried with a `#` at every place, and with a mix of spaces.
- Each trait keeps the right plants, so that `A` keeps both `het A` and `fixed A`. The proofs about
  fractions and selections take that as given.
- The whole plan succeeds with the confidence that you asked for. It follows from the proved
  rules under Risks, Sowing counts and One seed from each, if seeds qualify independently and the
  plants that you keep are a fair sample of those that qualify. Printed plans are grown with random
  gametes in a simulated glasshouse.
- A whole plan is refused as too large only when it passes a limit under Sizes and times.

## Finding your way in the code

`stet prove --thorough` proves the claims, and `stet test --thorough --scripts` runs the tests.
[NOTES.md](NOTES.md) has the rules that must always hold, and the finer ones that this page leaves out.

A program passes through these modules in src/, which compiler.stet calls in turn.

| Module | What it does |
|-|-|
| syntax.stet | It parses the text. |
| design.stet | It turns each expression into generations, whose lines and fractions are in pedigree.stet. |
| plan.stet | It counts the seeds and plants, with seasons from schedule.stet and sowing counts from odds.stet. |
| report.stet | It prints the plan. |

A file whose name ends in `_rules.stet` has the terms that a module's claims use. A module's tests are
beside it, and src/features/ has whole programs and their plans, with a file for each subject.
breeder.tests writes the random programs, model.tests and model_plan.tests are the separate model,
and glasshouse.tests grows printed plans. The scripts in test/ run the built command.
