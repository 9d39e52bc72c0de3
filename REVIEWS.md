# Reviews

## 2027-01-08, at 79e6e5d

One bug was found.

### Bug: the table's fractions are wrong when the plan crosses related plants

    genes A
    line E
    line W has A
    Kept = E x W then double then self
    want 10 plants of Kept x Kept

**What it did.** It exits with 0, and the table says that half the plants are het:

    want:1     10  Kept x Kept     A 1/4 absent, 1/2 het, 1/4 fixed

**The right answer** for the printed jobs is `A 1/2 absent, 1/2 fixed`. They say
`Self Kept:2 (1 plant). Harvest 2 seeds of Kept.`, so both parents of the last cross come from one
doubled plant. Both are fixed or both lack A, and no wanted plant can ever be het. SPEC.md says that
inheritance fractions are exact, and README.md that a fraction in the table "is the chance for any one
plant". The owner accepted that wanted plants may be alike, but here one plant's chance is wrong.

It needs neither doubling nor a line that's crossed with itself. In the last row below, there's also
a gene B, which W has. Each right answer was worked out by hand, and checked by growing the printed
jobs 40,000 times with random gametes.

| P | Wanted | Plant | The table says | Right | Grown |
|-|-|-|-|-|-|
| `E x W then double then self` | `P x P` | het A | 1/2 | 0 | 0 |
| `E x W then self 6 times` | `E x P then backcross to P 3 times` | het A | 1/2 | 39/512 | 0.076 |
| `E x W then self 2 times` | `P x P` | het A | 1/2 | 1/4 | 0.251 |
| `E x W then backcross to E 3 times selecting A` | `P x P then select fixed A` | fixed B | 1/256 | 1/64 | 0.015 |

Each row wants 1 plant. In the last, an unwanted wild gene is fixed four times as often as the
breeder is told. I saw this only in genes that aren't selected in that cross or after it, and saw no
wrong `qualify` fraction or sowing count.

### Known gaps, for the owner to decide

- **A backcross to a doubled line uses a different plant each time.** With `DH = E x W then double`,
  `want 1 plant of DH x E then backcross to DH` orders two batches, so the recurrent parent is a
  sibling of the first one. README.md says that batches differ, but the plan calls both `DH`. Should
  the plan warn of it?
- **A `#` straight after `)` still drops the rest of the line.**
  `want 2 plants of (E x W)#7 then self selecting fixed A` exits with 0, and delivers het F1 plants.
  The ticket asked for this, as it did for `Wild #7`. Do breeders number their crosses that way?
- **Long runs of crosses between selected populations are slow.** Where each generation is a cross of
  the two before it, and selects A, 25 take 1.4 s, and 28 take 25 s and print 6.6 MB. No limit stops it.

### What else was tried, with no fault found

- 5,000 random programs with closed seasons, doublings, late founders and settings in any place,
  against a separate model that finds seasons by trying each. All 1,818 refusals matched, as did the
  seasons, counts and `Closed.` lines of 3,173 plans. Nine were too large for the model. 152 of the
  plans were grown 200 times each, and none fell measurably short of its confidence.
- The edges of counts and percentages, seasons past 10^18, `closed` and `in` as names, names in other
  scripts, control characters, and text that isn't UTF-8.
- Links, pipes, a folder, empty input, a program given twice, a plan piped back in, and a full disk.
- A billion plants, brackets 999 and 100,000 deep, 90,000 crosses, 10,000 selfings and a million closed
  seasons. The slowest took 6 s.

One oddity isn't counted as a bug, since `per` could be called a keyword: `per = E x W` is accepted,
except straight after `confidence 95%`, where it gives `expected 'sowing', but found '='`.

## 2027-01-08, a second review, at a2eae90

One small bug was found. It gives wrong names, and no wrong count or season. The code hasn't changed
since the review above, so that one's bug is still open.

### Bug: an unselected line is put down to an earlier statement that selects the same generation

    genes A
    line E
    line W has A
    germination 90%
    Resistant = E x W then self selecting fixed A
    Bulk = E x W then self
    want 2000000000 plants of Bulk

**What it did.** It blames line 5:

    crossplan: <stdin>:5:1: a generation of Resistant needs more than 1,000,000,000 plants

**The right answer** is `6:1: a generation of Bulk needs more than 1,000,000,000 plants`, which is
what it says, at Bulk's line, if the two definitions are swapped. Nothing wants Resistant, and the
line that's too large isn't one of its generations. Their selections differ, so they aren't shared.

It shows in ordinary plans too. With the same first three lines:

    Resistant = E x W then self selecting fixed A
    want 2 plants of Resistant
    want 5 plants of E x W then self

**What it did.** It prints `Done: 5 plants of Resistant:2.` for the unselected F2, a quarter of which
lack A. Those plants are neither Resistant nor its ancestors, but the work list labels them as one
of its generations.

**The right answer** is `Done: 5 plants of want:1.` NOTES.md says that a line with no name is numbered
after the statement that first made it, and only the `want` makes an unselected F2. `double selecting`
does the same.

### Gaps, for the owner to decide

- **A backcross to the unselected form of a line works for a BC1, but not for a BC2.** With
  `BC2 = E x W then backcross to E 2 times`, the expression
  `E x W then backcross to E 2 times selecting A then self then backcross to BC2` is refused, as not
  to an ancestor. With one backcross in place of two, it's accepted. NOTES.md counts a line that
  "includes all the plants of a generation that was bred from". Should that hold when an earlier
  generation was selected too? The message is clear, and `cross with` works.
- **`confidence 0.95%` is taken at its word.** A breeder who meant 95% is told to sow one seed where
  1/4 qualify. The plan's first line does say 0.95%. Should so low a confidence be refused?
- **One sowing can take more than README.md's "few seconds at most".** A billion plants, selected for
  20 genes after 100 selfings, took 9 s. No real plan comes near that.

### What else was tried, with no fault found

- 3,000 random programs with up to six genes, of which 1,687 gave plans. Each was written a second
  way, with `cross with`, brackets, single steps and separate `select`s, and gave the same plan or was
  refused too. Reordering the wants, settings and founders changed no job, nor did comments that look
  like statements. An unused definition changed only labels, where it named a line in the plan.
- Those plans' books were checked from the printed text alone. The plants kept are the plants used in
  each season, and the seed harvested is the seed sown. Each count is the fewest for its risk, in
  floating point. That took in about 1,900 sowings of over 5,000 seeds, which the tests' model skips.
- About 12,000 of those programs cut short, or with a word dropped, added or replaced. None panicked,
  or printed both a plan and a mistake.
- Numbers such as `9_5%`, `1e2%`, `0x1` and `٣`, lists and ranges of closed seasons, and a missing
  comma between traits. All were refused. So were UTF-16, and a byte order mark in mid-file.
- Bad arguments, a file name that isn't UTF-8, closed standard input or output, input that arrives a
  byte at a time, and wide characters in the table.
- Every cross among 200 lines, 50,000 genes, 10,000 backcrosses to a distant ancestor, 3,000 names for
  one line, 20 cycles of recurrent selection, and 100 generations of single-seed descent with 24
  genes. The slowest took 7 s, and the largest 505 MB.
