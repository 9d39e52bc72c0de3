// The crosses for which the table gives only a gene's frequency.
import server/scenarios
import ../main { run_on, success }

with scenarios

test "a cross of two plants from one doubled plant gives only a gene's frequency" {
  input = """
    genes A
    line E
    line W has A
    Kept = E x W then double then self
    want 10 plants of Kept x Kept
    """
  plan = """
    The whole plan succeeds with at least 95% confidence, over 1 sowing left to chance.
    It assumes 100% germination, 20 seeds per crossed plant and 100 per selfed plant.
    It assumes 70% doubling, 10 plantlets per donor plant and 2 seasons in culture.

    Line    Seeds  From            Genes of the plants kept
    E           1  stock           none
    W           1  stock           A fixed
    Kept:1      1  E x W           A het
    Kept:2      3  Kept:1 doubled  A 1/2 absent, 1/2 fixed
    Kept        2  Kept:2 selfed   A 1/2 absent, 1/2 fixed
    want:1     10  Kept x Kept     A frequency 1/2 (from related parents)

    Season 1
      Sow 1 seed of E.
      Sow 1 seed of W.
      Cross E (1 plant) x W (1 plant). Harvest 1 seed of Kept:1.

    Season 2
      Sow 1 seed of Kept:1.
      Culture Kept:1 (1 plant). Order 3 plantlets of Kept:2 for season 4.

    Season 4
      Plant 3 plantlets of Kept:2. Keep 1 plant.
      Self Kept:2 (1 plant). Harvest 2 seeds of Kept.

    Season 5
      Sow 2 seeds of Kept. Keep 2 plants: 1 for want:1, 1 for want:1.
      Cross Kept (1 plant) x Kept (1 plant). Harvest 10 seeds of want:1.

    Season 6
      Sow 10 seeds of want:1.
      Done: 10 plants of want:1.

    """
  expect run_on(input) == success(plan)
}

test "a gene has only a frequency through selfing, but not after doubling or an unrelated cross" {
  input = """
    genes A
    line E
    line W has A
    P = E x W then self 2 times
    BC = E x P then backcross to P 2 times
    Selfed = BC then self 2 times
    want 1 plant of Selfed x E
    want 1 plant of Selfed then double
    """
  plan = """
    The whole plan succeeds with at least 95% confidence, over 1 sowing left to chance.
    It assumes 100% germination, 20 seeds per crossed plant and 100 per selfed plant.
    It assumes 70% doubling, 10 plantlets per donor plant and 2 seasons in culture.

    Line      Seeds  From             Genes of the plants kept
    E             3  stock            none
    W             1  stock            A fixed
    P:1           1  E x W            A het
    P:2           1  P:1 selfed       A 1/4 absent, 1/2 het, 1/4 fixed
    P             3  P:2 selfed       A 3/8 absent, 1/4 het, 3/8 fixed
    BC:1          1  E x P            A 1/2 absent, 1/2 het
    BC:2          1  BC:1 x P         A frequency 3/8 (from related parents)
    BC            1  BC:2 x P         A frequency 7/16 (from related parents)
    Selfed:1      1  BC selfed        A frequency 7/16 (from related parents)
    Selfed        2  Selfed:1 selfed  A frequency 7/16 (from related parents)
    want:1        1  Selfed x E       A 9/16 absent, 7/16 het
    want:2        3  Selfed doubled   A 9/16 absent, 7/16 fixed

    Season 1
      Sow 1 seed of E.
      Sow 1 seed of W.
      Cross E (1 plant) x W (1 plant). Harvest 1 seed of P:1.

    Season 2
      Sow 1 seed of P:1.
      Self P:1 (1 plant). Harvest 1 seed of P:2.

    Season 3
      Sow 1 seed of P:2.
      Self P:2 (1 plant). Harvest 3 seeds of P.

    Season 4
      Sow 1 seed of E.
      Sow 1 seed of P.
      Cross E (1 plant) x P (1 plant). Harvest 1 seed of BC:1.

    Season 5
      Sow 1 seed of P.
      Sow 1 seed of BC:1.
      Cross BC:1 (1 plant) x P (1 plant). Harvest 1 seed of BC:2.

    Season 6
      Sow 1 seed of P.
      Sow 1 seed of BC:2.
      Cross BC:2 (1 plant) x P (1 plant). Harvest 1 seed of BC.

    Season 7
      Sow 1 seed of BC.
      Self BC (1 plant). Harvest 1 seed of Selfed:1.

    Season 8
      Sow 1 seed of Selfed:1.
      Self Selfed:1 (1 plant). Harvest 2 seeds of Selfed.

    Season 9
      Sow 1 seed of E.
      Sow 2 seeds of Selfed. Keep 2 plants: 1 for want:2, 1 for want:1.
      Cross Selfed (1 plant) x E (1 plant). Harvest 1 seed of want:1.
      Culture Selfed (1 plant). Order 3 plantlets of want:2 for season 11.

    Season 10
      Sow 1 seed of want:1.
      Done: 1 plant of want:1.

    Season 11
      Plant 3 plantlets of want:2. Keep 1 plant.
      Done: 1 plant of want:2.

    """
  expect run_on(input) == success(plan)
}

test "parents are related gene by gene, and a line that isn't grown selects nothing" {
  input = """
    genes A, B
    line E
    line W has A, B
    P = E x W then backcross to E 3 times selecting A
    Pure = P x P then select fixed A
    Unused = Pure then self selecting no B
    want 1 plant of Pure
    """
  plan = """
    The whole plan succeeds with at least 95% confidence, over 4 sowings left to chance.
    It assumes 100% germination, 20 seeds per crossed plant and 100 per selfed plant.

    Line  Seeds  From     Genes of the plants kept
    E         4  stock    none
    W         1  stock    A fixed; B fixed
    P:1       1  E x W    A het; B het
    P:2       7  P:1 x E  A het; B 1/2 absent, 1/2 het
    P:3       7  P:2 x E  A het; B 3/4 absent, 1/4 het
    P        10  P:3 x E  A het; B 7/8 absent, 1/8 het
    Pure     16  P x P    A fixed; B frequency 1/16 (from related parents)

    Season 1
      Sow 1 seed of E.
      Sow 1 seed of W.
      Cross E (1 plant) x W (1 plant). Harvest 1 seed of P:1.

    Season 2
      Sow 1 seed of E.
      Sow 1 seed of P:1.
      Cross P:1 (1 plant) x E (1 plant). Harvest 7 seeds of P:2.

    Season 3
      Sow 1 seed of E.
      Sow 7 seeds of P:2. Select A (1/2 qualify). Keep 1 plant.
      Cross P:2 (1 plant) x E (1 plant). Harvest 7 seeds of P:3.

    Season 4
      Sow 1 seed of E.
      Sow 7 seeds of P:3. Select A (1/2 qualify). Keep 1 plant.
      Cross P:3 (1 plant) x E (1 plant). Harvest 10 seeds of P.

    Season 5
      Sow 10 seeds of P. Select A (1/2 qualify). Keep 2 plants: 1 for Pure, 1 for Pure.
      Cross P (1 plant) x P (1 plant). Harvest 16 seeds of Pure.

    Season 6
      Sow 16 seeds of Pure. Select fixed A (1/4 qualify). Keep 1 plant.
      Done: 1 plant of Pure.

    """
  expect run_on(input) == success(plan)
}

test "parents aren't related if their forebears were alike, or gave one seed each" {
  input = """
    genes A, B
    line E
    line W has A, B
    confidence 80% per sowing
    F2 = E x W then self
    F3 = F2 then self
    want 1 plant of F2 x F3
    want 1 plant of F3 x F3
    want 1 plant of F3 then self selecting fixed A
    """
  plan = """
    Each sowing by itself succeeds with at least 80% confidence, with 1 sowing left to chance.
    It assumes 100% germination, 20 seeds per crossed plant and 100 per selfed plant.

    Line    Seeds  From         Genes of the plants kept
    E           1  stock        none
    W           1  stock        A fixed; B fixed
    F2:1        1  E x W        A het; B het
    F2          7  F2:1 selfed  A 1/4 absent, 1/2 het, 1/4 fixed; B 1/4 absent, 1/2 het, 1/4 fixed
    F3          6  F2 selfed    A 3/8 absent, 1/4 het, 3/8 fixed; B 3/8 absent, 1/4 het, 3/8 fixed
    want:1      1  F2 x F3      A 1/4 absent, 1/2 het, 1/4 fixed; B 1/4 absent, 1/2 het, 1/4 fixed
    want:2      1  F3 x F3      A 1/4 absent, 1/2 het, 1/4 fixed; B frequency 1/2 (from related parents)
    want:3      3  F3 selfed    A fixed; B 7/16 absent, 1/8 het, 7/16 fixed

    Season 1
      Sow 1 seed of E.
      Sow 1 seed of W.
      Cross E (1 plant) x W (1 plant). Harvest 1 seed of F2:1.

    Season 2
      Sow 1 seed of F2:1.
      Self F2:1 (1 plant). Harvest 7 seeds of F2.

    Season 3
      Sow 6 seeds of F2.
      Self F2 (6 plants, one seed from each). Harvest 6 seeds of F3.

    Season 4
      Sow 1 seed of F2.
      Sow 6 seeds of F3. Keep 6 plants: 3 for want:3, 1 for want:2, 1 for want:2, 1 for want:1.
      Cross F2 (1 plant) x F3 (1 plant). Harvest 1 seed of want:1.
      Cross F3 (1 plant) x F3 (1 plant). Harvest 1 seed of want:2.
      Self F3 (3 plants, one seed from each). Harvest 3 seeds of want:3.

    Season 5
      Sow 1 seed of want:1.
      Sow 1 seed of want:2.
      Sow 3 seeds of want:3. Select fixed A (7/16 qualify). Keep 1 plant.
      Done: 1 plant of want:1.
      Done: 1 plant of want:2.
      Done: 1 plant of want:3.

    """
  expect run_on(input) == success(plan)
}
