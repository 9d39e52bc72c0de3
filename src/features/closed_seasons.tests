// Plans that work around the seasons in which the glasshouse is shut.
import server/scenarios
import ../main { refusal, run_on, success }

with scenarios

test "a closed season puts off its work, and all that depends on it" {
  input = """
    genes Rph15
    line Compass
    line Wild has Rph15
    closed in season 3
    BC1 = Compass x Wild then backcross to Compass selecting Rph15
    Resistant = BC1 then self selecting fixed Rph15
    want 2 plants of Resistant
    """
  plan = """
    The whole plan succeeds with at least 95% confidence, over 2 sowings left to chance.
    It assumes 100% germination, 20 seeds per crossed plant and 100 per selfed plant.

    Line       Seeds  From             Genes of the plants kept
    Compass        2  stock            none
    Wild           1  stock            Rph15 fixed
    BC1:1          1  Compass x Wild   Rph15 het
    BC1            6  BC1:1 x Compass  Rph15 het
    Resistant     20  BC1 selfed       Rph15 fixed

    Season 1
      Sow 1 seed of Compass.
      Sow 1 seed of Wild.
      Cross Compass (1 plant) x Wild (1 plant). Harvest 1 seed of BC1:1.

    Season 2
      Sow 1 seed of Compass.
      Sow 1 seed of BC1:1.
      Cross BC1:1 (1 plant) x Compass (1 plant). Harvest 6 seeds of BC1.

    Season 3
      Closed.

    Season 4
      Sow 6 seeds of BC1. Select Rph15 (1/2 qualify). Keep 1 plant.
      Self BC1 (1 plant). Harvest 20 seeds of Resistant.

    Season 5
      Sow 20 seeds of Resistant. Select fixed Rph15 (1/4 qualify). Keep 2 plants.
      Done: 2 plants of Resistant.

    """
  expect run_on(input) == success(plan)
}

test "closed seasons may come in any order or twice, and those after the last job aren't listed" {
  input = """
    closed in season 9
    closed in season 2
    genes A
    line E
    line W has A from season 2
    closed in season 1
    want 30 plants of E x W
    closed in season 4
    closed in season 2
    """
  plan = """
    No sowing is left to chance.
    It assumes 100% germination, 20 seeds per crossed plant and 100 per selfed plant.

    Line    Seeds  From   Genes of the plants kept
    E           2  stock  none
    W           2  stock  A fixed
    want:1     30  E x W  A het

    Season 1
      Closed.

    Season 2
      Closed.

    Season 3
      Sow 2 seeds of E.
      Sow 2 seeds of W.
      Cross E (2 plants) x W (2 plants). Harvest 30 seeds of want:1.

    Season 4
      Closed.

    Season 5
      Sow 30 seeds of want:1.
      Done: 30 plants of want:1.

    """
  expect run_on(input) == success(plan)
}

test "two uses that a closed season brings into one season share a sowing" {
  input = """
    genes A, B
    line E
    line W has A
    line Late has B from season 4
    F2 = E x W then self selecting fixed A
    want 3 plants of F2
    want 30 plants of F2 x Late
    closed in season 3
    """
  plan = """
    The whole plan succeeds with at least 95% confidence, over 1 sowing left to chance.
    It assumes 100% germination, 20 seeds per crossed plant and 100 per selfed plant.

    Line    Seeds  From         Genes of the plants kept
    E           1  stock        none
    W           1  stock        A fixed
    Late        2  stock        B fixed
    F2:1        1  E x W        A het
    F2         34  F2:1 selfed  A fixed
    want:1     30  F2 x Late    A het; B het

    Season 1
      Sow 1 seed of E.
      Sow 1 seed of W.
      Cross E (1 plant) x W (1 plant). Harvest 1 seed of F2:1.

    Season 2
      Sow 1 seed of F2:1.
      Self F2:1 (1 plant). Harvest 34 seeds of F2.

    Season 3
      Closed.

    Season 4
      Sow 2 seeds of Late.
      Sow 34 seeds of F2. Select fixed A (1/4 qualify). Keep 5 plants: 3 wanted, 2 for want:1.
      Cross F2 (2 plants) x Late (2 plants). Harvest 30 seeds of want:1.
      Done: 3 plants of F2.

    Season 5
      Sow 30 seeds of want:1.
      Done: 30 plants of want:1.

    """
  expect run_on(input) == success(plan)
}

test "a closed season is listed among seasons that have no work, and 'from season' doesn't move" {
  input = """
    genes A
    germination 90%
    line E
    line W has A
    line Late from season 6
    closed in season 1
    closed in season 4
    want 2 plants of E x W x Late then select A
    """
  plan = """
    The whole plan succeeds with at least 95% confidence, over 5 sowings left to chance.
    It assumes 90% germination, 20 seeds per crossed plant and 100 per selfed plant.

    Line    Seeds  From           Genes of the plants kept
    E           2  stock          none
    W           2  stock          A fixed
    Late        2  stock          none
    want:1      2  E x W          A het
    want:2     12  want:1 x Late  A het

    Season 1
      Closed.

    Season 2
      Sow 2 seeds of E. Keep 1 plant.
      Sow 2 seeds of W. Keep 1 plant.
      Cross E (1 plant) x W (1 plant). Harvest 2 seeds of want:1.

    Season 4
      Closed.

    Season 6
      Sow 2 seeds of Late. Keep 1 plant.
      Sow 2 seeds of want:1. Keep 1 plant.
      Cross want:1 (1 plant) x Late (1 plant). Harvest 12 seeds of want:2.

    Season 7
      Sow 12 seeds of want:2. Select A (1/2 qualify). Keep 2 plants.
      Done: 2 plants of want:2.

    """
  expect run_on(input) == success(plan)
}

test "a doubled line is planned around closed seasons" {
  input = """
    genes A
    line E
    line W has A
    closed in season 1
    closed in season 6
    DH = E x W then double selecting A
    want 150 plants of DH then self
    """
  plan = """
    The whole plan succeeds with at least 95% confidence, over 1 sowing left to chance.
    It assumes 100% germination, 20 seeds per crossed plant and 100 per selfed plant.
    It assumes 70% doubling, 10 plantlets per donor plant and 2 seasons in culture.

    Line    Seeds  From          Genes of the plants kept
    E           1  stock         none
    W           1  stock         A fixed
    DH:1        2  E x W         A het
    DH         12  DH:1 doubled  A fixed
    want:1    150  DH selfed     A fixed

    Season 1
      Closed.

    Season 2
      Sow 1 seed of E.
      Sow 1 seed of W.
      Cross E (1 plant) x W (1 plant). Harvest 2 seeds of DH:1.

    Season 3
      Sow 2 seeds of DH:1.
      Culture DH:1 (2 plants). Order 12 plantlets of DH for season 5.

    Season 5
      Plant 12 plantlets of DH. Select A (1/2 qualify). Keep 2 plants.
      Self DH (2 plants). Harvest 150 seeds of want:1.

    Season 6
      Closed.

    Season 7
      Sow 150 seeds of want:1.
      Done: 150 plants of want:1.

    """
  expect run_on(input) == success(plan)
}

test "'closed' and 'in' may be names in a program that closes a season" {
  input = """
    line E
    line in
    closed = E x in
    closed in season 2
    want 1 plant of closed
    closed in season 1000000000000000000
    """
  plan = """
    No sowing is left to chance.
    It assumes 100% germination, 20 seeds per crossed plant and 100 per selfed plant.

    Line    Seeds  From    Genes of the plants kept
    E           1  stock   none
    in          1  stock   none
    closed      1  E x in  none

    Season 1
      Sow 1 seed of E.
      Sow 1 seed of in.
      Cross E (1 plant) x in (1 plant). Harvest 1 seed of closed.

    Season 2
      Closed.

    Season 3
      Sow 1 seed of closed.
      Done: 1 plant of closed.

    """
  expect run_on(input) == success(plan)
}

test "season 0 can't be closed" {
  expect run_on("line E\nclosed in season 0\nwant 1 plant of E\n") == refusal(
    1,
    "<stdin>:2:18: expected a whole number from 1 to 1,000,000,000,000,000,000, but found '0'",
  )
}
