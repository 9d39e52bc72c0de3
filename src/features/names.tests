// What lines may be called, and how those with no name are labelled.
import server/scenarios
import ../main { run_on, success }

with scenarios

test "an unselected line isn't labelled after a statement that selects its generation" {
  input = """
    genes A
    line E
    line W has A
    Resistant = E x W then self selecting fixed A
    Pure = E x W then double then select A
    want 2 plants of Resistant
    want 5 plants of E x W then self
    Back = (E x W then double) x E
    want 1 plant of Back
    """
  plan = """
    The whole plan succeeds with at least 95% confidence, over 2 sowings left to chance.
    It assumes 100% germination, 20 seeds per crossed plant and 100 per selfed plant.
    It assumes 70% doubling, 10 plantlets per donor plant and 2 seasons in culture.

    Line         Seeds  From                 Genes of the plants kept
    E                2  stock                none
    W                1  stock                A fixed
    Resistant:1      3  E x W                A het
    want:1           5  Resistant:1 selfed   A 1/4 absent, 1/2 het, 1/4 fixed
    Resistant       20  Resistant:1 selfed   A fixed
    Back:1           4  Resistant:1 doubled  A 1/2 absent, 1/2 fixed
    Back             1  Back:1 x E           A 1/2 absent, 1/2 het

    Season 1
      Sow 1 seed of E.
      Sow 1 seed of W.
      Cross E (1 plant) x W (1 plant). Harvest 3 seeds of Resistant:1.

    Season 2
      Sow 3 seeds of Resistant:1. Keep 3 plants: 1 for Back:1, 1 for Resistant, 1 for want:1.
      Self Resistant:1 (1 plant). Harvest 5 seeds of want:1.
      Self Resistant:1 (1 plant). Harvest 20 seeds of Resistant.
      Culture Resistant:1 (1 plant). Order 4 plantlets of Back:1 for season 4.

    Season 3
      Sow 5 seeds of want:1.
      Sow 20 seeds of Resistant. Select fixed A (1/4 qualify). Keep 2 plants.
      Done: 2 plants of Resistant.
      Done: 5 plants of want:1.

    Season 4
      Sow 1 seed of E.
      Plant 4 plantlets of Back:1. Keep 1 plant.
      Cross Back:1 (1 plant) x E (1 plant). Harvest 1 seed of Back.

    Season 5
      Sow 1 seed of Back.
      Done: 1 plant of Back.

    """
  expect run_on(input) == success(plan)
}

test "'per' may be defined straight after the confidence" {
  input = """
    #Trial#2
    genes A
    line E
    line W has A\t# was (Wild)#7
    confidence 1%# the lowest
    per = (E x W) #7
      then self selecting fixed A
    want 2 plants of per
    """
  plan = """
    The whole plan succeeds with at least 1% confidence, over 1 sowing left to chance.
    It assumes 100% germination, 20 seeds per crossed plant and 100 per selfed plant.

    Line   Seeds  From          Genes of the plants kept
    E          1  stock         none
    W          1  stock         A fixed
    per:1      1  E x W         A het
    per        2  per:1 selfed  A fixed

    Season 1
      Sow 1 seed of E.
      Sow 1 seed of W.
      Cross E (1 plant) x W (1 plant). Harvest 1 seed of per:1.

    Season 2
      Sow 1 seed of per:1.
      Self per:1 (1 plant). Harvest 2 seeds of per.

    Season 3
      Sow 2 seeds of per. Select fixed A (1/4 qualify).
      Done: 2 plants of per.

    """
  expect run_on(input) == success(plan)
}
