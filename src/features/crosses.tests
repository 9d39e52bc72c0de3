// Crosses and backcrosses, and the plants that are wanted of them.
import server/scenarios { run_command }
import ../main { refusal, run_on, success, with_tool }

with scenarios

test "crosses in a row are made from left to right, in a program from a Windows editor" {
  program = """
    genes A, B
    yield 6 seeds per crossed plant
    yield 15 seeds per selfed plant
    line E
    line W has A
    line V has B
    Top = E × W × E then cross with V then select A
    want 2 plants of Top then self selecting fixed A, fixed B

    """
  plan = """
    The whole plan succeeds with at least 95% confidence, over 2 sowings left to chance.
    It assumes 100% germination, 6 seeds per crossed plant and 15 per selfed plant.

    Line    Seeds  From        Genes of the plants kept
    E          10  stock       none
    W           2  stock       A fixed
    V           8  stock       B fixed
    Top:1       8  E x W       A het
    Top:2      44  Top:1 x E   A 1/2 absent, 1/2 het
    Top        44  Top:2 x V   A het; B het
    want:1     87  Top selfed  A fixed; B fixed

    Season 1
      Sow 2 seeds of E.
      Sow 2 seeds of W.
      Cross E (2 plants) x W (2 plants). Harvest 8 seeds of Top:1.

    Season 2
      Sow 8 seeds of E.
      Sow 8 seeds of Top:1.
      Cross Top:1 (8 plants) x E (8 plants). Harvest 44 seeds of Top:2.

    Season 3
      Sow 8 seeds of V.
      Sow 44 seeds of Top:2.
      Cross Top:2 (44 plants, one seed from each) x V (8 plants). Harvest 44 seeds of Top.

    Season 4
      Sow 44 seeds of Top. Select A (1/4 qualify). Keep 6 plants.
      Self Top (6 plants). Harvest 87 seeds of want:1.

    Season 5
      Sow 87 seeds of want:1. Select fixed A, fixed B (1/16 qualify). Keep 2 plants.
      Done: 2 plants of want:1.

    """
  with_tool(() => {
    scenarios.write_file("plans/top.cross", "\u{feff}" + program.replace("\n", "\r\n"))
    expect run_command("plans/top.cross") == success(plan)
  })
}

test "a selection from a founder is sown apart from it, and equal wants each get their own plants" {
  input = """
    genes A
    line E
    line W has A
    Checked = W then select fixed A
    want 2 plants of E x Checked
    want 2 plants of E x Checked
    want 1 plant of W
    """
  plan = """
    No sowing is left to chance.
    It assumes 100% germination, 20 seeds per crossed plant and 100 per selfed plant.

    Line     Seeds  From         Genes of the plants kept
    E            1  stock        none
    W            1  stock        A fixed
    Checked      1  stock of W   A fixed
    want:1       4  E x Checked  A het

    Season 1
      Sow 1 seed of E.
      Sow 1 seed of W.
      Sow 1 seed of Checked. Select fixed A (all qualify).
      Cross E (1 plant) x Checked (1 plant). Harvest 4 seeds of want:1.
      Done: 1 plant of W.

    Season 2
      Sow 4 seeds of want:1. Keep 4 plants: 2 wanted, 2 wanted.
      Done: 2 plants of want:1.
      Done: 2 plants of want:1.

    """
  with_tool(() => { expect run_command("-", input: input) == success(plan) })
}

test "a backcross to a line that isn't an ancestor is refused" {
  program = """
    genes A
    line E
    line W has A
    line Other
    want 1 plant of E x W then backcross to Other selecting A
    """
  message = "a backcross has to be to an ancestor; for another line, write 'cross with'"
  with_tool(() => {
    scenarios.write_file("other.cross", program)
    expect run_command("other.cross") == refusal(1, "other.cross:5:28: {message}")
  })
}

test "an impossible selection in a repeated backcross names its generation" {
  input = """
    genes A, B
    line E
    line W has A, B
    want 1 plant of E x W then backcross to W 2 times selecting A, no B
    """
  expect run_on(input) == refusal(
    1,
    "<stdin>:4:67: can't select no B in generation 1 of 2: in these plants B is 1/2 het, 1/2 fixed",
  )
}
