// The limits on counts, and which statement is blamed for passing one.
import server/scenarios
import ../compiler { compile }
import ../main { refusal, run_on, success }
import ../tokens { Mistake }

with scenarios

test "a count of times over 100 is refused, even in a line that nothing wants" {
  unwanted = """
    genes A
    line E
    line W has A
    Unused = E x W then backcross to E 101 times selecting A
    want 1 plant of E
    """
  huge =
    "genes A, B, C\nline E\nline W has A, B, C\nwant 1 plant of E x W then self 1000000000 times"
  expect run_on(unwanted)
    == refusal(1, "<stdin>:4:36: expected a whole number from 1 to 100, but found '101'")
  expect run_on(huge)
    == refusal(1, "<stdin>:4:33: expected a whole number from 1 to 100, but found '1000000000'")
}

test "the limit of 100 is only on the times of one step" {
  input = """
    genes A
    line E
    line W has A
    Deep = E x W then self 100 times then backcross to E 100 times
    want 101 plants of E x W
    """
  plan = """
    No sowing is left to chance.
    It assumes 100% germination, 20 seeds per crossed plant and 100 per selfed plant.

    Line    Seeds  From   Genes of the plants kept
    E           6  stock  none
    W           6  stock  A fixed
    Deep:1    101  E x W  A het

    Season 1
      Sow 6 seeds of E.
      Sow 6 seeds of W.
      Cross E (6 plants) x W (6 plants). Harvest 101 seeds of Deep:1.

    Season 2
      Sow 101 seeds of Deep:1.
      Done: 101 plants of Deep:1.

    """
  expect run_on(input) == success(plan)
}

test "an unselected line that's too large isn't blamed on a statement that selects its generation" {
  input = """
    genes A
    line E
    line W has A
    germination 90%
    Resistant = E x W then self selecting fixed A
    Bulk = E x W then self
    want 2000000000 plants of Bulk
    """
  expect run_on(input)
    == refusal(1, "<stdin>:6:1: a generation of Bulk needs more than 1,000,000,000 plants")
}

test "a doubled line's batches count together, and the statement that defines it is blamed" {
  input = """
    line E
    line Late from season 9
    doubling 100%
    DH = E then double
    want 1000000000000000000 plants of DH
    want 1 plant of DH x Late
    """
  expect run_on(input) == refusal(
    1,
    "<stdin>:4:1: a generation of DH needs more than 1,000,000,000,000,000,000 plantlets",
  )
}

test "a plan that would have trillions of plants counted is refused at once" {
  expect compile("""
    genes A, B, C, D, E, F, G  germination 90%  line Farm  line Wild has A, B, C, D, E, F, G
    Stack = Farm x Wild then backcross to Farm 6 times then select A, B, C, D, E, F, G
    want 3 plants of Stack
    """) fails Mistake { message: "a generation of Stack needs more than 1,000,000,000 plants", .. }
}

test "a doubled line that's too large is refused, in one batch or over several" {
  wants = each(
    "doubling 0.0000000000000000001%  want 1 plant of DH",
    "doubling 100%  want 1000000000000000000 plants of DH  want 1 plant of DH x Late",
  )

  expect compile(
    "line Farm  line Late from season 9  DH = Farm then double  {wants}"
  ) fails Mistake {
    message: "a generation of DH needs more than 1,000,000,000,000,000,000 plantlets",
    ..,
  }
}
