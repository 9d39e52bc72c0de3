// Where a # starts a comment, and where it's a mistake.
import server/scenarios
import ../helpers { hash_after_bracket, hash_in_name }
import ../main { refusal, run_on, success }

with scenarios

test "a # that touches a name or a number is refused" {
  input = """
    genes A
    line E
    line Wild#7 has A
    want 2 plants of E x Wild#7 then self selecting fixed A
    """
  expect run_on(input) == refusal(1, "<stdin>:3:10: {hash_in_name}")
  expect run_on("line E\nline W from season 2# quarantine\nwant 1 plant of E x W\n")
    == refusal(1, "<stdin>:2:21: {hash_in_name}")
}

test "a # that touches a closing bracket is refused" {
  numbered =
    "genes A\nline E\nline W has A\nwant 2 plants of (E x W)#7 then self selecting fixed A\n"
  commented = """
    #Trial#2
    genes A
    confidence 90%# lower
    line E
    line W has A\t# was Wild#7
    want 2 plants of (E x W)#the F1
      then self selecting fixed A #7
    """
  expect run_on(numbered) == refusal(1, "<stdin>:4:25: {hash_after_bracket}")
  expect run_on(commented) == refusal(1, "<stdin>:6:25: {hash_after_bracket}")
}

test "a # that touches no word or closing bracket starts a comment, which may hold anything" {
  input = """
    #Trial#2
    genes A
    confidence 90%# lower
    line E
    line W has A\t# was Wild#7
    want 2 plants of (E x W) #the F1
      then self selecting fixed A #7
    """
  plan = """
    The whole plan succeeds with at least 90% confidence, over 1 sowing left to chance.
    It assumes 100% germination, 20 seeds per crossed plant and 100 per selfed plant.

    Line    Seeds  From           Genes of the plants kept
    E           1  stock          none
    W           1  stock          A fixed
    want:1      1  E x W          A het
    want:2     15  want:1 selfed  A fixed

    Season 1
      Sow 1 seed of E.
      Sow 1 seed of W.
      Cross E (1 plant) x W (1 plant). Harvest 1 seed of want:1.

    Season 2
      Sow 1 seed of want:1.
      Self want:1 (1 plant). Harvest 15 seeds of want:2.

    Season 3
      Sow 15 seeds of want:2. Select fixed A (1/4 qualify). Keep 2 plants.
      Done: 2 plants of want:2.

    """
  expect run_on(input) == success(plan)
}
