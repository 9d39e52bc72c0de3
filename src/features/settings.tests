// The settings that a program may not give.
import server/scenarios
import ../main { refusal, run_on }

with scenarios

test "a confidence of 0.95% is refused, as a likely slip for 95%" {
  input = """
    genes A
    line E
    line W has A
    confidence 0.95%
    want 1 plant of E x W then self selecting fixed A
    """
  expect run_on(input)
    == refusal(1, "<stdin>:4:1: the confidence has to be at least 1% and below 100%")
}

test "each of the three yields may be set, but only once" {
  input = """
    line E
    yield 5 seeds per selfed plant
    yield 5 seeds per crossed plant
    yield 5 plantlets per donor plant
    yield 1 seed per selfed plant
    want 1 plant of E
    """
  expect run_on(input) == refusal(1, "<stdin>:5:1: the yield of a selfed plant is already set")
}
