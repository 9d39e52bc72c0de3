// The spaces, dashes and invisible characters that come with text from a document.
import random
import server/scenarios
import ../breeder { Breeder }
import ../main { refusal, run_on, success }

with scenarios

test "text that's pasted from a document gives its plan" {
  input = """
    genes\u{2003}A
    line\u{3000}E
    line W\u{a0}has A\u{a0}# pasted
    germination 90\u{202f}%
    want 2\u{2009}plants of E\u{a0}x\u{a0}W
    """
  plan = """
    The whole plan succeeds with at least 95% confidence, over 3 sowings left to chance.
    It assumes 90% germination, 20 seeds per crossed plant and 100 per selfed plant.

    Line    Seeds  From   Genes of the plants kept
    E           2  stock  none
    W           2  stock  A fixed
    want:1      4  E x W  A het

    Season 1
      Sow 2 seeds of E. Keep 1 plant.
      Sow 2 seeds of W. Keep 1 plant.
      Cross E (1 plant) x W (1 plant). Harvest 4 seeds of want:1.

    Season 2
      Sow 4 seeds of want:1. Keep 2 plants.
      Done: 2 plants of want:1.

    """
  expect run_on(input) == success(plan)
}

// These are all of Unicode's space separators.
const spaces = " \u{a0}\u{1680}\u{2000}\u{2001}\u{2002}\u{2003}\u{2004}\u{2005}\u{2006}\u{2007}"
  + "\u{2008}\u{2009}\u{200a}\u{202f}\u{205f}\u{3000}"

test "no mix of spaces changes a plan, a mistake or its place" (seed: u64) {
  set_time_limit(5m)  // A rare program has many sowings of hundreds of millions of seeds.
  program = Breeder(seed, is_careless: true).program()
  var rng = random.new(seed)
  kinds = spaces.char_list()
  for ending in ["", " line Wild #7 – ", " line Wild#7", " line CPI – 7", " want 1 plant of  "] {
    plain = " {program}{ending}"
    var pasted = ""
    for c in plain.chars {
      pasted.push_char(if c == ' ' { kinds[rng.below(kinds.size)] } else { c })
    }

    expect run_on(pasted) == run_on(plain)
  }
}

test "a pasted dash is refused with its code" {
  expect run_on("line E\nline\u{a0}CPI–71284\nwant 1 plant of E\n")
    == refusal(1, "<stdin>:2:9: expected a statement, but found '–' (U+2013)")
}

test "an invisible character that isn't a space is refused with its code" {
  (character, code) = each(
    ("\u{ad}", "00AD"),
    ("\u{301}", "0301"),
    ("\u{180e}", "180E"),
    ("\u{200b}", "200B"),
    ("\u{2060}", "2060"),
    ("\u{feff}", "FEFF"),
  )

  expect run_on("line W{character} has A")
    == refusal(1, "<stdin>:1:7: expected a statement, but found '{character}' (U+{code})")
}
