// These tests run the real main on a simulated machine.
import random
import server/scenarios { CommandResult, run_command, start_command }
import ./breeder { Breeder }
import ./helpers { hash_in_name }

const example: [u8] = embed "../examples/rust.cross"
const example_plan: [u8] = embed "../examples/rust.plan"

fn with_tool(scene: fn()) {
  scenarios.run(main, autostart: false, () => {
    scenarios.write_file("rust.cross", example)
    scene()
  })
}

test "the example, from a file or from standard input" with scenarios {
  with_tool(() => {
    expected = CommandResult { stdout: example_plan.utf8_lossy() }
    expect run_command("rust.cross") == expected
    expect run_command("", input: example.utf8_lossy()) == expected
    expect run_command("-", input: example.utf8_lossy()) == expected
  })
}

test "a file from a Windows editor gives the same plan" with scenarios {
  with_tool(() => {
    input = byte_order_mark + example.utf8_lossy().replace("\n", "\r\n")
    expect run_command("", input: input) == CommandResult { stdout: example_plan.utf8_lossy() }
  })
}

fn refusal(exit_code: u8, message: Str) -> CommandResult {
  CommandResult { exit_code, stderr: "crossplan: {message}\n" }
}

test "a mistake gives its place, and no plan" with scenarios {
  with_tool(() => {
    scenarios.write_file(
      "bad",
      "genes G\nline A has G\nline B\nwant 1 plant of A x B then select fixed G",
    )
    expect run_command("bad")
      == refusal(1, "bad:4:41: can't select fixed G: in these plants G is het")
    expect run_command("", input: "")
      == refusal(1, "<stdin>:1:1: nothing is wanted; add 'want 1 plant of' and a line")
    expect run_command(
      "",
      input: "genes G line A has het G\nL = A then self 70 times then select het G\nwant 1 plant of L",
    )
      == refusal(
        1,
        "<stdin>:2:1: a generation of L needs more than 1,000,000,000,000,000,000 seeds",
      )
  })
}

test "input that can't be read" with scenarios {
  with_tool(() => {
    expect run_command("x") == refusal(2, "\"x\": no such file or folder")
    scenarios.write_file("latin", [0xe9])
    expect run_command("latin") == refusal(2, "latin: the text isn't UTF-8")
    expect run_command("--help").stdout.contains("usage")
  })
}

test "a reader that goes away ends the tool with 141" with scenarios {
  with_tool(() => {
    process = start_command("rust.cross")
    process.close_output()
    expect process.wait_for_exit(1m) == 141
  })
}

test "a comment ends at a carriage return" with scenarios {
  with_tool(() => {
    input = "line Farm\rline Wild\rwant 1 plant of Farm x Wild  # the F1\r  then self\r"
    expect run_command("", input: input).stdout.contains("Self want:1")
  })
}

// These are all that Unicode lists as ending a line.
table LineBreak       | written: Str {
  line_feed           | "\n"
  windows             | "\r\n"
  carriage_return     | "\r"
  vertical_tab        | "\u{b}"
  form_feed           | "\u{c}"
  next_line           | "\u{85}"
  line_separator      | "\u{2028}"
  paragraph_separator | "\u{2029}"
}

test "no mix of line breaks changes a plan" (breaks: [LineBreak; 16]) with scenarios {
  var input = ""
  for at, line in example.utf8_lossy().lines() {
    input.add("{line}  # a note{breaks[at % breaks.size].written}")
  }

  with_tool(() => {
    expect run_command("", input: input) == CommandResult { stdout: example_plan.utf8_lossy() }
  })
}

test "each kind of line break counts as one line in a mistake's place" with scenarios {
  input = "line A  # ours\n\nwant 1 plant of B".replace("\n", each(LineBreak.all).written)
  with_tool(() => {
    expect run_command("", input: input)
      == refusal(1, "<stdin>:3:17: no line called B is declared above")
  })
}

test "a # that touches a name or a number is refused" with scenarios {
  with_tool(() => {
    input = """
      genes A
      line E
      line Wild#7 has A
      want 2 plants of E x Wild#7 then self selecting fixed A
      """
    expect run_command("", input: input) == refusal(1, "<stdin>:3:10: {hash_in_name}")
    expect run_command(
      "",
      input: "line E\nline W from season 2# quarantine\nwant 1 plant of E x W\n",
    ) == refusal(1, "<stdin>:2:21: {hash_in_name}")
  })
}

test "any other # starts a comment, which may hold anything" with scenarios {
  input = """
    #Trial#2
    genes A
    confidence 90%# lower
    line E
    line W has A\t# was Wild#7
    want 2 plants of (E x W)#the F1
      then self selecting fixed A #7
    """
  plan = """
    The whole plan succeeds with at least 90% confidence, over 1 sowing left to chance.
    It assumes 100% germination, 20 seeds per crossed plant and 100 per selfed plant.

    Line    Seeds  From           Genes of the plants kept
    E           1  stock          none
    W           1  stock          A fixed
    want:1      1  E x W          A het
    want:2     15  want:1 selfed  A fixed

    Season 1
      Sow 1 seed of E.
      Sow 1 seed of W.
      Cross E (1 plant) x W (1 plant). Harvest 1 seed of want:1.

    Season 2
      Sow 1 seed of want:1.
      Self want:1 (1 plant). Harvest 15 seeds of want:2.

    Season 3
      Sow 15 seeds of want:2. Select fixed A (1/4 qualify). Keep 2 plants.
      Done: 2 plants of want:2.

    """
  with_tool(() => {
    expect run_command("", input: input) == CommandResult { stdout: plan }
  })
}

test "a count of times over 100 is refused, even in a line that nothing wants" with scenarios {
  unwanted = """
    genes A
    line E
    line W has A
    Unused = E x W then backcross to E 101 times selecting A
    want 1 plant of E
    """
  huge =
    "genes A, B, C\nline E\nline W has A, B, C\nwant 1 plant of E x W then self 1000000000 times"
  with_tool(() => {
    expect run_command("", input: unwanted)
      == refusal(1, "<stdin>:4:36: expected a whole number from 1 to 100, but found '101'")
    expect run_command("", input: huge)
      == refusal(1, "<stdin>:4:33: expected a whole number from 1 to 100, but found '1000000000'")
  })
}

test "the limit of 100 is only on the times of one step" with scenarios {
  input = """
    genes A
    line E
    line W has A
    Deep = E x W then self 100 times then backcross to E 100 times
    want 101 plants of E x W
    """
  plan = """
    No sowing is left to chance.
    It assumes 100% germination, 20 seeds per crossed plant and 100 per selfed plant.

    Line    Seeds  From   Genes of the plants kept
    E           6  stock  none
    W           6  stock  A fixed
    Deep:1    101  E x W  A het

    Season 1
      Sow 6 seeds of E.
      Sow 6 seeds of W.
      Cross E (6 plants) x W (6 plants). Harvest 101 seeds of Deep:1.

    Season 2
      Sow 101 seeds of Deep:1.
      Done: 101 plants of Deep:1.

    """
  with_tool(() => {
    expect run_command("", input: input) == CommandResult { stdout: plan }
  })
}

test "text that's pasted from a document gives its plan" with scenarios {
  input = """
    genes\u{2003}A
    line\u{3000}E
    line W\u{a0}has A\u{a0}# pasted
    germination 90\u{202f}%
    want 2\u{2009}plants of E\u{a0}x\u{a0}W
    """
  plan = """
    The whole plan succeeds with at least 95% confidence, over 3 sowings left to chance.
    It assumes 90% germination, 20 seeds per crossed plant and 100 per selfed plant.

    Line    Seeds  From   Genes of the plants kept
    E           2  stock  none
    W           2  stock  A fixed
    want:1      4  E x W  A het

    Season 1
      Sow 2 seeds of E. Keep 1 plant.
      Sow 2 seeds of W. Keep 1 plant.
      Cross E (1 plant) x W (1 plant). Harvest 4 seeds of want:1.

    Season 2
      Sow 4 seeds of want:1. Keep 2 plants.
      Done: 2 plants of want:1.

    """
  with_tool(() => {
    expect run_command("", input: input) == CommandResult { stdout: plan }
  })
}

test "a pasted dash is refused with its code" with scenarios {
  with_tool(() => {
    expect run_command("", input: "line E\nline\u{a0}CPI–71284\nwant 1 plant of E\n")
      == refusal(1, "<stdin>:2:9: expected a statement, but found '–' (U+2013)")
  })
}

// These are all of Unicode's space separators.
const spaces = " \u{a0}\u{1680}\u{2000}\u{2001}\u{2002}\u{2003}\u{2004}\u{2005}\u{2006}\u{2007}"
  + "\u{2008}\u{2009}\u{200a}\u{202f}\u{205f}\u{3000}"

test "no mix of spaces changes a plan, a mistake or its place" (seed: u64) with scenarios {
  program = Breeder(seed, is_careless: true).program()
  var rng = random.new(seed)
  kinds = spaces.char_list()
  with_tool(() => {
    for ending in ["", " line Wild #7 – ", " line Wild#7", " line CPI – 7", " want 1 plant of  "] {
      plain = " {program}{ending}"
      var pasted = ""
      for c in plain.chars {
        pasted.push_char(if c == ' ' { kinds[rng.below(kinds.size)] } else { c })
      }

      expect run_command("", input: pasted) == run_command("", input: plain)
    }
  })
}

test "an invisible character that isn't a space is refused with its code" with scenarios {
  (character, code) = each(
    ("\u{ad}", "00AD"),
    ("\u{301}", "0301"),
    ("\u{180e}", "180E"),
    ("\u{200b}", "200B"),
    ("\u{2060}", "2060"),
    ("\u{feff}", "FEFF"),
  )

  with_tool(() => {
    expect run_command("", input: "line W{character} has A")
      == refusal(1, "<stdin>:1:7: expected a statement, but found '{character}' (U+{code})")
  })
}
