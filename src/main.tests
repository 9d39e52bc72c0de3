// These tests run the real main on a simulated machine.
import server/scenarios { CommandResult, run_command, start_command }

const example: [u8] = embed "../examples/rust.cross"
const example_plan: [u8] = embed "../examples/rust.plan"

with scenarios

// Runs the scene on a machine that has the tool, and no files.
fn with_tool(scene: fn()) { scenarios.run(main, autostart: false, scene) }

// Runs the tool with this program on its standard input.
pub fn run_on(input: Str) -> CommandResult {
  var outcome = CommandResult {}
  with_tool(() => { outcome = run_command("", input: input) })
  outcome
}

pub fn success(plan: Str) -> CommandResult { CommandResult { stdout: plan } }

pub fn refusal(exit_code: u8, message: Str) -> CommandResult {
  CommandResult { exit_code, stderr: "crossplan: {message}\n" }
}

test "the example, from a file or from standard input" {
  with_tool(() => {
    scenarios.write_file("rust.cross", example)
    expected = success(example_plan.utf8_lossy())
    expect run_command("rust.cross") == expected
    expect run_command("", input: example.utf8_lossy()) == expected
    expect run_command("-", input: example.utf8_lossy()) == expected
  })
}

test "a file from a Windows editor gives the same plan" {
  input = byte_order_mark + example.utf8_lossy().replace("\n", "\r\n")
  expect run_on(input) == success(example_plan.utf8_lossy())
}

test "a mistake gives its place, and no plan" {
  with_tool(() => {
    scenarios.write_file(
      "bad",
      "genes G\nline A has G\nline B\nwant 1 plant of A x B then select fixed G",
    )
    expect run_command("bad")
      == refusal(1, "bad:4:41: can't select fixed G: in these plants G is het")
    expect run_command("", input: "")
      == refusal(1, "<stdin>:1:1: nothing is wanted; add 'want 1 plant of' and a line")
    expect run_command(
      "",
      input: "genes G line A has het G\nL = A then self 70 times then select het G\nwant 1 plant of L",
    )
      == refusal(
        1,
        "<stdin>:2:1: a generation of L needs more than 1,000,000,000,000,000,000 seeds",
      )
  })
}

test "input that can't be read" {
  with_tool(() => {
    expect run_command("x") == refusal(2, "\"x\": no such file or folder")
    scenarios.write_file("latin", [0xe9])
    expect run_command("latin") == refusal(2, "latin: the text isn't UTF-8")
    expect run_command("--help").stdout.contains("usage")
  })
}

test "a reader that goes away ends the tool with 141" {
  with_tool(() => {
    scenarios.write_file("rust.cross", example)
    process = start_command("rust.cross")
    process.close_output()
    expect process.wait_for_exit(1m) == 141
  })
}

test "a comment ends at a carriage return" {
  input = "line Farm\rline Wild\rwant 1 plant of Farm x Wild  # the F1\r  then self\r"
  expect run_on(input).stdout.contains("Self want:1")
}

// These are all that Unicode lists as ending a line.
table LineBreak       | written: Str {
  line_feed           | "\n"
  windows             | "\r\n"
  carriage_return     | "\r"
  vertical_tab        | "\u{b}"
  form_feed           | "\u{c}"
  next_line           | "\u{85}"
  line_separator      | "\u{2028}"
  paragraph_separator | "\u{2029}"
}

test "no mix of line breaks changes a plan" (breaks: [LineBreak; 16]) {
  var input = ""
  for at, line in example.utf8_lossy().lines() {
    input.add("{line}  # a note{breaks[at % breaks.size].written}")
  }

  expect run_on(input) == success(example_plan.utf8_lossy())
}

test "each kind of line break counts as one line in a mistake's place" {
  input = "line A  # ours\n\nwant 1 plant of B".replace("\n", each(LineBreak.all).written)
  expect run_on(input) == refusal(1, "<stdin>:3:17: no line called B is declared above")
}

test "doubled haploids fix three genes with about 350 plantlets" {
  input = """
    genes A, B, C
    germination 90%
    line E
    line W has A, B, C
    F1 = E x W
    DH = F1 then double selecting A, fixed B, C
    want 20 plants of DH
    """
  plan = """
    The whole plan succeeds with at least 95% confidence, over 4 sowings left to chance.
    It assumes 90% germination, 20 seeds per crossed plant and 100 per selfed plant.
    It assumes 70% doubling, 10 plantlets per donor plant and 2 seasons in culture.

    Line  Seeds  From        Genes of the plants kept
    E         5  stock       none
    W         5  stock       A fixed; B fixed; C fixed
    F1       45  E x W       A het; B het; C het
    DH      352  F1 doubled  A fixed; B fixed; C fixed

    Season 1
      Sow 5 seeds of E. Keep 3 plants.
      Sow 5 seeds of W. Keep 3 plants.
      Cross E (3 plants) x W (3 plants). Harvest 45 seeds of F1.

    Season 2
      Sow 45 seeds of F1. Keep 36 plants.
      Culture F1 (36 plants). Order 352 plantlets of DH for season 4.

    Season 4
      Plant 352 plantlets of DH. Select A, fixed B, C (1/8 qualify). Keep 20 plants.
      Done: 20 plants of DH.

    """
  expect run_on(input) == success(plan)
}

test "each season that needs a doubled line has one batch, and its selfed seed is stored" {
  input = """
    genes A, B
    line E
    line W has A
    line Late has B from season 6
    F1 = E x W
    DH = F1 then double selecting A
    want 3 plants of DH
    want 30 plants of DH x Late
    want 1 plant of (DH then self) x Late
    doubling 62.5%
    yield 4 plantlets per donor plant
    culture takes 1 season
    """
  plan = """
    The whole plan succeeds with at least 95% confidence, over 2 sowings left to chance.
    It assumes 100% germination, 20 seeds per crossed plant and 100 per selfed plant.
    It assumes 62.5% doubling, 4 plantlets per donor plant and 1 season in culture.

    Line    Seeds  From           Genes of the plants kept
    E           1  stock          none
    W           1  stock          A fixed
    Late        3  stock          B fixed
    F1         11  E x W          A het
    DH         41  F1 doubled     A fixed
    want:1     30  DH x Late      A het; B het
    want:2      1  DH selfed      A fixed
    want:3      1  want:2 x Late  A het; B het

    Season 1
      Sow 1 seed of E.
      Sow 1 seed of W.
      Cross E (1 plant) x W (1 plant). Harvest 11 seeds of F1.

    Season 2
      Sow 7 seeds of F1.
      Culture F1 (7 plants). Order 25 plantlets of DH for season 3.

    Season 3
      Plant 25 plantlets of DH. Select A (1/2 qualify). Keep 4 plants: 3 wanted, 1 for want:2.
      Self DH (1 plant). Harvest 1 seed of want:2.
      Done: 3 plants of DH.

    Season 5
      Sow 4 seeds of F1.
      Culture F1 (4 plants). Order 16 plantlets of DH for season 6.

    Season 6
      Sow 3 seeds of Late. Keep 3 plants: 1 for want:3, 2 for want:1.
      Plant 16 plantlets of DH. Select A (1/2 qualify). Keep 2 plants.
      Sow 1 seed of want:2.
      Cross DH (2 plants) x Late (2 plants). Harvest 30 seeds of want:1.
      Cross want:2 (1 plant) x Late (1 plant). Harvest 1 seed of want:3.

    Season 7
      Sow 30 seeds of want:1.
      Sow 1 seed of want:3.
      Done: 30 plants of want:1.
      Done: 1 plant of want:3.

    """
  expect run_on(input) == success(plan)
}

test "donors give one plantlet each only for the line that selects a gene that they vary in" {
  input = """
    genes A, B
    confidence 90% per sowing
    line E
    line W has A, B
    F2 = E x W then self selecting A, B
    want 25 plants of F2 then double
    want 5 plants of F2 then double selecting A, B
    """
  plan = """
    Each sowing by itself succeeds with at least 90% confidence, with 3 sowings left to chance.
    It assumes 100% germination, 20 seeds per crossed plant and 100 per selfed plant.
    It assumes 70% doubling, 10 plantlets per donor plant and 2 seasons in culture.

    Line    Seeds  From         Genes of the plants kept
    E           1  stock        none
    W           1  stock        A fixed; B fixed
    F2:1        1  E x W        A het; B het
    F2         60  F2:1 selfed  A 2/3 het, 1/3 fixed; B 2/3 het, 1/3 fixed
    want:1     41  F2 doubled   A 1/3 absent, 2/3 fixed; B 1/3 absent, 2/3 fixed
    want:2     24  F2 doubled   A fixed; B fixed

    Season 1
      Sow 1 seed of E.
      Sow 1 seed of W.
      Cross E (1 plant) x W (1 plant). Harvest 1 seed of F2:1.

    Season 2
      Sow 1 seed of F2:1.
      Self F2:1 (1 plant). Harvest 60 seeds of F2.

    Season 3
      Sow 60 seeds of F2. Select A, B (9/16 qualify). Keep 29 plants: 24 for want:2, 5 for want:1.
      Culture F2 (5 plants). Order 41 plantlets of want:1 for season 5.
      Culture F2 (24 plants, one plantlet from each). Order 24 plantlets of want:2 for season 5.

    Season 5
      Plant 41 plantlets of want:1. Keep 25 plants.
      Plant 24 plantlets of want:2. Select A, B (4/9 qualify). Keep 5 plants.
      Done: 25 plants of want:1.
      Done: 5 plants of want:2.

    """
  expect run_on(input) == success(plan)
}

test "a doubled line is shared, and can be doubled again" {
  input = """
    genes A, B
    doubling 100%
    yield 1 plantlet per donor plant
    culture takes 3 seasons
    line E
    line W has A, B
    F1 = E x W
    One = F1 then double selecting fixed A, no B
    Two = E x W then double then select no B then select fixed A
    F2 = F1 then self selecting fixed A, no B
    Again = Two then double
    want 2 plants of One
    want 2 plants of F2
    want 1 plant of Again
    """
  plan = """
    The whole plan succeeds with at least 95% confidence, over 2 sowings left to chance.
    It assumes 100% germination, 20 seeds per crossed plant and 100 per selfed plant.
    It assumes 100% doubling, 1 plantlet per donor plant and 3 seasons in culture.

    Line       Seeds  From         Genes of the plants kept
    E              2  stock        none
    W              2  stock        A fixed; B fixed
    F1            28  E x W        A het; B het
    One = Two     27  F1 doubled   A fixed
    F2            87  F1 selfed    A fixed
    Again          1  One doubled  A fixed

    Season 1
      Sow 2 seeds of E.
      Sow 2 seeds of W.
      Cross E (2 plants) x W (2 plants). Harvest 28 seeds of F1.

    Season 2
      Sow 28 seeds of F1. Keep 28 plants: 1 for F2, 27 for One.
      Culture F1 (27 plants). Order 27 plantlets of One for season 5.
      Self F1 (1 plant). Harvest 87 seeds of F2.

    Season 3
      Sow 87 seeds of F2. Select fixed A, no B (1/16 qualify). Keep 2 plants.
      Done: 2 plants of F2.

    Season 5
      Plant 27 plantlets of One. Select fixed A, no B (1/4 qualify). Keep 3 plants: 2 wanted, 1 for Again.
      Culture One (1 plant). Order 1 plantlet of Again for season 8.
      Done: 2 plants of One.

    Season 8
      Plant 1 plantlet of Again.
      Done: 1 plant of Again.

    """
  expect run_on(input) == success(plan)
}

test "a doubled line and its donor can both be crossed back to" {
  input = """
    genes A, B
    germination 80%
    line Land has het A
    line W has B
    Pure = Land then double selecting A
    BC = Pure x W then backcross to Pure 2 times selecting B
    want 1 plant of BC then backcross to Land selecting B
    """
  plan = """
    The whole plan succeeds with at least 95% confidence, over 12 sowings left to chance.
    It assumes 80% germination, 20 seeds per crossed plant and 100 per selfed plant.
    It assumes 70% doubling, 10 plantlets per donor plant and 2 seasons in culture.

    Line    Seeds  From          Genes of the plants kept
    Land       22  stock         A het
    W           4  stock         B fixed
    Pure       39  Land doubled  A fixed
    BC:1        4  Pure x W      A het; B het
    BC:2       11  BC:1 x Pure   A 1/2 het, 1/2 fixed; B het
    BC         11  BC:2 x Pure   A 1/4 het, 3/4 fixed; B het
    want:1     11  BC x Land     A 1/16 absent, 1/2 het, 7/16 fixed; B het

    Season 1
      Sow 6 seeds of Land. Keep 2 plants.
      Culture Land (2 plants). Order 13 plantlets of Pure for season 3.

    Season 2
      Sow 6 seeds of Land. Keep 2 plants.
      Culture Land (2 plants). Order 13 plantlets of Pure for season 4.

    Season 3
      Sow 6 seeds of Land. Keep 2 plants.
      Sow 4 seeds of W. Keep 1 plant.
      Plant 13 plantlets of Pure. Select A (1/2 qualify). Keep 1 plant.
      Culture Land (2 plants). Order 13 plantlets of Pure for season 5.
      Cross Pure (1 plant) x W (1 plant). Harvest 4 seeds of BC:1.

    Season 4
      Plant 13 plantlets of Pure. Select A (1/2 qualify). Keep 1 plant.
      Sow 4 seeds of BC:1. Keep 1 plant.
      Cross BC:1 (1 plant) x Pure (1 plant). Harvest 11 seeds of BC:2.

    Season 5
      Plant 13 plantlets of Pure. Select A (1/2 qualify). Keep 1 plant.
      Sow 11 seeds of BC:2. Select B (1/2 qualify). Keep 1 plant.
      Cross BC:2 (1 plant) x Pure (1 plant). Harvest 11 seeds of BC.

    Season 6
      Sow 4 seeds of Land. Keep 1 plant.
      Sow 11 seeds of BC. Select B (1/2 qualify). Keep 1 plant.
      Cross BC (1 plant) x Land (1 plant). Harvest 11 seeds of want:1.

    Season 7
      Sow 11 seeds of want:1. Select B (1/2 qualify). Keep 1 plant.
      Done: 1 plant of want:1.

    """
  expect run_on(input) == success(plan)
}

test "a plan with no batch says nothing of doubling, and may use its words as names" {
  input = """
    genes A
    doubling 50%
    culture takes 3 seasons
    line double
    line donor has A
    doubling = double x donor
    culture = doubling then self selecting fixed A
    Unused = doubling then double selecting A
    want 1 plant of culture
    """
  plan = """
    The whole plan succeeds with at least 95% confidence, over 1 sowing left to chance.
    It assumes 100% germination, 20 seeds per crossed plant and 100 per selfed plant.

    Line      Seeds  From             Genes of the plants kept
    double        1  stock            none
    donor         1  stock            A fixed
    doubling      1  double x donor   A het
    culture      11  doubling selfed  A fixed

    Season 1
      Sow 1 seed of double.
      Sow 1 seed of donor.
      Cross double (1 plant) x donor (1 plant). Harvest 1 seed of doubling.

    Season 2
      Sow 1 seed of doubling.
      Self doubling (1 plant). Harvest 11 seeds of culture.

    Season 3
      Sow 11 seeds of culture. Select fixed A (1/4 qualify). Keep 1 plant.
      Done: 1 plant of culture.

    """
  expect run_on(input) == success(plan)
}

test "a het doubled haploid is refused, and so is a doubling of 0%" {
  het = "genes A\nline E\nline W has A\nwant 1 plant of E x W then double selecting het A\n"
  expect run_on(het)
    == refusal(1, "<stdin>:4:49: can't select het A: in these plants A is 1/2 absent, 1/2 fixed")
  expect run_on("line E\ndoubling 0%\nwant 1 plant of E then double\n")
    == refusal(1, "<stdin>:2:1: the doubling has to be above 0%")
}

test "a closed season puts off its work, and all that depends on it" {
  input = """
    genes Rph15
    line Compass
    line Wild has Rph15
    closed in season 3
    BC1 = Compass x Wild then backcross to Compass selecting Rph15
    Resistant = BC1 then self selecting fixed Rph15
    want 2 plants of Resistant
    """
  plan = """
    The whole plan succeeds with at least 95% confidence, over 2 sowings left to chance.
    It assumes 100% germination, 20 seeds per crossed plant and 100 per selfed plant.

    Line       Seeds  From             Genes of the plants kept
    Compass        2  stock            none
    Wild           1  stock            Rph15 fixed
    BC1:1          1  Compass x Wild   Rph15 het
    BC1            6  BC1:1 x Compass  Rph15 het
    Resistant     20  BC1 selfed       Rph15 fixed

    Season 1
      Sow 1 seed of Compass.
      Sow 1 seed of Wild.
      Cross Compass (1 plant) x Wild (1 plant). Harvest 1 seed of BC1:1.

    Season 2
      Sow 1 seed of Compass.
      Sow 1 seed of BC1:1.
      Cross BC1:1 (1 plant) x Compass (1 plant). Harvest 6 seeds of BC1.

    Season 3
      Closed.

    Season 4
      Sow 6 seeds of BC1. Select Rph15 (1/2 qualify). Keep 1 plant.
      Self BC1 (1 plant). Harvest 20 seeds of Resistant.

    Season 5
      Sow 20 seeds of Resistant. Select fixed Rph15 (1/4 qualify). Keep 2 plants.
      Done: 2 plants of Resistant.

    """
  expect run_on(input) == success(plan)
}

test "closed seasons may come in any order or twice, and those after the last job aren't listed" {
  input = """
    closed in season 9
    closed in season 2
    genes A
    line E
    line W has A from season 2
    closed in season 1
    want 30 plants of E x W
    closed in season 4
    closed in season 2
    """
  plan = """
    No sowing is left to chance.
    It assumes 100% germination, 20 seeds per crossed plant and 100 per selfed plant.

    Line    Seeds  From   Genes of the plants kept
    E           2  stock  none
    W           2  stock  A fixed
    want:1     30  E x W  A het

    Season 1
      Closed.

    Season 2
      Closed.

    Season 3
      Sow 2 seeds of E.
      Sow 2 seeds of W.
      Cross E (2 plants) x W (2 plants). Harvest 30 seeds of want:1.

    Season 4
      Closed.

    Season 5
      Sow 30 seeds of want:1.
      Done: 30 plants of want:1.

    """
  expect run_on(input) == success(plan)
}

test "two uses that now fall in one season share a sowing" {
  input = """
    genes A, B
    line E
    line W has A
    line Late has B from season 4
    F2 = E x W then self selecting fixed A
    want 3 plants of F2
    want 30 plants of F2 x Late
    closed in season 3
    """
  plan = """
    The whole plan succeeds with at least 95% confidence, over 1 sowing left to chance.
    It assumes 100% germination, 20 seeds per crossed plant and 100 per selfed plant.

    Line    Seeds  From         Genes of the plants kept
    E           1  stock        none
    W           1  stock        A fixed
    Late        2  stock        B fixed
    F2:1        1  E x W        A het
    F2         34  F2:1 selfed  A fixed
    want:1     30  F2 x Late    A het; B het

    Season 1
      Sow 1 seed of E.
      Sow 1 seed of W.
      Cross E (1 plant) x W (1 plant). Harvest 1 seed of F2:1.

    Season 2
      Sow 1 seed of F2:1.
      Self F2:1 (1 plant). Harvest 34 seeds of F2.

    Season 3
      Closed.

    Season 4
      Sow 2 seeds of Late.
      Sow 34 seeds of F2. Select fixed A (1/4 qualify). Keep 5 plants: 3 wanted, 2 for want:1.
      Cross F2 (2 plants) x Late (2 plants). Harvest 30 seeds of want:1.
      Done: 3 plants of F2.

    Season 5
      Sow 30 seeds of want:1.
      Done: 30 plants of want:1.

    """
  expect run_on(input) == success(plan)
}

test "a closed season is listed among seasons that have no work, and 'from season' doesn't move" {
  input = """
    genes A
    germination 90%
    line E
    line W has A
    line Late from season 6
    closed in season 1
    closed in season 4
    want 2 plants of E x W x Late then select A
    """
  plan = """
    The whole plan succeeds with at least 95% confidence, over 5 sowings left to chance.
    It assumes 90% germination, 20 seeds per crossed plant and 100 per selfed plant.

    Line    Seeds  From           Genes of the plants kept
    E           2  stock          none
    W           2  stock          A fixed
    Late        2  stock          none
    want:1      2  E x W          A het
    want:2     12  want:1 x Late  A het

    Season 1
      Closed.

    Season 2
      Sow 2 seeds of E. Keep 1 plant.
      Sow 2 seeds of W. Keep 1 plant.
      Cross E (1 plant) x W (1 plant). Harvest 2 seeds of want:1.

    Season 4
      Closed.

    Season 6
      Sow 2 seeds of Late. Keep 1 plant.
      Sow 2 seeds of want:1. Keep 1 plant.
      Cross want:1 (1 plant) x Late (1 plant). Harvest 12 seeds of want:2.

    Season 7
      Sow 12 seeds of want:2. Select A (1/2 qualify). Keep 2 plants.
      Done: 2 plants of want:2.

    """
  expect run_on(input) == success(plan)
}

test "a doubled line is planned around closed seasons" {
  input = """
    genes A
    line E
    line W has A
    closed in season 1
    closed in season 6
    DH = E x W then double selecting A
    want 150 plants of DH then self
    """
  plan = """
    The whole plan succeeds with at least 95% confidence, over 1 sowing left to chance.
    It assumes 100% germination, 20 seeds per crossed plant and 100 per selfed plant.
    It assumes 70% doubling, 10 plantlets per donor plant and 2 seasons in culture.

    Line    Seeds  From          Genes of the plants kept
    E           1  stock         none
    W           1  stock         A fixed
    DH:1        2  E x W         A het
    DH         12  DH:1 doubled  A fixed
    want:1    150  DH selfed     A fixed

    Season 1
      Closed.

    Season 2
      Sow 1 seed of E.
      Sow 1 seed of W.
      Cross E (1 plant) x W (1 plant). Harvest 2 seeds of DH:1.

    Season 3
      Sow 2 seeds of DH:1.
      Culture DH:1 (2 plants). Order 12 plantlets of DH for season 5.

    Season 5
      Plant 12 plantlets of DH. Select A (1/2 qualify). Keep 2 plants.
      Self DH (2 plants). Harvest 150 seeds of want:1.

    Season 6
      Closed.

    Season 7
      Sow 150 seeds of want:1.
      Done: 150 plants of want:1.

    """
  expect run_on(input) == success(plan)
}

test "'closed' and 'in' may be names in a program that closes a season" {
  input = """
    line E
    line in
    closed = E x in
    closed in season 2
    want 1 plant of closed
    closed in season 1000000000000000000
    """
  plan = """
    No sowing is left to chance.
    It assumes 100% germination, 20 seeds per crossed plant and 100 per selfed plant.

    Line    Seeds  From    Genes of the plants kept
    E           1  stock   none
    in          1  stock   none
    closed      1  E x in  none

    Season 1
      Sow 1 seed of E.
      Sow 1 seed of in.
      Cross E (1 plant) x in (1 plant). Harvest 1 seed of closed.

    Season 2
      Closed.

    Season 3
      Sow 1 seed of closed.
      Done: 1 plant of closed.

    """
  expect run_on(input) == success(plan)
}

test "season 0 can't be closed" {
  expect run_on("line E\nclosed in season 0\nwant 1 plant of E\n") == refusal(
    1,
    "<stdin>:2:18: expected a whole number from 1 to 1,000,000,000,000,000,000, but found '0'",
  )
}

test "a cross of two plants from one doubled plant gives only the frequency" {
  input = """
    genes A
    line E
    line W has A
    Kept = E x W then double then self
    want 10 plants of Kept x Kept
    """
  plan = """
    The whole plan succeeds with at least 95% confidence, over 1 sowing left to chance.
    It assumes 100% germination, 20 seeds per crossed plant and 100 per selfed plant.
    It assumes 70% doubling, 10 plantlets per donor plant and 2 seasons in culture.

    Line    Seeds  From            Genes of the plants kept
    E           1  stock           none
    W           1  stock           A fixed
    Kept:1      1  E x W           A het
    Kept:2      3  Kept:1 doubled  A 1/2 absent, 1/2 fixed
    Kept        2  Kept:2 selfed   A 1/2 absent, 1/2 fixed
    want:1     10  Kept x Kept     A frequency 1/2 (from related parents)

    Season 1
      Sow 1 seed of E.
      Sow 1 seed of W.
      Cross E (1 plant) x W (1 plant). Harvest 1 seed of Kept:1.

    Season 2
      Sow 1 seed of Kept:1.
      Culture Kept:1 (1 plant). Order 3 plantlets of Kept:2 for season 4.

    Season 4
      Plant 3 plantlets of Kept:2. Keep 1 plant.
      Self Kept:2 (1 plant). Harvest 2 seeds of Kept.

    Season 5
      Sow 2 seeds of Kept. Keep 2 plants: 1 for want:1, 1 for want:1.
      Cross Kept (1 plant) x Kept (1 plant). Harvest 10 seeds of want:1.

    Season 6
      Sow 10 seeds of want:1.
      Done: 10 plants of want:1.

    """
  expect run_on(input) == success(plan)
}

test "the frequency lasts through selfing, but not doubling or an unrelated cross" {
  input = """
    genes A
    line E
    line W has A
    P = E x W then self 2 times
    BC = E x P then backcross to P 2 times
    Selfed = BC then self 2 times
    want 1 plant of Selfed x E
    want 1 plant of Selfed then double
    """
  plan = """
    The whole plan succeeds with at least 95% confidence, over 1 sowing left to chance.
    It assumes 100% germination, 20 seeds per crossed plant and 100 per selfed plant.
    It assumes 70% doubling, 10 plantlets per donor plant and 2 seasons in culture.

    Line      Seeds  From             Genes of the plants kept
    E             3  stock            none
    W             1  stock            A fixed
    P:1           1  E x W            A het
    P:2           1  P:1 selfed       A 1/4 absent, 1/2 het, 1/4 fixed
    P             3  P:2 selfed       A 3/8 absent, 1/4 het, 3/8 fixed
    BC:1          1  E x P            A 1/2 absent, 1/2 het
    BC:2          1  BC:1 x P         A frequency 3/8 (from related parents)
    BC            1  BC:2 x P         A frequency 7/16 (from related parents)
    Selfed:1      1  BC selfed        A frequency 7/16 (from related parents)
    Selfed        2  Selfed:1 selfed  A frequency 7/16 (from related parents)
    want:1        1  Selfed x E       A 9/16 absent, 7/16 het
    want:2        3  Selfed doubled   A 9/16 absent, 7/16 fixed

    Season 1
      Sow 1 seed of E.
      Sow 1 seed of W.
      Cross E (1 plant) x W (1 plant). Harvest 1 seed of P:1.

    Season 2
      Sow 1 seed of P:1.
      Self P:1 (1 plant). Harvest 1 seed of P:2.

    Season 3
      Sow 1 seed of P:2.
      Self P:2 (1 plant). Harvest 3 seeds of P.

    Season 4
      Sow 1 seed of E.
      Sow 1 seed of P.
      Cross E (1 plant) x P (1 plant). Harvest 1 seed of BC:1.

    Season 5
      Sow 1 seed of P.
      Sow 1 seed of BC:1.
      Cross BC:1 (1 plant) x P (1 plant). Harvest 1 seed of BC:2.

    Season 6
      Sow 1 seed of P.
      Sow 1 seed of BC:2.
      Cross BC:2 (1 plant) x P (1 plant). Harvest 1 seed of BC.

    Season 7
      Sow 1 seed of BC.
      Self BC (1 plant). Harvest 1 seed of Selfed:1.

    Season 8
      Sow 1 seed of Selfed:1.
      Self Selfed:1 (1 plant). Harvest 2 seeds of Selfed.

    Season 9
      Sow 1 seed of E.
      Sow 2 seeds of Selfed. Keep 2 plants: 1 for want:2, 1 for want:1.
      Cross Selfed (1 plant) x E (1 plant). Harvest 1 seed of want:1.
      Culture Selfed (1 plant). Order 3 plantlets of want:2 for season 11.

    Season 10
      Sow 1 seed of want:1.
      Done: 1 plant of want:1.

    Season 11
      Plant 3 plantlets of want:2. Keep 1 plant.
      Done: 1 plant of want:2.

    """
  expect run_on(input) == success(plan)
}

test "parents are related gene by gene, and a line that isn't grown selects nothing" {
  input = """
    genes A, B
    line E
    line W has A, B
    P = E x W then backcross to E 3 times selecting A
    Pure = P x P then select fixed A
    Unused = Pure then self selecting no B
    want 1 plant of Pure
    """
  plan = """
    The whole plan succeeds with at least 95% confidence, over 4 sowings left to chance.
    It assumes 100% germination, 20 seeds per crossed plant and 100 per selfed plant.

    Line  Seeds  From     Genes of the plants kept
    E         4  stock    none
    W         1  stock    A fixed; B fixed
    P:1       1  E x W    A het; B het
    P:2       7  P:1 x E  A het; B 1/2 absent, 1/2 het
    P:3       7  P:2 x E  A het; B 3/4 absent, 1/4 het
    P        10  P:3 x E  A het; B 7/8 absent, 1/8 het
    Pure     16  P x P    A fixed; B frequency 1/16 (from related parents)

    Season 1
      Sow 1 seed of E.
      Sow 1 seed of W.
      Cross E (1 plant) x W (1 plant). Harvest 1 seed of P:1.

    Season 2
      Sow 1 seed of E.
      Sow 1 seed of P:1.
      Cross P:1 (1 plant) x E (1 plant). Harvest 7 seeds of P:2.

    Season 3
      Sow 1 seed of E.
      Sow 7 seeds of P:2. Select A (1/2 qualify). Keep 1 plant.
      Cross P:2 (1 plant) x E (1 plant). Harvest 7 seeds of P:3.

    Season 4
      Sow 1 seed of E.
      Sow 7 seeds of P:3. Select A (1/2 qualify). Keep 1 plant.
      Cross P:3 (1 plant) x E (1 plant). Harvest 10 seeds of P.

    Season 5
      Sow 10 seeds of P. Select A (1/2 qualify). Keep 2 plants: 1 for Pure, 1 for Pure.
      Cross P (1 plant) x P (1 plant). Harvest 16 seeds of Pure.

    Season 6
      Sow 16 seeds of Pure. Select fixed A (1/4 qualify). Keep 1 plant.
      Done: 1 plant of Pure.

    """
  expect run_on(input) == success(plan)
}

test "parents aren't related if their forebears were alike, or gave one seed each" {
  input = """
    genes A, B
    line E
    line W has A, B
    confidence 80% per sowing
    F2 = E x W then self
    F3 = F2 then self
    want 1 plant of F2 x F3
    want 1 plant of F3 x F3
    want 1 plant of F3 then self selecting fixed A
    """
  plan = """
    Each sowing by itself succeeds with at least 80% confidence, with 1 sowing left to chance.
    It assumes 100% germination, 20 seeds per crossed plant and 100 per selfed plant.

    Line    Seeds  From         Genes of the plants kept
    E           1  stock        none
    W           1  stock        A fixed; B fixed
    F2:1        1  E x W        A het; B het
    F2          7  F2:1 selfed  A 1/4 absent, 1/2 het, 1/4 fixed; B 1/4 absent, 1/2 het, 1/4 fixed
    F3          6  F2 selfed    A 3/8 absent, 1/4 het, 3/8 fixed; B 3/8 absent, 1/4 het, 3/8 fixed
    want:1      1  F2 x F3      A 1/4 absent, 1/2 het, 1/4 fixed; B 1/4 absent, 1/2 het, 1/4 fixed
    want:2      1  F3 x F3      A 1/4 absent, 1/2 het, 1/4 fixed; B frequency 1/2 (from related parents)
    want:3      3  F3 selfed    A fixed; B 7/16 absent, 1/8 het, 7/16 fixed

    Season 1
      Sow 1 seed of E.
      Sow 1 seed of W.
      Cross E (1 plant) x W (1 plant). Harvest 1 seed of F2:1.

    Season 2
      Sow 1 seed of F2:1.
      Self F2:1 (1 plant). Harvest 7 seeds of F2.

    Season 3
      Sow 6 seeds of F2.
      Self F2 (6 plants, one seed from each). Harvest 6 seeds of F3.

    Season 4
      Sow 1 seed of F2.
      Sow 6 seeds of F3. Keep 6 plants: 3 for want:3, 1 for want:2, 1 for want:2, 1 for want:1.
      Cross F2 (1 plant) x F3 (1 plant). Harvest 1 seed of want:1.
      Cross F3 (1 plant) x F3 (1 plant). Harvest 1 seed of want:2.
      Self F3 (3 plants, one seed from each). Harvest 3 seeds of want:3.

    Season 5
      Sow 1 seed of want:1.
      Sow 1 seed of want:2.
      Sow 3 seeds of want:3. Select fixed A (7/16 qualify). Keep 1 plant.
      Done: 1 plant of want:1.
      Done: 1 plant of want:2.
      Done: 1 plant of want:3.

    """
  expect run_on(input) == success(plan)
}

test "an unselected line isn't labelled after a statement that selects its generation" {
  input = """
    genes A
    line E
    line W has A
    Resistant = E x W then self selecting fixed A
    Pure = E x W then double then select A
    want 2 plants of Resistant
    want 5 plants of E x W then self
    Back = (E x W then double) x E
    want 1 plant of Back
    """
  plan = """
    The whole plan succeeds with at least 95% confidence, over 2 sowings left to chance.
    It assumes 100% germination, 20 seeds per crossed plant and 100 per selfed plant.
    It assumes 70% doubling, 10 plantlets per donor plant and 2 seasons in culture.

    Line         Seeds  From                 Genes of the plants kept
    E                2  stock                none
    W                1  stock                A fixed
    Resistant:1      3  E x W                A het
    want:1           5  Resistant:1 selfed   A 1/4 absent, 1/2 het, 1/4 fixed
    Resistant       20  Resistant:1 selfed   A fixed
    Back:1           4  Resistant:1 doubled  A 1/2 absent, 1/2 fixed
    Back             1  Back:1 x E           A 1/2 absent, 1/2 het

    Season 1
      Sow 1 seed of E.
      Sow 1 seed of W.
      Cross E (1 plant) x W (1 plant). Harvest 3 seeds of Resistant:1.

    Season 2
      Sow 3 seeds of Resistant:1. Keep 3 plants: 1 for Back:1, 1 for Resistant, 1 for want:1.
      Self Resistant:1 (1 plant). Harvest 5 seeds of want:1.
      Self Resistant:1 (1 plant). Harvest 20 seeds of Resistant.
      Culture Resistant:1 (1 plant). Order 4 plantlets of Back:1 for season 4.

    Season 3
      Sow 5 seeds of want:1.
      Sow 20 seeds of Resistant. Select fixed A (1/4 qualify). Keep 2 plants.
      Done: 2 plants of Resistant.
      Done: 5 plants of want:1.

    Season 4
      Sow 1 seed of E.
      Plant 4 plantlets of Back:1. Keep 1 plant.
      Cross Back:1 (1 plant) x E (1 plant). Harvest 1 seed of Back.

    Season 5
      Sow 1 seed of Back.
      Done: 1 plant of Back.

    """
  expect run_on(input) == success(plan)
}

test "'per' may be defined straight after the confidence" {
  input = """
    #Trial#2
    genes A
    line E
    line W has A\t# was (Wild)#7
    confidence 1%# the lowest
    per = (E x W) #7
      then self selecting fixed A
    want 2 plants of per
    """
  plan = """
    The whole plan succeeds with at least 1% confidence, over 1 sowing left to chance.
    It assumes 100% germination, 20 seeds per crossed plant and 100 per selfed plant.

    Line   Seeds  From          Genes of the plants kept
    E          1  stock         none
    W          1  stock         A fixed
    per:1      1  E x W         A het
    per        2  per:1 selfed  A fixed

    Season 1
      Sow 1 seed of E.
      Sow 1 seed of W.
      Cross E (1 plant) x W (1 plant). Harvest 1 seed of per:1.

    Season 2
      Sow 1 seed of per:1.
      Self per:1 (1 plant). Harvest 2 seeds of per.

    Season 3
      Sow 2 seeds of per. Select fixed A (1/4 qualify).
      Done: 2 plants of per.

    """
  expect run_on(input) == success(plan)
}
