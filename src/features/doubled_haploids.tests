// Plans that send donors for culture, and plant batches of plantlets.
import server/scenarios
import ../main { refusal, run_on, success }

with scenarios

test "doubled haploids fix three genes with about 350 plantlets" {
  input = """
    genes A, B, C
    germination 90%
    line E
    line W has A, B, C
    F1 = E x W
    DH = F1 then double selecting A, fixed B, C
    want 20 plants of DH
    """
  plan = """
    The whole plan succeeds with at least 95% confidence, over 4 sowings left to chance.
    It assumes 90% germination, 20 seeds per crossed plant and 100 per selfed plant.
    It assumes 70% doubling, 10 plantlets per donor plant and 2 seasons in culture.

    Line  Seeds  From        Genes of the plants kept
    E         5  stock       none
    W         5  stock       A fixed; B fixed; C fixed
    F1       45  E x W       A het; B het; C het
    DH      352  F1 doubled  A fixed; B fixed; C fixed

    Season 1
      Sow 5 seeds of E. Keep 3 plants.
      Sow 5 seeds of W. Keep 3 plants.
      Cross E (3 plants) x W (3 plants). Harvest 45 seeds of F1.

    Season 2
      Sow 45 seeds of F1. Keep 36 plants.
      Culture F1 (36 plants). Order 352 plantlets of DH for season 4.

    Season 4
      Plant 352 plantlets of DH. Select A, fixed B, C (1/8 qualify). Keep 20 plants.
      Done: 20 plants of DH.

    """
  expect run_on(input) == success(plan)
}

test "each season that needs a doubled line has one batch, and its selfed seed is stored" {
  input = """
    genes A, B
    line E
    line W has A
    line Late has B from season 6
    F1 = E x W
    DH = F1 then double selecting A
    want 3 plants of DH
    want 30 plants of DH x Late
    want 1 plant of (DH then self) x Late
    doubling 62.5%
    yield 4 plantlets per donor plant
    culture takes 1 season
    """
  plan = """
    The whole plan succeeds with at least 95% confidence, over 2 sowings left to chance.
    It assumes 100% germination, 20 seeds per crossed plant and 100 per selfed plant.
    It assumes 62.5% doubling, 4 plantlets per donor plant and 1 season in culture.

    Line    Seeds  From           Genes of the plants kept
    E           1  stock          none
    W           1  stock          A fixed
    Late        3  stock          B fixed
    F1         11  E x W          A het
    DH         41  F1 doubled     A fixed
    want:1     30  DH x Late      A het; B het
    want:2      1  DH selfed      A fixed
    want:3      1  want:2 x Late  A het; B het

    Season 1
      Sow 1 seed of E.
      Sow 1 seed of W.
      Cross E (1 plant) x W (1 plant). Harvest 11 seeds of F1.

    Season 2
      Sow 7 seeds of F1.
      Culture F1 (7 plants). Order 25 plantlets of DH for season 3.

    Season 3
      Plant 25 plantlets of DH. Select A (1/2 qualify). Keep 4 plants: 3 wanted, 1 for want:2.
      Self DH (1 plant). Harvest 1 seed of want:2.
      Done: 3 plants of DH.

    Season 5
      Sow 4 seeds of F1.
      Culture F1 (4 plants). Order 16 plantlets of DH for season 6.

    Season 6
      Sow 3 seeds of Late. Keep 3 plants: 1 for want:3, 2 for want:1.
      Plant 16 plantlets of DH. Select A (1/2 qualify). Keep 2 plants.
      Sow 1 seed of want:2.
      Cross DH (2 plants) x Late (2 plants). Harvest 30 seeds of want:1.
      Cross want:2 (1 plant) x Late (1 plant). Harvest 1 seed of want:3.

    Season 7
      Sow 30 seeds of want:1.
      Sow 1 seed of want:3.
      Done: 30 plants of want:1.
      Done: 1 plant of want:3.

    """
  expect run_on(input) == success(plan)
}

test "a doubled line's selfed seed comes from other plants than the wanted ones" {
  input = """
    genes A
    line E
    line W has A
    D = E x W then double
    want 150 plants of D
    want 150 plants of D then self
    """
  plan = """
    The whole plan succeeds with at least 95% confidence, over 1 sowing left to chance.
    It assumes 100% germination, 20 seeds per crossed plant and 100 per selfed plant.
    It assumes 70% doubling, 10 plantlets per donor plant and 2 seasons in culture.

    Line    Seeds  From         Genes of the plants kept
    E           2  stock        none
    W           2  stock        A fixed
    D:1        24  E x W        A het
    D         234  D:1 doubled  A 1/2 absent, 1/2 fixed
    want:1    150  D selfed     A 1/2 absent, 1/2 fixed

    Season 1
      Sow 2 seeds of E.
      Sow 2 seeds of W.
      Cross E (2 plants) x W (2 plants). Harvest 24 seeds of D:1.

    Season 2
      Sow 24 seeds of D:1.
      Culture D:1 (24 plants). Order 234 plantlets of D for season 4.

    Season 4
      Plant 234 plantlets of D. Keep 152 plants: 150 wanted, 2 for want:1.
      Self D (2 plants). Harvest 150 seeds of want:1.
      Done: 150 plants of D.

    Season 5
      Sow 150 seeds of want:1.
      Done: 150 plants of want:1.

    """
  expect run_on(input) == success(plan)
}

test "donors give one plantlet each only for the line that selects a gene that they vary in" {
  input = """
    genes A, B
    confidence 90% per sowing
    line E
    line W has A, B
    F2 = E x W then self selecting A, B
    want 25 plants of F2 then double
    want 5 plants of F2 then double selecting A, B
    """
  plan = """
    Each sowing by itself succeeds with at least 90% confidence, with 3 sowings left to chance.
    It assumes 100% germination, 20 seeds per crossed plant and 100 per selfed plant.
    It assumes 70% doubling, 10 plantlets per donor plant and 2 seasons in culture.

    Line    Seeds  From         Genes of the plants kept
    E           1  stock        none
    W           1  stock        A fixed; B fixed
    F2:1        1  E x W        A het; B het
    F2         60  F2:1 selfed  A 2/3 het, 1/3 fixed; B 2/3 het, 1/3 fixed
    want:1     41  F2 doubled   A 1/3 absent, 2/3 fixed; B 1/3 absent, 2/3 fixed
    want:2     24  F2 doubled   A fixed; B fixed

    Season 1
      Sow 1 seed of E.
      Sow 1 seed of W.
      Cross E (1 plant) x W (1 plant). Harvest 1 seed of F2:1.

    Season 2
      Sow 1 seed of F2:1.
      Self F2:1 (1 plant). Harvest 60 seeds of F2.

    Season 3
      Sow 60 seeds of F2. Select A, B (9/16 qualify). Keep 29 plants: 24 for want:2, 5 for want:1.
      Culture F2 (5 plants). Order 41 plantlets of want:1 for season 5.
      Culture F2 (24 plants, one plantlet from each). Order 24 plantlets of want:2 for season 5.

    Season 5
      Plant 41 plantlets of want:1. Keep 25 plants.
      Plant 24 plantlets of want:2. Select A, B (4/9 qualify). Keep 5 plants.
      Done: 25 plants of want:1.
      Done: 5 plants of want:2.

    """
  expect run_on(input) == success(plan)
}

test "a doubled line is shared, and can be doubled again" {
  input = """
    genes A, B
    doubling 100%
    yield 1 plantlet per donor plant
    culture takes 3 seasons
    line E
    line W has A, B
    F1 = E x W
    One = F1 then double selecting fixed A, no B
    Two = E x W then double then select no B then select fixed A
    F2 = F1 then self selecting fixed A, no B
    Again = Two then double
    want 2 plants of One
    want 2 plants of F2
    want 1 plant of Again
    """
  plan = """
    The whole plan succeeds with at least 95% confidence, over 2 sowings left to chance.
    It assumes 100% germination, 20 seeds per crossed plant and 100 per selfed plant.
    It assumes 100% doubling, 1 plantlet per donor plant and 3 seasons in culture.

    Line       Seeds  From         Genes of the plants kept
    E              2  stock        none
    W              2  stock        A fixed; B fixed
    F1            28  E x W        A het; B het
    One = Two     27  F1 doubled   A fixed
    F2            87  F1 selfed    A fixed
    Again          1  One doubled  A fixed

    Season 1
      Sow 2 seeds of E.
      Sow 2 seeds of W.
      Cross E (2 plants) x W (2 plants). Harvest 28 seeds of F1.

    Season 2
      Sow 28 seeds of F1. Keep 28 plants: 1 for F2, 27 for One.
      Culture F1 (27 plants). Order 27 plantlets of One for season 5.
      Self F1 (1 plant). Harvest 87 seeds of F2.

    Season 3
      Sow 87 seeds of F2. Select fixed A, no B (1/16 qualify). Keep 2 plants.
      Done: 2 plants of F2.

    Season 5
      Plant 27 plantlets of One. Select fixed A, no B (1/4 qualify). Keep 3 plants: 2 wanted, 1 for Again.
      Culture One (1 plant). Order 1 plantlet of Again for season 8.
      Done: 2 plants of One.

    Season 8
      Plant 1 plantlet of Again.
      Done: 1 plant of Again.

    """
  expect run_on(input) == success(plan)
}

test "a doubled line and its donor can both be crossed back to" {
  input = """
    genes A, B
    germination 80%
    line Land has het A
    line W has B
    Pure = Land then double selecting A
    BC = Pure x W then backcross to Pure 2 times selecting B
    want 1 plant of BC then backcross to Land selecting B
    """
  plan = """
    The whole plan succeeds with at least 95% confidence, over 12 sowings left to chance.
    It assumes 80% germination, 20 seeds per crossed plant and 100 per selfed plant.
    It assumes 70% doubling, 10 plantlets per donor plant and 2 seasons in culture.

    Line    Seeds  From          Genes of the plants kept
    Land       22  stock         A het
    W           4  stock         B fixed
    Pure       39  Land doubled  A fixed
    BC:1        4  Pure x W      A het; B het
    BC:2       11  BC:1 x Pure   A 1/2 het, 1/2 fixed; B het
    BC         11  BC:2 x Pure   A 1/4 het, 3/4 fixed; B het
    want:1     11  BC x Land     A 1/16 absent, 1/2 het, 7/16 fixed; B het

    Season 1
      Sow 6 seeds of Land. Keep 2 plants.
      Culture Land (2 plants). Order 13 plantlets of Pure for season 3.

    Season 2
      Sow 6 seeds of Land. Keep 2 plants.
      Culture Land (2 plants). Order 13 plantlets of Pure for season 4.

    Season 3
      Sow 6 seeds of Land. Keep 2 plants.
      Sow 4 seeds of W. Keep 1 plant.
      Plant 13 plantlets of Pure. Select A (1/2 qualify). Keep 1 plant.
      Culture Land (2 plants). Order 13 plantlets of Pure for season 5.
      Cross Pure (1 plant) x W (1 plant). Harvest 4 seeds of BC:1.

    Season 4
      Plant 13 plantlets of Pure. Select A (1/2 qualify). Keep 1 plant.
      Sow 4 seeds of BC:1. Keep 1 plant.
      Cross BC:1 (1 plant) x Pure (1 plant). Harvest 11 seeds of BC:2.

    Season 5
      Plant 13 plantlets of Pure. Select A (1/2 qualify). Keep 1 plant.
      Sow 11 seeds of BC:2. Select B (1/2 qualify). Keep 1 plant.
      Cross BC:2 (1 plant) x Pure (1 plant). Harvest 11 seeds of BC.

    Season 6
      Sow 4 seeds of Land. Keep 1 plant.
      Sow 11 seeds of BC. Select B (1/2 qualify). Keep 1 plant.
      Cross BC (1 plant) x Land (1 plant). Harvest 11 seeds of want:1.

    Season 7
      Sow 11 seeds of want:1. Select B (1/2 qualify). Keep 1 plant.
      Done: 1 plant of want:1.

    """
  expect run_on(input) == success(plan)
}

test "a plan with no batch says nothing of doubling, and may use its words as names" {
  input = """
    genes A
    doubling 50%
    culture takes 3 seasons
    line double
    line donor has A
    doubling = double x donor
    culture = doubling then self selecting fixed A
    Unused = doubling then double selecting A
    want 1 plant of culture
    """
  plan = """
    The whole plan succeeds with at least 95% confidence, over 1 sowing left to chance.
    It assumes 100% germination, 20 seeds per crossed plant and 100 per selfed plant.

    Line      Seeds  From             Genes of the plants kept
    double        1  stock            none
    donor         1  stock            A fixed
    doubling      1  double x donor   A het
    culture      11  doubling selfed  A fixed

    Season 1
      Sow 1 seed of double.
      Sow 1 seed of donor.
      Cross double (1 plant) x donor (1 plant). Harvest 1 seed of doubling.

    Season 2
      Sow 1 seed of doubling.
      Self doubling (1 plant). Harvest 11 seeds of culture.

    Season 3
      Sow 11 seeds of culture. Select fixed A (1/4 qualify). Keep 1 plant.
      Done: 1 plant of culture.

    """
  expect run_on(input) == success(plan)
}

test "a het doubled haploid is refused, and so is a doubling of 0%" {
  het = "genes A\nline E\nline W has A\nwant 1 plant of E x W then double selecting het A\n"
  expect run_on(het)
    == refusal(1, "<stdin>:4:49: can't select het A: in these plants A is 1/2 absent, 1/2 fixed")
  expect run_on("line E\ndoubling 0%\nwant 1 plant of E then double\n")
    == refusal(1, "<stdin>:2:1: the doubling has to be above 0%")
}
