import ./helpers { design_of }

// Lists the sowings of each named line, as seeds sown and plants kept.
fn counts(statements: Str) -> Text {
  design = design_of(statements)
  plan = make(design)
  var sown = List<Text>()
  for name, line in design.names {
    for season in plan.work[line].sowings.keys().sorted() {
      sowing = plan.work[line].sowings[season]
      sown.push("{name} {sowing.seeds}>{sowing.keep}")
    }
  }

  sown.join(", ")
}

test "the wanted plants decide how many parents are needed" {
  // 191 seeds give a 95% chance of 1 in 64, and they take two F1 plants.
  expect counts("""
    genes C  line Het has het A, het B, het C
    F2 = Het then self selecting fixed A, fixed B, fixed C  want 1 plant of F2
    """)
    == "Het 2>2, F2 191>1"
  expect counts("F2 = F1 then self  want 2001 plants of F2")
    == "Farm 2>2, Wild 2>2, F1 21>21, F2 2001>2001"
}

const two_backcrosses =
  "BC1 = F1 x Farm then select A  BC2 = BC1 x Farm then select A  want 1 plant of BC2"

test "the sowings split the whole plan's risk" {
  // Five seeds all fail 1 time in 32, and six 1 time in 64.
  expect counts(two_backcrosses).ends_with("BC1 6>1, BC2 6>1")
  expect counts("confidence 95% per sowing {two_backcrosses}").ends_with("BC1 5>1, BC2 5>1")
}

test "poor germination puts every sowing at risk" {
  expect counts("germination 50%  want 1 plant of F1") == "Farm 6>1, Wild 6>1, F1 6>1"
}

test "a shared line is counted once, for all its uses" {
  expect counts("want 30 plants of F1 x Farm  want 3 plants of F1 then self  want 4 plants of F1")
    == "Farm 1>1, Farm 2>2, Wild 1>1, F1 7>7"
}

test "a parent that varies in a gene that's selected later gives one seed from each plant" {
  // Half of the BC1 plants lack A, so a single one would lose the gene half of the time.
  expect counts("BC1 = F1 x Farm  BC2 = BC1 x Farm then select A  want 1 plant of BC2")
    .ends_with("F1 1>1, BC1 11>11, BC2 11>1")
}

test "single-seed descent reaches back to the last uniform generation" {
  expect counts(
    "F2 = F1 then self  F3 = F2 then self  F4 = F3 then self selecting het A  want 1 plant of F4"
  ).ends_with("F1 1>1, F2 23>23, F3 23>23, F4 23>1")
}

test "a gene that nothing wanted selects later doesn't call for one seed from each" {
  expect counts("{two_backcrosses}  Unused = BC2 then self selecting B") == counts(two_backcrosses)
}

test "the largest count is accepted" {
  expect counts("want {max_count - 1} plants of Farm  want 1 plant of Farm")
    == "Farm {max_count}>{max_count}"
}

test "a count that's too large is refused" {
  expect counts("want 1000000000000000000 plants of Farm  want 1 plant of Farm") fails TooMany {
    line: 0,
    limit: :seeds,
  }
}

// test/large.sh has a sowing that keeps just a billion.
test "a sowing that could fall short can't keep more than a billion plants, over all its uses" {
  wants = "want 1000000000 plants of Farm  want 1 plant of Farm"
  expect counts(wants) == "Farm 1000000001>1000000001"
  expect counts("germination 90%  {wants}") fails TooMany { line: 0, limit: :plants }
}

test "doubling replaces germination for plantlets only" {
  doubled = "DH = Farm then double  Seed = DH then self  want 1 plant of Seed"
  expect counts("doubling 50%  {doubled}") == "Farm 1>1, DH 5>1, Seed 1>1"
  expect counts("doubling 100%  germination 50%  {doubled}") == "Farm 6>1, DH 1>1, Seed 6>1"
}

test "each batch takes a part of the risk, and has its own donors" {
  expect counts("""
    doubling 50%  yield 4 plantlets per donor plant  line Late from season 9
    DH = Farm then double  want 1 plant of DH  want 1 plant of DH x Late
    """)
    == "Farm 2>2, Farm 2>2, Late 1>1, DH 6>1, DH 6>1"
}

test "two uses that are put off to one season share a sowing or a batch, and one part of the risk" {
  line = each("F1 x Farm then select A", "F1 then double selecting A")
  statements = """
    doubling 100%  line Late from season 5  L = {line}  want 1 plant of L  want 1 plant of L x Late
    """
  expect counts(statements).ends_with("Late 1>1, L 6>1, L 6>1")
  expect counts("{statements}  closed in season 3  closed in season 4").ends_with("Late 1>1, L 8>2")
}
