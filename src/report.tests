import ./helpers { design_of }

fn report_for(statements: Str) -> Text {
  design = design_of(statements)
  write(design, plan.make(design))
}

test "a whole report" {
  expect report_for("L = F1 x Farm then select A then self selecting fixed A  want 1 plant of L")
    == """
      The whole plan succeeds with at least 95% confidence, over 2 sowings left to chance.
      It assumes 100% germination, 20 seeds per crossed plant and 100 per selfed plant.

      Line  Seeds  From         Genes of the plants kept
      Farm      2  stock        none
      Wild      1  stock        A fixed; B fixed
      F1        1  Farm x Wild  A het; B het
      L:1       6  F1 x Farm    A het; B 1/2 absent, 1/2 het
      L        13  L:1 selfed   A fixed; B 5/8 absent, 1/4 het, 1/8 fixed

      Season 1
        Sow 1 seed of Farm.
        Sow 1 seed of Wild.
        Cross Farm (1 plant) x Wild (1 plant). Harvest 1 seed of F1.

      Season 2
        Sow 1 seed of Farm.
        Sow 1 seed of F1.
        Cross F1 (1 plant) x Farm (1 plant). Harvest 6 seeds of L:1.

      Season 3
        Sow 6 seeds of L:1. Select A (1/2 qualify). Keep 1 plant.
        Self L:1 (1 plant). Harvest 13 seeds of L.

      Season 4
        Sow 13 seeds of L. Select fixed A (1/4 qualify). Keep 1 plant.
        Done: 1 plant of L.

      """
}

test "a shared line shows all its names and uses, and is crossed once" {
  report = report_for("Again = Farm x Wild  want 2 plants of F1  want 1 plant of Again then self")
  expect report.contains("F1 = Again") and report.count("Cross ") == 1
  expect report.contains("Sow 3 seeds of F1. Keep 3 plants: 2 wanted, 1 for want:1.\n")
  expect report.starts_with("No sowing is left to chance.\n")
}

test "a line with three names shows them all" {
  expect report_for("Two = F1  Three = Farm x Wild  want 1 plant of Three")
    .contains("\nF1 = Two = Three ")
}

test "single-seed descent is spelled out" {
  expect report_for("F3 = F1 then self 2 times then select fixed A  want 1 plant of F3")
    .contains("Self F3:1 (7 plants, one seed from each). Harvest 7 seeds of F3.\n")
}

test "seasons with no work are left out" {
  report = report_for("line Late from season 900000000000  want 1 plant of F1 x Late")
  expect report.lines().filter(line => line.starts_with("Season"))
    == ["Season 1", "Season 900000000000", "Season 900000000001"]
}

test "a selection from a founder says whose seed it is" {
  expect report_for("Checked = Wild then select A  want 1 plant of Checked")
    .contains("stock of Wild")
}

test "a confidence per sowing isn't passed off as the whole plan's" {
  expect report_for("confidence 99.5% per sowing  want 1 plant of F1 x Farm then select A")
    .starts_with("Each sowing by itself succeeds with at least 99.5% confidence")
}

test "varying donors give one plantlet each, which isn't said of a single donor" {
  expect report_for("DH = F1 then self then double selecting A  want 1 plant of DH").contains(
    "Culture DH:1 (7 plants, one plantlet from each). Order 7 plantlets of DH for season 5.\n"
  )
  expect report_for("confidence 10%  want 1 plant of F1 then self then double selecting A")
    .contains("Culture want:1 (1 plant). Order 1 plantlet of want:2 for season 5.\n")
}

test "seasons are exact, however many of the longest cultures follow each other" {
  statements = "culture takes 1000000000000000000 seasons  DH = Farm{" then double".repeat(20)}"
  expect report_for("{statements}  want 1 plant of DH")
    .contains("of DH for season 20000000000000000001.\n\nSeason 20000000000000000001\n  Plant ")
  expect report_for("{statements}  want 1 plant of F1") == report_for("want 1 plant of F1")
}

test "a closed season is listed if it's before the last job, even if it puts nothing off" {
  statements = "line Late from season 5  want 1 plant of F1 x Late"
  expect report_for("closed in season 7  closed in season 3  {statements}")
    == report_for(statements).replace("Season 5\n", "Season 3\n  Closed.\n\nSeason 5\n")
}

test "many families are each related within themselves, and not to each other" {
  var statements = ""
  for at in 0..130 {
    statements.add("line W{at} has A  P{at} = Farm x W{at} then self 2 times  ")
  }

  for at in 0..130 {
    for apart in [0, 1, 64] {
      statements.add("want 1 plant of P{at} x P{(at + apart) % 130}  ")
    }
  }

  related = report_for(statements).lines().filter(row => row.contains("related"))
  expect related.size == 130
  for at, row in related { expect row.contains(" P{at} x P{at} ") }
}
