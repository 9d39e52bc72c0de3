import ./helpers { design_of }

// Lists each named line that's sown, with its seasons.
fn seasons(statements: Str) -> Text {
  design = design_of(statements)
  slots = arrange(design.pedigree, design.wants, design.conditions)
  var sown = List<Text>()
  for name, line in design.names {
    if not slots[line].sowings.is_empty() {
      sown.push("{name} {slots[line].sowings.keys().sorted()}")
    }
  }

  sown.join("; ")
}

test "a recurrent parent is sown again for each backcross" {
  expect seasons("BC2 = F1 then backcross to Farm 2 times  want 1 plant of BC2")
    == "Farm [1, 2, 3]; Wild [1]; F1 [2]; BC2 [4]"
}

test "a cross waits for its later parent" {
  expect seasons("line Import from season 5  Top = F1 x Import  want 1 plant of Top")
    == "Farm [1]; Wild [1]; F1 [5]; Import [5]; Top [6]"
}

test "a line that nothing wanted depends on isn't sown" {
  expect seasons("F2 = F1 then self  want 1 plant of Farm") == "Farm [1]"
}

test "a line that's crossed with itself is grown for both sides" {
  design = design_of("Sibs = F1 x F1  want 1 plant of Sibs")
  sibs = design.names["Sibs"]
  expect arrange(design.pedigree, design.wants, design.conditions)[design.names["F1"]].sowings[2]
    == [:parent_of(sibs), :parent_of(sibs)]
}

test "each batch has donors that are grown just in time, even if they're doubled themselves" {
  expect seasons("""
    culture takes 3 seasons  line Late from season 20
    Once = F1 then double  Twice = Once then double
    want 1 plant of Twice  want 1 plant of Twice x Late
    """)
    == "Farm [1]; Wild [1]; F1 [2, 14]; Late [20]; Once [5, 17]; Twice [8, 20]"
}

test "a closed season puts off the work that would fall in it, and no other" {
  expect seasons("""
    closed in season 2  line Import from season 4  Early = Import then self
    BC2 = F1 then backcross to Farm 2 times  want 1 plant of BC2  want 1 plant of Early
    """)
    == "Farm [1, 3, 4]; Wild [1]; F1 [3]; Import [4]; Early [5]; BC2 [5]"
}

test "a batch may be in culture in a closed season, but if it would arrive then, its donors wait" {
  doubled = "DH = F1 then double  want 1 plant of DH"
  expect seasons("{doubled}  closed in season 3").ends_with("F1 [2]; DH [4]")
  expect seasons("{doubled}  closed in season 4").ends_with("F1 [3]; DH [5]")
  expect seasons("{doubled}  closed in season 3  closed in season 4").ends_with("F1 [5]; DH [7]")
}

test "a cross waits for a season for which both parents' batches can be had" {
  // Season 10 would give Once's batch for 12, and Twice's for 12 and 14.
  lines = "closed in season 10  Once = F1 then double  Twice = Once then double"
  top = each("Twice x Late", "Late x Twice")
  expect seasons("{lines}  line Late from season 14  Top = {top}  want 1 plant of Top")
    .ends_with("F1 [11]; Once [13]; Twice [15]; Late [15]; Top [16]")

  // Late is wanted in 14, but Twice can't be had then, and neither of them can in 15.
  expect seasons("""
    {lines}  closed in season 13  line Import from season 12  Late = Import then double
    Top = {top}  want 1 plant of Top  want 1 plant of Late
    """)
    .ends_with("F1 [12]; Once [14]; Twice [16]; Import [12, 14]; Late [14, 16]; Top [17]")
}
