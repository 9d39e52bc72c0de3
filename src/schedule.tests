import ./helpers { design_of }

// Lists each named line that's sown, with its seasons.
fn seasons(statements: Str) -> Text {
  design = design_of(statements)
  slots = arrange(design.pedigree, design.wants, design.conditions.seasons_in_culture)
  var sown = List<Text>()
  for name, line in design.names {
    if not slots[line].sowings.is_empty() {
      sown.push("{name} {slots[line].sowings.keys().sorted()}")
    }
  }

  sown.join("; ")
}

test "a recurrent parent is sown again for each backcross" {
  expect seasons("BC2 = F1 then backcross to Farm 2 times  want 1 plant of BC2")
    == "Farm [1, 2, 3]; Wild [1]; F1 [2]; BC2 [4]"
}

test "a cross waits for its later parent" {
  expect seasons("line Import from season 5  Top = F1 x Import  want 1 plant of Top")
    == "Farm [1]; Wild [1]; F1 [5]; Import [5]; Top [6]"
}

test "a line that nothing wanted depends on isn't sown" {
  expect seasons("F2 = F1 then self  want 1 plant of Farm") == "Farm [1]"
}

test "a line that's crossed with itself is grown for both sides" {
  design = design_of("Sibs = F1 x F1  want 1 plant of Sibs")
  sibs = design.names["Sibs"]
  expect arrange(design.pedigree, design.wants, 2)[design.names["F1"]].sowings[2]
    == [:parent_of(sibs), :parent_of(sibs)]
}

test "each batch has donors that are grown just in time, even if they're doubled themselves" {
  expect seasons("""
    culture takes 3 seasons  line Late from season 20
    Once = F1 then double  Twice = Once then double
    want 1 plant of Twice  want 1 plant of Twice x Late
    """)
    == "Farm [1]; Wild [1]; F1 [2, 14]; Late [20]; Once [5, 17]; Twice [8, 20]"
}
