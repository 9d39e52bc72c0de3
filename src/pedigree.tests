import ./fraction { Fraction }

fn Pedigree.add(edit self, origin: Origin, requirement: Requirement = :anything) -> LineId {
  @line_for(Recipe { origin, selection: [requirement] })
}

fn Pedigree.add_founder(edit self, name: Str, genotype: Genotype) -> LineId {
  @add(:founder(Founder { name, genotypes: [genotype], first_season: 1 }))
}

test "a line is shared only if its ancestry and selections both match" {
  var pedigree = Pedigree(1)
  wild = pedigree.add_founder("Wild", :fixed)
  farm = pedigree.add_founder("Farm", :absent)
  other_farm = pedigree.add_founder("Other", :absent)
  f1 = pedigree.add(:cross(farm, wild))
  expect pedigree.add(:cross(farm, wild)) == f1
  expect pedigree.add(:cross(wild, farm)) != f1
  expect pedigree.add(:cross(other_farm, wild)) != f1

  carriers = pedigree.add(:selfed(f1), :carrier)
  unselected = pedigree.add(:selfed(f1))
  expect pedigree.add(:selfed(f1), :carrier) == carriers and carriers != unselected
  expect pedigree.add(:selfed(carriers)) != pedigree.add(:selfed(unselected))
}

test "offspring come from the plants that were kept" {
  var pedigree = Pedigree(1)
  f2 = pedigree.add(:selfed(pedigree.add_founder("F1", :het)), :carrier)
  f3 = pedigree.add(:selfed(f2), :exactly(:fixed))
  expect pedigree.lines[f3].generation.qualifying == Fraction.of(1, 2)
}

test "an impossible line isn't added" {
  var pedigree = Pedigree(1)
  farm = pedigree.add_founder("Farm", :absent)
  expect pedigree.add(:selfed(farm), :carrier) fails selection.Impossible { gene: 0 }
  expect pedigree.lines.size == 1
}

test "a line can be crossed back to its ancestors, and not to itself or a stranger" {
  var pedigree = Pedigree(1)
  stranger = pedigree.add_founder("Stranger", :absent)
  wild = pedigree.add_founder("Wild", :fixed)
  farm = pedigree.add_founder("Farm", :absent)
  f2 = pedigree.add(:selfed(pedigree.add(:cross(farm, wild))))
  expect pedigree.can_backcross_to(f2, wild) and pedigree.can_backcross_to(f2, farm)
  expect not pedigree.can_backcross_to(f2, f2) and not pedigree.can_backcross_to(f2, stranger)
}
